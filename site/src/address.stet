// The page's address says which dance is on, as `?dance=7` or `?encore=300`, and adds `&tune=brisk`
// for a brisk tune.
import router
import ./dance { Tempo }
import ./encores { another_number, encore, encore_count }
import ./program { Billing, Listing }
import ./scorebook

fn number_given(name: Str) -> Int? { router.query(name)?.to_int() }

// An address that names no dance leads to the first that's still to be won.
pub fn listing() -> Listing {
  if number_given("dance") is some(number) and program.numbered(number) is some(found) {
    return found
  }

  if number_given("encore") is some(number) and encore(number) is some(made) { return made }
  scorebook.first_unfinished()
}

pub fn tempo() -> Tempo {
  if router.query("tune") == "brisk" { :brisk } else { :usual }
}

// Unlike a push, a step leaves the focus and the scroll where they are.
pub fn change_tempo(billing: Billing, to: Tempo) { router.step(billing.address(to)) }

// Picks any encore but the one with this number, since going to the same address would do nothing.
pub fn go_to_encore(other_than: Int) {
  number = another_number(other_than, Random.below(encore_count - 1))
  router.push(Billing.encore(number).address(tempo()))
}
