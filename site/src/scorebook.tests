import test_tabs { BrowserTab, css, open_blank_tab, open_tab, wait }
import ./encores { encore }
import ./speaker { Silence, Speaker }
import ./test_helpers/onlooker { standing, stars_shown }
import ./test_helpers/player { dance_through }
import ./venues { ring_name }

with test_tabs, Speaker = Silence {}

// Players' browsers hold these names, so changing one would lose the stars that were saved by it.
const saved_ids: List<Text> = [
  "first_steps", "enter_barnaby", "mind_your_toes", "last_orders", "three_sheaves", "owl", "hay",
  "threshers", "kettle", "spilt_milk", "cooks", "china", "windfall", "cider", "wasp", "apple_cart",
  "maypole", "goose", "duck_pond", "vicar", "lanterns", "squire", "harvest_home", "two_left_feet",
]

const progress_key = "two-left-feet.progress"

fn open_with_text(saved_text: Str) -> BrowserTab {
  tab = open_blank_tab()
  tab.store(:local, progress_key, saved_text)
  tab.visit("/")
  tab
}

// Opens the page for a player who already has these stars, in the program's order.
fn open_with(stars: [Int]) -> BrowserTab {
  entries = List.filled_by(stars.size, at => "\"{saved_ids[at]}\":{stars[at]}")
  open_with_text("\{\"best\":\{{entries.join(",")}}}")
}

fn stars_in_program(tab: BrowserTab) -> List<Int> {
  tab.click("Program")
  stars = List.filled_by(24, at => Int(tab.count(css("dialog a[href='?dance={at + 1}'] .earned"))))
  expect tab.is_visible("{stars.sum()} of 72 stars")
  tab.click("Close")
  stars
}

test "a win in the fewest calls earns three stars, which last, and leads to the next dance" {
  tab = open_tab("/")
  dance_through(tab, "AA")
  expect tab.is_visible("That took 2 calls, and it can’t be done in fewer.")
  expect stars_shown(tab) == 3 and tab.is_focused("Next dance")
  tab.click("Next dance")
  expect tab.is_visible("No. 2 · The Inn Yard") and tab.is_visible("4 calls left")
  expect standing(tab, :yard) == ". Ned . . Ada . . Barnaby . ."

  tab.visit("/")
  expect tab.is_visible("Enter Barnaby")
  stars = stars_in_program(tab)
  expect stars[..2] == [3, 0] and stars.sum() == 3
}

test "a longer win earns two stars, and doesn't replace a better one" {
  tab = open_tab("/?dance=9")
  dance_through(tab, "BCD")
  expect tab.is_visible("That took 3 calls. It can be done in 2.")
  expect stars_shown(tab) == 2
  for calls in ["AB", "BCD"] {
    tab.click("Start over")
    dance_through(tab, calls)
  }

  stars = stars_in_program(tab)
  expect stars[8] == 3 and stars.sum() == 3
}

test "two tabs both keep their stars" {
  (one, other) = (open_tab("/?dance=1"), open_tab("/?dance=2"))
  for _ in 0..2 {
    one.click("Call A")
    other.click("Call B")
  }

  wait(2s)
  one.click("Program")
  expect one.is_visible("6 of 72 stars")
}

test "winning an encore or the last dance leads to an encore, and only the last dance's stars count" {
  (path, listing, earned) =
    each(("/?encore=7", encore(7), 0), ("/?dance=24", program.numbered(24), 3))
  tab = open_tab(path)
  dance_through(tab, (listing?.dance.solution else []).map(ring => ring_name(ring)).join(""))
  expect stars_shown(tab) == 3
  tab.click("Encore!")
  expect tab.address().starts_with("/?encore=") and tab.address() != path
  tab.click("Program")
  expect tab.is_visible("{earned} of 72 stars")
}

test "stars that were saved earlier are shown by their own dances" {
  stars = List.filled_by(24, at => Int(at) % 3 + 1)
  tab = open_with(stars)
  expect stars_in_program(tab) == stars and tab.address() == "/?dance=1"
}

test "the page opens at the first dance that has no star" {
  expect open_with([3, 1, 2, 0, 3]).address() == "/?dance=4"
}

test "a win in any dance is saved for that dance, and changes no other" {
  set_time_limit(120s)
  var stars = List.filled_by(24, at => Int(at) % 3)
  tab = open_with(stars)
  for at, listing in listings {
    tab.visit("/?dance={at + 1}")
    for ring in listing.dance.solution { tab.press(ring_name(ring).lower_ascii()) }
    stars[at] = 3
    expect stars_in_program(tab) == stars
  }
}

test "a try that runs out of tune saves nothing" {
  tab = open_tab("/?dance=1")
  for _ in 0..4 { tab.press("b") }
  expect tab.is_visible("0 calls left") and stars_in_program(tab).sum() == 0
}

fn kept_aside(tab: BrowserTab) -> Text? { tab.stored(:local, "{progress_key}.unread") }

test "one damaged entry leaves the other dances their stars, and the old text is kept aside" {
  damaged = `{"best":{"first_steps":3,"enter_barnaby":7,"mind_your_toes":2}}`.replace(
    "7",
    each("7", `"two"`, "-1", "1.5", "null"),
  )
  tab = open_with_text(damaged)
  expect tab.address() == "/?dance=2" and stars_in_program(tab).sum() == 5
  for _ in 0..2 { tab.press("b") }
  tab.reload()
  expect stars_in_program(tab).sum() == 8 and kept_aside(tab) == damaged
}

// What an entry might hold, and the stars that it's worth.
table Written  | text: Str                | worth: Int {
  zero         | "0"                      | 0
  one          | "1"                      | 1
  two          | "2"                      | 2
  three        | "3"                      | 3
  with_point   | "2.0"                    | 2
  with_power   | "30e-1"                  | 3
  four         | "4"                      | 0
  negative     | "-1"                     | 0
  fraction     | "2.5"                    | 0
  nearly_whole | "2.0000000000000000001"  | 0
  huge         | "18446744073709551617"   | 0
  endless      | "1e999"                  | 0
  quoted       | `"2"`                    | 0
  long_quoted  | `"2.000000000000000000"` | 0
  half_emoji   | `"\ud83d"`               | 0
  nothing      | "null"                   | 0
  truth        | "true"                   | 0
  list         | "[3]"                    | 0
  object       | `{"owl":3,"owl":3}`      | 0
}

type Entries = List<Written> where it.size <= 24

test "each dance's stars go by its own entry alone, before a save and after" (entries: Entries) {
  set_time_limit(120s)
  members = List.filled_by(entries.size, at => "\"{saved_ids[at]}\":{entries[at].text}")
  old_text = "\{\"best\":\{{members.join(",")}}}"
  var stars = List.filled_by(24, at => entries.get(at)?.worth else 0)
  tab = open_with_text(old_text)
  expect stars_in_program(tab) == stars and tab.stored(:local, progress_key) == old_text

  tab.visit("/?dance=2")
  for _ in 0..2 { tab.press("b") }
  stars[1] = 3
  tab.reload()
  expect stars_in_program(tab) == stars
  if entries.any(entry => entry.worth == 0 and entry != :zero) {
    expect kept_aside(tab) == old_text
  }
}

test "an entry that's repeated, or nested very deep, costs no stars either" {
  deep = "[".repeat(20_000) + "]".repeat(20_000)
  odd = each(`"first_steps":9`, `"first_steps":1,"owl":9`, `"owl":` + deep)
  tab = open_with_text(`{"best":{"first_steps":3,` + odd + `,"mind_your_toes":2}}`)
  expect stars_in_program(tab).sum() == 5
}

test "a save with no sound entry gives no stars, is kept aside, and doesn't stop the dancing" {
  unreadable = each(
    "stars",
    `{"best":{"first_steps":3`,
    `{"best":[3]}`,
    `{"best":3}`,
    "[3]",
    `{"best":{"first_steps":9}}`,
  )
  tab = open_with_text(unreadable)
  expect tab.address() == "/?dance=1" and stars_in_program(tab).sum() == 0
  for _ in 0..2 { tab.press("a") }
  expect stars_in_program(tab).sum() == 3
  tab.reload()
  expect stars_in_program(tab).sum() == 3 and kept_aside(tab) == unreadable
}

test "an entry that's no dance's isn't counted, and is saved again as it was" {
  tab = open_with_text(`{"best":{"owl":3,"polka":2}}`)
  expect stars_in_program(tab).sum() == 3
  dance_through(tab, "AA")
  expect stars_in_program(tab).sum() == 6 and kept_aside(tab) is none
  expect tab.stored(:local, progress_key) == `{"best":{"owl":3,"polka":2,"first_steps":3}}`
}

test "a win that can't be saved is still a win, and a notice says so" {
  tab = open_tab("/?dance=1")
  tab.set_storage_full(true)
  dance_through(tab, "AA")
  expect tab.is_visible("Reunited!") and stars_shown(tab) == 3
  expect tab.is_visible("Next dance")
  expect tab.is_visible("Your changes couldn't be saved on this device.")
  tab.click("Dismiss")
  expect not tab.is_visible("Your changes couldn't be saved on this device.")
}

test "two tabs that are open when an entry is damaged both add to what's left" {
  (one, other) = (open_tab("/?dance=1"), open_tab("/?dance=2"))
  damaged = `{"best":{"owl":2,"hay":9}}`
  one.store(:local, progress_key, damaged)
  for _ in 0..2 {
    one.press("a")
    other.press("b")
  }

  expect stars_in_program(one).sum() == 8 and stars_in_program(other).sum() == 8
  expect kept_aside(one) == damaged
}
