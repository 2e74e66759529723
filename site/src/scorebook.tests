import test_tabs { BrowserTab, css, open_blank_tab, open_tab }
import ./onlooker { Silence }
import ./speaker { Speaker }
import ./venues { ring_name }

with test_tabs, Speaker = Silence {}

// Players' browsers hold these names, so changing one would lose the stars that were saved by it.
const saved_ids: List<Text> = [
  "first_steps", "enter_barnaby", "mind_your_toes", "last_orders", "three_sheaves", "owl", "hay",
  "threshers", "kettle", "spilt_milk", "cooks", "china", "windfall", "cider", "wasp", "apple_cart",
  "maypole", "goose", "duck_pond", "vicar", "lanterns", "squire", "harvest_home", "two_left_feet",
]

const progress_key = "two-left-feet.progress"

fn open_with_text(saved_text: Str) -> BrowserTab {
  tab = open_blank_tab()
  tab.store(:local, progress_key, saved_text)
  tab.visit("/")
  tab
}

// Opens the page for a player who already has these stars, in the program's order.
fn open_with(stars: [Int]) -> BrowserTab {
  entries = List.filled_by(stars.size, at => "\"{saved_ids[at]}\":{stars[at]}")
  open_with_text("\{\"best\":\{{entries.join(",")}}}")
}

fn stars_in_program(tab: BrowserTab) -> List<Int> {
  tab.click("Program")
  stars = List.filled_by(24, at => Int(tab.count(css("dialog a[href='?dance={at + 1}'] .earned"))))
  expect tab.is_visible("{stars.sum()} of 72 stars")
  tab.click("Close")
  stars
}

test "stars that were saved earlier are shown by their own dances" {
  stars = List.filled_by(24, at => Int(at) % 3 + 1)
  tab = open_with(stars)
  expect stars_in_program(tab) == stars and tab.address() == "/?dance=1"
}

test "the page opens at the first dance that has no star" {
  expect open_with([3, 1, 2, 0, 3]).address() == "/?dance=4"
}

test "a win in any dance is saved for that dance, and changes no other" {
  set_time_limit(120s)
  var stars = List.filled_by(24, at => Int(at) % 3)
  tab = open_with(stars)
  for at, listing in listings {
    tab.visit("/?dance={at + 1}")
    for ring in listing.dance.solution { tab.press(ring_name(ring).lower_ascii()) }
    stars[at] = 3
    expect stars_in_program(tab) == stars
  }
}

test "a try that runs out of tune saves nothing" {
  tab = open_tab("/?dance=1")
  for _ in 0..4 { tab.press("b") }
  expect tab.is_visible("0 calls left") and stars_in_program(tab).sum() == 0
}

fn kept_aside(tab: BrowserTab) -> Text? { tab.stored(:local, "{progress_key}.unread") }

test "one damaged entry leaves the other dances their stars, and the old text is kept aside" {
  damaged = `{"best":{"first_steps":3,"enter_barnaby":7,"mind_your_toes":2}}`.replace(
    "7",
    each("7", `"two"`, "-1", "1.5", "null"),
  )
  tab = open_with_text(damaged)
  expect tab.address() == "/?dance=2" and stars_in_program(tab).sum() == 5
  for _ in 0..2 { tab.press("b") }
  tab.reload()
  expect stars_in_program(tab).sum() == 8 and kept_aside(tab) == damaged
}
