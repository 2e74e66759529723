// What a hint says, and whether it can be read as soon as it's asked for.
import test_tabs { BoundingBox, BrowserTab, css, open_tab }
import ./speaker { Silence, Speaker }
import ./test_helpers/onlooker { caption, marked, stars_shown }
import ./test_helpers/player { dance_through, press_keys }
import ./test_helpers/screens { Screen, is_inside, scroll_card }

with test_tabs, Speaker = Silence {}

test "following the hints wins, for one star" {
  tab = open_tab("/?dance=5")
  for (ring, distance) in [("B", "3 calls"), ("A", "2 calls"), ("C", "1 call")] {
    tab.click("Hint")
    expect tab.is_visible("Call {ring}. You’re {distance} from home.")
    tab.hover(css("h1"))
    expect tab.is_visible("Hint: Call {ring}. You’re {distance} from home.")
    expect tab.texts(css(".is-advised .letter")) == [ring]
    dance_through(tab, ring)
    expect tab.count(css(".is-advised")) == 0
  }

  expect tab.is_visible("That took 3 calls, with a little help.")
  expect stars_shown(tab) == 1 and tab.is_disabled("Hint")
}

test "a hint at a dead end counts down the calls to undo, and then names the next" {
  tab = open_tab("/?dance=1")
  dance_through(tab, "BBBB")
  tab.click("Hint")
  for count in ["4 calls", "3 calls", "2 calls", "1 call"] {
    expect tab.is_visible("There’s no way home from here in time. Undo {count}.")
    expect tab.count(css(".is-advised")) == 0
    tab.click("Undo")
  }

  expect tab.is_visible("Call A. You’re 2 calls from home.")
}

test "a hint to make a call goes when an undo moves the dancers" {
  tab = open_tab("/?dance=5")
  dance_through(tab, "B")
  tab.click("Hint")
  expect tab.is_visible("The fiddler whispers") and tab.texts(css(".is-advised .letter")) == ["A"]
  tab.click("Undo")
  expect not tab.is_visible("The fiddler whispers") and tab.count(css(".is-advised")) == 0
}

// This is the longest search that the page ever makes, so it's the test to profile.
test "a hint on the largest floor looks back through a whole tune of wrong calls" {
  set_time_limit(120s)
  tab = open_tab("/?dance=24")
  dance_through(tab, "BBBBBBBBB")
  expect tab.is_visible("The tune is over")
  tab.click("Hint")
  expect tab.is_visible("There’s no way home from here in time. Undo 9 calls.")
}

test "a hint above the floor stands in for the caption's prompt, until a call ends it" {
  tab = open_tab("/?dance=12")
  press_keys(tab, "aaaah")
  expect tab.texts(css(".hint")) == ["Hint: There’s no way home from here in time. Undo 1 call."]
  expect caption(tab) == ""
  press_keys(tab, "z")
  expect tab.texts(css(".hint")) == ["Hint: Call B. You’re 4 calls from home."]
  press_keys(tab, "b")
  expect tab.count(css(".hint")) == 0
  expect caption(tab) == "Press a letter to call its ring."
}

test "on a small laptop, a hint is in view while the pointer goes on previewing a letter" {
  set_time_limit(60s)
  screen = Screen { width: 1366, height: 650 }
  tab = screen.open("/?dance=12")
  dance_through(tab, "AAAA")
  markers = marked(tab, :kitchen)
  tab.press("h")
  expect screen.shows(tab, "There’s no way home from here in time. Undo 1 call.")
  expect screen.shows(tab, "A steps clockwise.") and screen.shows(tab, "3 calls left")
  expect tab.count(css(".marker")) == 4 and marked(tab, :kitchen) == markers

  // The pointer can only reach it if nothing is over it.
  tab.hover(css(".hint span"))
}

test "a hint and the floor are both in view while a letter has the focus" {
  set_time_limit(60s)
  (width, height) = each((390, 800), (844, 390), (1366, 650))
  screen = Screen { width, height }
  tab = screen.open("/?dance=12")
  tab.focus("Call A")
  tab.press("h")
  expect screen.shows(tab, "Call D. You’re 5 calls from home.")
  expect is_inside(tab.bounding_box(css(".floor")), screen.box())
}

// These are each layout's tightest windows, and those on each side of where it changes.
const sizes: List<(Int, Int)> = [
  (320, 256),
  (320, 640),
  (390, 800),
  (567, 479),
  (568, 256),
  (568, 320),
  (568, 480),
  (860, 479),
  (861, 480),
  (1366, 650),
]

fn signs_of_preview(tab: BrowserTab) -> List<Text> {
  tab.texts(css(".hub.part-called, .caption .stumbles, .forecast"))
}

// The floor's place on the page, and not in the window, since a page that's scrolled to its end
// moves whenever the card's message gets shorter.
fn floor_on_page(tab: BrowserTab) -> BoundingBox {
  floor = tab.bounding_box(css(".floor"))
  BoundingBox { ..floor, y: floor.y - tab.bounding_box(css(".page")).y }
}

// Asks for a hint, which has to come into view and leave the preview and the floor as they were.
fn check_hint(tab: BrowserTab, screen: Screen, words: Str) {
  (preview, floor) = (signs_of_preview(tab), floor_on_page(tab))
  tab.press("h")
  expect screen.shows(tab, words)
  expect signs_of_preview(tab) == preview and floor_on_page(tab) == floor

  // Where there's room for the whole stage, the hint hides nothing that's on it.
  if not is_inside(tab.bounding_box(css(".stage")), screen.box()) { return }
  kept_clear = tab.bounding_boxes(css(".floor, .caption .stumbles, .forecast, .controls"))
  for hint in tab.bounding_boxes(css(".page span", showing: words)) {
    expect not kept_clear.any(box => box.overlaps(hint))
  }
}

test "a hint can be read at once in any window, however it's scrolled and whatever is previewed" {
  set_time_limit(120s)
  has_touch = each(false, true)
  previewer = each("nothing", "focus", "press")
  tab = Screen { has_touch }.open("/?dance=24")
  tab.set_reduced_motion(true)

  // This leads to the longer kind of hint, and to the longest caption for both C and D.
  for _ in 0..6 { tab.press("a") }
  if previewer != "nothing" { tab.focus("Call C") }
  for (width, height) in sizes {
    tab.resize(width, height)
    for down in [-2000.0, 2000.0] {
      // Making the last call again puts the hint away.
      for key in ["z", "a"] { tab.press(key) }
      scroll_card(tab, down)
      if previewer == "press" { tab.press("d") }
      expect caption(tab).contains("Barnaby!") == (previewer != "nothing")
      expect not tab.is_visible("The fiddler whispers")
      screen = Screen { width, height, has_touch }
      check_hint(tab, screen, "There’s no way home from here in time. Undo 5 calls.")
    }
  }
}
