import test_tabs { css, open_tab, wait }
import ./speaker { Silence, Speaker }
import ./test_helpers/onlooker { arrows, caption, spot_of, standing, tag, tune }
import ./test_helpers/player { dance_through }
import ./test_helpers/screens { Screen, is_inside, open_either_way, touch_screen }

with test_tabs, Speaker = Silence {}

test "the first dance is drawn with everyone in their starting place" {
  expect standing(open_tab("/"), :yard) == "Ada . . . . . . . Barnaby Ned"
}

test "a call turns its ring clockwise, or with Barnaby turns two rings back" {
  tab = open_tab("/")
  dance_through(tab, "A")
  expect standing(tab, :yard) == ". Ada . . . . . . Barnaby Ned"
  dance_through(tab, "B")
  expect standing(tab, :yard) == ". Ada . . . . . Barnaby Ned ."
}

test "the arrows show each call before it's made" {
  tab = open_tab("/")
  expect arrows(tab, "A") == "clockwise" and arrows(tab, "B") == "anticlockwise"
  expect tag(tab, "B") == "pulls A" and tab.count(css(".pull")) == 1

  tab.hover("Call B")
  expect arrows(tab, "A") == "anticlockwise" and arrows(tab, "B") == "anticlockwise"
  expect tab.is_visible("Barnaby! B steps anticlockwise, then pulls A anticlockwise.")

  tab.hover("Call A")
  expect arrows(tab, "A") == "clockwise" and tab.is_visible("A steps clockwise.")
  tab.hover(css("h1"))
  expect tab.is_visible("Press a letter to call its ring.")
}

test "the next call isn't previewed until the dancers have finished the last" {
  tab = open_tab("/")
  tab.click("Call A")
  wait(200ms)
  expect tab.count(css(".ring.part-called")) == 0 and not tab.is_visible("A steps clockwise.")
  wait(1s)
  expect tab.count(css(".ring.part-called")) == 1 and tab.is_visible("A steps clockwise.")
}

test "a ring's button works from the keyboard, and shows its call while it has the focus" {
  tab = open_tab("/")
  tab.focus("Call A")
  expect tab.is_visible("A steps clockwise.")
  tab.press(each("enter", "space"))
  wait(1s)
  expect standing(tab, :yard) == ". Ada . . . . . . Barnaby Ned"
}

test "dancers go round the circle, and the pulled ring waits for the called one" {
  tab = open_tab("/")
  ada_at_start = spot_of(tab, "Ada")
  tab.click("Call B")
  wait(250ms)
  ned = spot_of(tab, "Ned") else panic("Ned isn't drawn")
  expect 130.0 < ned.x < 235.0 and ((ned.x - 121.2).hypot(ned.y) - 140.0).abs() < 0.2
  expect spot_of(tab, "Ada") == ada_at_start and tab.is_visible("Oops!")
  wait(500ms)
  expect spot_of(tab, "Ada") != ada_at_start and not tab.is_visible("Oops!")
}

test "calls and undos that come faster than the dancers are all carried out" {
  tab = open_tab("/")
  for label in ["Call B", "Call B", "Undo", "Undo", "Call A", "Call B"] { tab.click(label) }
  wait(3s)
  expect standing(tab, :yard) == ". Ada . . . . . Barnaby Ned ."
}

test "starting over in the middle of a step stops it" {
  tab = open_tab("/")
  tab.click("Call B")
  wait(200ms)
  tab.click("Start over")
  wait(100ms)
  expect standing(tab, :yard) == "Ada . . . . . . . Barnaby Ned"
}

test "for someone who asks for less motion, the dancers arrive at once" {
  tab = open_tab("/")
  tab.set_reduced_motion(true)
  tab.click("Call A")
  expect standing(tab, :yard) == ". Ada . . . . . . Barnaby Ned"
}

test "a screen reader is told who's in each ring, and what each call would do" {
  tab = open_tab("/")
  dance_through(tab, "A")
  expect tab.attribute(css(".ring-B"), "aria-label")
    == "Ring B goes anticlockwise and pulls A. In clockwise order: Villager 6, Villager 7, Barnaby, Ned, Villager 1, Ada"
  expect tab.attribute("Call A", "aria-description") == "A steps clockwise."
}

test "a screen reader is told which way a ring's own call goes, while a call can be made" {
  tab = open_tab("/?dance=2")
  expect tab.name_of(css(".ring-B"))
    == "Ring B goes anticlockwise and pulls A. In clockwise order: Villager 6, Barnaby, Villager 8, Villager 9, Villager 2, Ned"
  tab.hover("Call B")
  expect tab.name_of(css(".ring-A")).starts_with("Ring A goes clockwise. In clockwise order:")
  dance_through(tab, "BB")
  expect tab.name_of(css(".ring-B")).starts_with("Ring B. In clockwise order:")
}

test "a tap makes its call, and leaves no preview behind" {
  set_time_limit(60s)
  tab = touch_screen.open("/")
  tab.tap("Call A")
  wait(1s)
  expect standing(tab, :yard) == ". Ada . . . . . . Barnaby Ned"
  expect tab.is_visible("Press a letter to call its ring.")
}

test "the widest floor and the longest tune fit a small phone" {
  set_time_limit(60s)
  tab = open_either_way(each("/?dance=16", "/?dance=20"))
  tab.resize(320, 640)
  expect not tab.overflows_horizontally(css("html"))
}

test "on a touch screen 320 wide, nothing is cut off at the right" {
  set_time_limit(60s)
  tab = Screen { width: 320, height: 640, has_touch: true }.open("/?dance=20")
  expect not tab.overflows_horizontally(css("html"))
  (calls_left, entry) = (css("b", text: "8 calls left"), css("li", text: "D untried"))
  for part in [calls_left, "Music", entry, css(".controls button")] {
    expect tab.bounding_boxes(part).all(box => 0.0 <= box.x and box.x + box.width <= 320.0)
  }
}

test "on a small phone on its side, the card has room for every couple" {
  set_time_limit(60s)
  (number, couples) = each((16, 4), (20, 5), (24, 6))
  tab = Screen { width: 568, height: 320, has_touch: true }.open("/?dance={number}")
  expect not tab.overflows_horizontally(css(".dance-card, .couples li"))
  card = tab.bounding_box(css(".dance-card"))
  parts = tab.bounding_boxes(css(".couples li, .couples .figure"))
  expect parts.size == 3 * couples
  expect parts.all(box => card.x <= box.x and box.x + box.width <= card.x + card.width)
}

test "on a small phone on its side, each call of the longest tune stays in its own bar" {
  set_time_limit(60s)
  tab = Screen { width: 568, height: 320, has_touch: true }.open("/?dance=16")
  for _ in 0..10 { tab.press("b") }
  expect tune(tab).size == 10 and not tab.overflows_horizontally(css(".tune li"))
}

test "a window that's both narrow and short isn't cut off at the side" {
  set_time_limit(60s)
  tab = open_either_way("/?dance=24")
  tab.resize(320, 454)
  expect not tab.overflows_horizontally(css("html"))
}

test "nothing that's needed for play is cut off, in a window of any shape" {
  set_time_limit(120s)

  // These have the longest tune and the widest floor, and Barnaby's call has the longest caption.
  tab = open_either_way(each("/?dance=16", "/?dance=20"))
  tab.focus("Call B")
  expect caption(tab).contains("Barnaby!")

  // The sizes include those on each side of where the layout changes.
  for width in [320, 375, 480, 567, 568, 667, 860, 861, 1280] {
    for height in [256, 375, 479, 480, 800] {
      tab.resize(width, height)
      stage = tab.bounding_box(css(".stage"))
      too_wide = ["html", ".masthead", ".dance-card > *", ".couples li", "button"].filter(
        part => tab.overflows_horizontally(css(part))
      )
      off_stage = [".track", ".guest", ".caption span", ".forecast span"].filter(
        part => not tab.bounding_boxes(css(part)).all(box => is_inside(box, stage))
      )
      expect (too_wide + off_stage).map(part => "{part} at {width}×{height}") == []
    }
  }
}

test "neither dialog is cut off in the smallest windows" {
  set_time_limit(120s)
  tab = open_either_way("/?dance=24")
  tab.click(each("Program", "How to play"))
  wait(1s)
  for (width, height) in [(320, 256), (320, 640), (568, 320)] {
    tab.resize(width, height)
    expect is_inside(tab.bounding_box(css("dialog")), Screen { width, height }.box())
    expect not tab.overflows_horizontally(css("html, dialog"))
  }
}

test "the floor, the row and all six buttons are in view together, and stay where they are" {
  set_time_limit(120s)

  // These have the longest title, the longest tune and the most couples.
  tab = open_either_way(each("/?dance=15", "/?dance=16", "/?dance=24"))
  tab.set_reduced_motion(true)
  (width, height) = each((1280, 800), (390, 800))
  tab.resize(width, height)
  window = Screen { width, height }.box()
  parts = tab.bounding_boxes(css(".floor, .from-here, .controls button"))
  expect parts.size == 8 and parts.all(part => is_inside(part, window))
  expect tab.bounding_boxes(css(".from-here li")).size >= 2
  expect tab.bounding_boxes(css(".from-here li")).all(entry => is_inside(entry, window))

  for _ in 0..10 { tab.press("b") }
  expect tab.is_visible("The tune is over")
  expect tab.bounding_boxes(css(".floor, .from-here, .controls button")) == parts
}

test "on a phone, a win scrolls to its button, but not so far as to lose the row" {
  set_time_limit(120s)
  (number, keys) = each((3, "abb"), (24, "dcbadbc"))
  tab = open_either_way("/?dance={number}")
  tab.set_reduced_motion(true)
  tab.resize(390, 800)
  window = Screen { width: 390, height: 800 }.box()
  for key in keys.chars { tab.press("{key}") }
  expect is_inside(tab.bounding_box(css(".message .button")), window)
  tab.press("r")
  parts = tab.bounding_boxes(css(".floor, .from-here, .controls button"))
  expect parts.size == 8 and parts.all(part => is_inside(part, window))
}

test "clicking about at random breaks nothing" {
  set_time_limit(120s)
  tab = open_tab("/?dance=11")
  tab.run_random_steps(80)
  expect tab.is_visible("Two Left Feet")
}
