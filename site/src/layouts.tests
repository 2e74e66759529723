// Whether the page fits its window, in each of the layouts of site/layouts.css.
import test_tabs { css, wait }
import ./speaker { Silence, Speaker }
import ./test_helpers/onlooker { caption, tune }
import ./test_helpers/screens { Screen, is_inside, open_either_way }

with test_tabs, Speaker = Silence {}

test "on a small phone, however short, nothing is cut off at the side" {
  set_time_limit(60s)

  // These have the longest tune, the widest floor and the most couples.
  (number, height, calls) = each((16, 640, 10), (20, 640, 8), (24, 454, 9))
  tab = Screen { width: 320, height, has_touch: each(false, true) }.open("/?dance={number}")
  expect not tab.overflows_horizontally(css("html"))
  calls_left = css("b", text: "{calls} calls left")
  for part in [calls_left, "Music", css(".from-here li"), css(".controls button")] {
    boxes = tab.bounding_boxes(part)
    expect not boxes.is_empty() and boxes.all(box => 0.0 <= box.x and box.x + box.width <= 320.0)
  }
}

test "on a small phone on its side, the card has room for every couple and every call" {
  set_time_limit(60s)
  (number, couples, calls) = each((16, 4, 10), (20, 5, 8), (24, 6, 9))
  tab = Screen { width: 568, height: 320, has_touch: true }.open("/?dance={number}")
  expect not tab.overflows_horizontally(css(".dance-card, .couples li"))
  card = tab.bounding_box(css(".dance-card"))
  parts = tab.bounding_boxes(css(".couples li, .couples .figure"))
  expect parts.size == 3 * couples
  expect parts.all(box => card.x <= box.x and box.x + box.width <= card.x + card.width)

  for _ in 0..calls { tab.press("b") }
  expect tune(tab).size == calls and not tab.overflows_horizontally(css(".tune li"))
}

test "nothing that's needed for play is cut off, in a window of any shape" {
  set_time_limit(120s)

  // These have the longest tune and the widest floor, and Barnaby's call has the longest caption.
  tab = open_either_way(each("/?dance=16", "/?dance=20"))
  tab.focus("Call B")
  expect caption(tab).contains("Barnaby!")

  // The sizes include those on each side of where the layout changes.
  for width in [320, 375, 480, 567, 568, 667, 860, 861, 1280] {
    for height in [256, 375, 479, 480, 800] {
      tab.resize(width, height)
      stage = tab.bounding_box(css(".stage"))
      too_wide = ["html", ".masthead", ".dance-card > *", ".couples li", "button"].filter(
        part => tab.overflows_horizontally(css(part))
      )
      off_stage = [".track", ".guest", ".caption span", ".forecast span"].filter(
        part => not tab.bounding_boxes(css(part)).all(box => is_inside(box, stage))
      )
      expect (too_wide + off_stage).map(part => "{part} at {width}×{height}") == []
    }
  }
}

test "neither dialog is cut off in the smallest windows" {
  set_time_limit(120s)
  tab = open_either_way("/?dance=24")
  tab.click(each("Program", "How to play"))
  wait(1s)
  for (width, height) in [(320, 256), (320, 640), (568, 320)] {
    tab.resize(width, height)
    expect is_inside(tab.bounding_box(css("dialog")), Screen { width, height }.box())
    expect not tab.overflows_horizontally(css("html, dialog"))
  }
}

test "the floor, “From here” and all six buttons are in view together, and stay where they are" {
  set_time_limit(120s)

  // These have the longest title, the longest tune and the most couples.
  tab = open_either_way(each("/?dance=15", "/?dance=16", "/?dance=24"))
  tab.set_reduced_motion(true)
  (width, height) = each((1280, 800), (390, 800))
  tab.resize(width, height)
  window = Screen { width, height }.box()
  parts = tab.bounding_boxes(css(".floor, .from-here, .controls button"))
  expect parts.size == 8 and parts.all(part => is_inside(part, window))
  expect tab.bounding_boxes(css(".from-here li")).size >= 2
  expect tab.bounding_boxes(css(".from-here li")).all(verdict => is_inside(verdict, window))

  for _ in 0..10 { tab.press("b") }
  expect tab.is_visible("The tune is over")
  expect tab.bounding_boxes(css(".floor, .from-here, .controls button")) == parts
}

test "on a phone, a win scrolls to its button, but not so far as to lose “From here”" {
  set_time_limit(120s)
  (number, keys) = each((3, "abb"), (24, "dcbadbc"))
  tab = open_either_way("/?dance={number}")
  tab.set_reduced_motion(true)
  tab.resize(390, 800)
  window = Screen { width: 390, height: 800 }.box()
  for key in keys.chars { tab.press("{key}") }
  expect is_inside(tab.bounding_box(css(".message .button")), window)
  tab.press("r")
  parts = tab.bounding_boxes(css(".floor, .from-here, .controls button"))
  expect parts.size == 8 and parts.all(part => is_inside(part, window))
}
