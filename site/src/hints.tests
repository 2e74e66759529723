// Whether a hint can be read as soon as it's asked for.
import test_tabs { css, wait }
import ./onlooker { Silence, dance_through, marked }
import ./screens { Screen, is_inside }
import ./speaker { Speaker }

with test_tabs, Speaker = Silence {}

test "on a small laptop, a hint is in view while the pointer goes on previewing a letter" {
  set_time_limit(60s)
  screen = Screen { width: 1366, height: 650 }
  tab = screen.open("/?dance=12")
  dance_through(tab, "AAAA")
  markers = marked(tab, :kitchen)
  tab.press("h")
  expect screen.shows(tab, "There’s no way home from here in time. Undo 1 call.")
  expect screen.shows(tab, "A steps clockwise.") and screen.shows(tab, "3 calls left")
  expect tab.count(css(".marker")) == 4 and marked(tab, :kitchen) == markers
}

test "a hint and the floor are both in view while a letter has the focus" {
  set_time_limit(60s)
  (width, height) = each((390, 800), (844, 390), (1366, 650))
  screen = Screen { width, height }
  tab = screen.open("/?dance=12")
  tab.focus("Call A")
  tab.press("h")
  expect screen.shows(tab, "Call D. You’re 5 calls from home.")
  expect is_inside(tab.bounding_box(css(".floor")), screen.box())
}
