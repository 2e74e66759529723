import test_tabs { css, open_tab }
import ./onlooker { Silence, dance_through }
import ./speaker { Speaker }

with test_tabs, Speaker = Silence {}

test "the letter with the focus is previewed again once the pointer has passed by" {
  tab = open_tab("/?dance=5")
  tab.focus("Call B")
  tab.hover(each("Call A", "Call B"))
  tab.hover(css("h1"))
  expect tab.is_visible("Barnaby! B steps anticlockwise, then pulls C anticlockwise.")
}

test "the letter that's still pointed at is previewed in the next dance" {
  tab = open_tab("/?dance=1")
  dance_through(tab, "AA")
  tab.press("enter")
  expect tab.is_visible("Enter Barnaby") and tab.is_visible("A steps clockwise.")
}
