import test_tabs { open_tab }
import ./speaker { Silence, Speaker }
import ./test_helpers/onlooker { caption, stars_shown, tag }
import ./test_helpers/player { dance_through }

with test_tabs, Speaker = Silence {}

test "README.md's dance goes as it says" {
  tab = open_tab("/?dance=3")
  expect tab.is_visible("5 calls left")
  tab.hover("Call A")
  expect caption(tab) == "A steps clockwise."
  dance_through(tab, "A")

  tab.hover("Call B")
  expect tag(tab, "A") == "pulled"
  expect caption(tab) == "Barnaby! B steps anticlockwise, then pulls A anticlockwise."
  dance_through(tab, "B")
  expect tab.is_visible("1 of 2") and caption(tab) == "B steps clockwise."

  dance_through(tab, "B")
  expect tab.is_visible("Reunited!") and stars_shown(tab) == 3 and tab.is_visible("Next dance")
}

test "clicking about at random breaks nothing" {
  set_time_limit(120s)
  tab = open_tab("/?dance=11")
  tab.run_random_steps(80)
  expect tab.is_visible("Two Left Feet")
}
