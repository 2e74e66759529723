import test_tabs { css, open_tab }
import ./speaker { Silence, Speaker }
import ./test_helpers/onlooker { from_here }
import ./test_helpers/player { dance_through }

with test_tabs, Speaker = Silence {}

test "petals fall on a win, and go when it's undone" {
  tab = open_tab("/?dance=1")
  expect tab.count(css(".petals")) == 0
  dance_through(tab, "AA")
  expect tab.is_visible(css(".stage .petals i"))
  tab.press("z")
  expect tab.count(css(".petals")) == 0 and tab.is_visible("3 calls left")
  expect from_here(tab) == "A won in 2, B untried"
}
