import test_tabs { css, open_tab }
import ./speaker { Silence, Speaker }
import ./test_helpers/onlooker { standing }
import ./test_helpers/player { choose_dance }

with test_tabs, Speaker = Silence {}

test "choosing a smaller floor in the middle of a step starts it cleanly, and Back returns" {
  tab = open_tab("/?dance=24")
  tab.click("Call D")
  choose_dance(tab, 1)
  expect tab.count(css("dialog")) == 0 and tab.count(css(".hub")) == 2
  expect standing(tab, :yard) == "Ada . . . . . . . Barnaby Ned"
  tab.back()
  expect tab.is_visible("No. 24 · The Harvest Hall") and tab.is_visible("9 calls left")
}
