// Help is remembered for the whole visit to a dance.
import test_tabs { open_tab }
import ./speaker { Silence, Speaker }
import ./test_helpers/onlooker { stars_shown }
import ./test_helpers/player { choose_dance, dance_through }

with test_tabs, Speaker = Silence {}

test "starting over doesn't hide that there was help, but the next dance starts afresh" {
  tab = open_tab("/?dance=1")
  tab.click(each("Hint", "Show me"))
  dance_through(tab, "B")
  tab.click("Start over")
  dance_through(tab, "AA")
  expect stars_shown(tab) == 1
  tab.click("Next dance")
  dance_through(tab, "BB")
  expect stars_shown(tab) == 3
}

test "undoing doesn't hide that there was help" {
  tab = open_tab("/?dance=1")
  tab.click(each("Hint", "Show me"))
  dance_through(tab, "B")
  tab.click("Undo")
  dance_through(tab, "AA")
  expect tab.is_visible("That took 2 calls, with a little help.")
  tab.click("Program")
  expect tab.is_visible("1 of 72 stars")
}

test "choosing the dance that's already on doesn't hide that there was help" {
  tab = open_tab(each("/", "/?dance=1"))
  tab.click("Hint")
  choose_dance(tab, 1)
  dance_through(tab, "AA")
  expect stars_shown(tab) == 1
}
