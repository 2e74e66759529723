import test_tabs { open_tab }
import ./speaker { Silence, Speaker }
import ./test_helpers/onlooker { standing }

with test_tabs, Speaker = Silence {}

test "an address that names no dance opens the first" {
  tab = open_tab(
    each("/?dance=0", "/?dance=25", "/?dance=jig", "/?encore=1000", "/?dance=-9223372036854775808")
  )
  expect tab.is_visible("First Steps") and tab.address() == "/?dance=1"
}

test "an address that names both a dance and an encore opens the dance" {
  tab = open_tab("/?dance=3&encore=7")
  expect tab.is_visible("No. 3 · The Inn Yard") and tab.address() == "/?dance=3"
  expect tab.title() == "Mind Your Toes · Two Left Feet"
}

test "an address whose dance doesn't exist opens its encore, to its tune" {
  tab = open_tab("/?dance=25&encore=7&tune=brisk")
  expect tab.is_visible("Encore 7 · The Tithe Barn") and tab.is_visible("4 calls left")
  expect tab.address() == "/?encore=7&tune=brisk"
  expect tab.title() == "The Beekeeper’s Fancy · Two Left Feet"
}

test "an encore is the same for whoever opens its address" {
  tab = open_tab("/")
  tab.click("Program")
  tab.click("Play an encore")
  number = tab.address().strip_prefix("/?encore=")?.to_int() else panic("it isn't an encore")
  venue = encore(number)?.venue else panic("it wasn't made")
  expect tab.is_visible("Encore {number} · {venue.title}")
  expect standing(open_tab(tab.address(), browser: "friend"), venue) == standing(tab, venue)
}
