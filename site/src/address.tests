import test_tabs { open_tab }
import ./speaker { Silence, Speaker }

with test_tabs, Speaker = Silence {}

test "an address that names both a dance and an encore opens the dance" {
  tab = open_tab("/?dance=3&encore=7")
  expect tab.is_visible("No. 3 · The Inn Yard") and tab.address() == "/?dance=3"
  expect tab.title() == "Mind Your Toes · Two Left Feet"
}

test "an address whose dance doesn't exist opens its encore, to its tune" {
  tab = open_tab("/?dance=25&encore=7&tune=brisk")
  expect tab.is_visible("Encore 7 · The Tithe Barn") and tab.is_visible("4 calls left")
  expect tab.address() == "/?encore=7&tune=brisk"
  expect tab.title() == "The Beekeeper’s Fancy · Two Left Feet"
}
