// Brisk tunes as the player meets them.
import test_tabs { BrowserTab, css, open_tab, wait }
import ./onlooker { Silence, press_keys, row, standing, tune }
import ./speaker { Speaker }

with test_tabs, Speaker = Silence {}

// The card's heading for the tune, and the calls that are left.
fn heading(tab: BrowserTab) -> Text {
  left = tab.texts(css(".tune h3 b"))[0]
  title = tab.texts(css(".tune h3"))[0].strip_suffix(left) else panic("the count isn't last")
  "{title.trim()}: {left}"
}

fn stars(tab: BrowserTab) -> Int { tab.count(css(".message .earned")) }

test "a brisk tune ends before a win that the usual one has time for" {
  tab = open_tab("/?dance=1&tune=brisk")
  expect heading(tab) == "The brisk tune: 3 calls left"
  expect tab.is_visible("for 2 calls, without help")
  press_keys(tab, "abb")
  expect tab.is_visible("The tune is over") and tune(tab) == "ABB"
  at_end = tab.screen()
  press_keys(tab, "b")
  expect tab.screen() == at_end

  tab.visit("/?dance=1")
  press_keys(tab, "abbb")
  expect stars(tab) == 2
}

test "a longer win to a brisk tune earns two stars" {
  tab = open_tab("/?dance=3&tune=brisk")
  expect heading(tab) == "The brisk tune: 4 calls left"
  press_keys(tab, "abab")
  expect stars(tab) == 2 and tab.is_visible("That took 4 calls. It can be done in 3.")
}

test "a hint goes by the tune that's being danced to" {
  (path, hint) = each(
    ("/?dance=7&tune=brisk", "There’s no way home from here in time. Undo 1 call."),
    ("/?dance=7", "Call A. You’re 4 calls from home."),
  )

  tab = open_tab(path)
  press_keys(tab, "ah")
  expect tab.is_visible(hint)
}

test "a line that uses up a brisk tune is a dead end" {
  tab = open_tab("/?dance=20&tune=brisk")
  press_keys(tab, "acddac")
  expect tab.is_visible("The tune is over")
  press_keys(tab, "z")
  expect row(tab) == "A untried, B untried, C dead end, D untried"
  press_keys(tab, "b")
  expect tab.is_visible("Reunited!")
  press_keys(tab, "z")
  expect row(tab) == "A untried, B won in 6, C dead end, D untried"
}

test "dances 16 and 24 keep just enough calls for a win, and for Show me" {
  (number, solution) = each((16, "BBABBBBB"), (24, "DCBADBC"))
  tab = open_tab("/?dance={number}&tune=brisk")
  tab.set_frame_rate(4)
  expect heading(tab) == "The brisk tune: {solution.size} calls left"
  press_keys(tab, solution.lower_ascii())
  expect stars(tab) == 3
  tab.click("Show me")
  wait(20s)
  expect tune(tab) == solution and heading(tab) == "The brisk tune: 0 calls left"
}

test "a brisk encore has the same title and start, and is still brisk after a reload" {
  (usual, brisk) = (open_tab("/?encore=247"), open_tab("/?encore=247&tune=brisk"))
  expect brisk.texts(css(".heading")) == usual.texts(css(".heading"))
  expect brisk.is_visible("Encore 247 · The Tithe Barn")
  expect standing(brisk, :barn) == standing(usual, :barn)
  expect heading(usual) == "The tune: 6 calls left"
  expect heading(brisk) == "The brisk tune: 4 calls left"
  brisk.reload()
  expect heading(brisk) == "The brisk tune: 4 calls left"
}

test "any other tune in the address is the usual one" {
  tab = open_tab("/?dance=8&tune={each("fast", "", "Brisk", "usual")}")
  expect heading(tab) == "The tune: 7 calls left" and tab.address() == "/?dance=8"
}

test "an address that names no dance keeps its tune" {
  tab = open_tab(each("/?tune=brisk", "/?tune=brisk&dance=25"))
  expect heading(tab) == "The brisk tune: 3 calls left" and tab.address() == "/?dance=1&tune=brisk"
}

test "the Program's dances and encores, and Encore!, keep the tune brisk" {
  tab = open_tab("/?dance=1&tune=brisk")
  tab.click("Program")
  tab.click(css("dialog a", showing: "Two Left Feet"))
  expect tab.address() == "/?dance=24&tune=brisk"
  press_keys(tab, "dcbadbc")
  for label in each(["Encore!"][..], ["Program", "Play an encore"][..]) { tab.click(label) }
  expect tab.address().starts_with("/?encore=") and tab.address().ends_with("&tune=brisk")
  expect heading(tab).starts_with("The brisk tune")
}
