// Brisk tunes as the player meets them.
import test_tabs { BrowserTab, css, open_tab, wait }
import ./speaker { Silence, Speaker }
import ./test_helpers/onlooker { from_here, standing, stars_shown, tune }
import ./test_helpers/player { press_keys, turn_switch }
import ./test_helpers/screens { open_either_way }

with test_tabs, Speaker = Silence {}

// The card's heading for the tune, and the calls that are left.
fn heading(tab: BrowserTab) -> Text {
  left = tab.texts(css(".tune h3 b"))[0]
  title = tab.texts(css(".tune h3"))[0].strip_suffix(left) else panic("the count isn't last")
  "{title.trim()}: {left}"
}

test "a brisk tune ends before a win that the usual one has time for" {
  tab = open_tab("/?dance=1&tune=brisk")
  expect heading(tab) == "The brisk tune: 3 calls left"
  expect tab.is_visible("for 2 calls, without help")
  press_keys(tab, "abb")
  expect tab.is_visible("The tune is over") and tune(tab) == "ABB"
  at_end = tab.screen()
  press_keys(tab, "b")
  expect tab.screen() == at_end

  tab.visit("/?dance=1")
  press_keys(tab, "abbb")
  expect stars_shown(tab) == 2
}

test "a longer win to a brisk tune earns two stars" {
  tab = open_tab("/?dance=3&tune=brisk")
  expect heading(tab) == "The brisk tune: 4 calls left"
  press_keys(tab, "abab")
  expect stars_shown(tab) == 2 and tab.is_visible("That took 4 calls. It can be done in 3.")
}

test "a hint goes by the tune that's being danced to" {
  (path, hint) = each(
    ("/?dance=7&tune=brisk", "There’s no way home from here in time. Undo 1 call."),
    ("/?dance=7", "Call A. You’re 4 calls from home."),
  )

  tab = open_tab(path)
  press_keys(tab, "ah")
  expect tab.is_visible(hint)
}

test "a line that uses up a brisk tune is a dead end" {
  tab = open_tab("/?dance=20&tune=brisk")
  press_keys(tab, "acddac")
  expect tab.is_visible("The tune is over")
  press_keys(tab, "z")
  expect from_here(tab) == "A untried, B untried, C dead end, D untried"
  press_keys(tab, "b")
  expect tab.is_visible("Reunited!")
  press_keys(tab, "z")
  expect from_here(tab) == "A untried, B won in 6, C dead end, D untried"
}

test "dances 16 and 24 keep just enough calls for a win, and for Show me" {
  (number, solution) = each((16, "BBABBBBB"), (24, "DCBADBC"))
  tab = open_tab("/?dance={number}&tune=brisk")
  tab.set_frame_rate(4)
  expect heading(tab) == "The brisk tune: {solution.size} calls left"
  press_keys(tab, solution.lower_ascii())
  expect stars_shown(tab) == 3
  tab.click("Show me")
  wait(20s)
  expect tune(tab) == solution and heading(tab) == "The brisk tune: 0 calls left"
}

test "a brisk encore has the same title and start, and is still brisk after a reload" {
  (usual, brisk) = (open_tab("/?encore=247"), open_tab("/?encore=247&tune=brisk"))
  expect brisk.texts(css(".heading")) == usual.texts(css(".heading"))
  expect brisk.is_visible("Encore 247 · The Tithe Barn")
  expect standing(brisk, :barn) == standing(usual, :barn)
  expect heading(usual) == "The tune: 6 calls left"
  expect heading(brisk) == "The brisk tune: 4 calls left"
  brisk.reload()
  expect heading(brisk) == "The brisk tune: 4 calls left"
}

test "any other tune in the address is the usual one" {
  tab = open_tab("/?dance=8&tune={each("fast", "", "Brisk", "usual")}")
  expect heading(tab) == "The tune: 7 calls left" and tab.address() == "/?dance=8"
  tab.click("Program")
  expect not tab.is_checked("Brisk tunes")
}

test "an address that names no dance keeps its tune" {
  tab = open_tab(each("/?tune=brisk", "/?tune=brisk&dance=25"))
  expect heading(tab) == "The brisk tune: 3 calls left" and tab.address() == "/?dance=1&tune=brisk"
}

fn is_at_brisk_encore(tab: BrowserTab) -> Bool {
  tab.address().starts_with("/?encore=")
    and tab.address().ends_with("&tune=brisk")
    and heading(tab).starts_with("The brisk tune")
}

test "the Program's dances and encores, and Encore!, keep the tune brisk" {
  tab = open_tab("/?encore=247&tune=brisk")
  tab.click("Program")
  tab.click("Play an encore")
  expect is_at_brisk_encore(tab) and tab.address() != "/?encore=247&tune=brisk"
  tab.click("Program")
  tab.click(css("dialog a", showing: "Two Left Feet"))
  expect tab.address() == "/?dance=24&tune=brisk"
  press_keys(tab, "dcbadbc")
  tab.click("Encore!")
  expect is_at_brisk_encore(tab)
}

test "a brisk win leads to a brisk dance, and its stars stay when the switch is turned off" {
  tab = open_tab("/?dance=8&tune=brisk")
  expect heading(tab) == "The brisk tune: 5 calls left"
  press_keys(tab, "cccab")
  expect stars_shown(tab) == 3 and heading(tab) == "The brisk tune: 0 calls left"
  tab.click("Next dance")
  expect tab.address() == "/?dance=9&tune=brisk" and heading(tab) == "The brisk tune: 3 calls left"
  tab.click("Program")
  expect tab.is_checked("Brisk tunes")
  tab.click("Brisk tunes")
  expect not tab.is_checked("Brisk tunes") and tab.is_visible("3 of 72 stars")
  expect tab.address() == "/?dance=9" and heading(tab) == "The tune: 4 calls left"
}

test "the switch leaves the Program open, and starts afresh with no notebook or help" {
  tab = open_tab("/?dance=12")
  start = standing(tab, :kitchen)
  press_keys(tab, "abh")
  expect tab.is_visible("The fiddler whispers")
  tab.click("Program")
  tab.click("Brisk tunes")
  expect tab.is_visible("The program") and tab.address() == "/?dance=12&tune=brisk"
  tab.click("Close")
  expect standing(tab, :kitchen) == start and heading(tab) == "The brisk tune: 5 calls left"
  expect from_here(tab) == "A untried, B untried, C untried, D untried"
  expect not tab.is_visible("The fiddler whispers")
  press_keys(tab, "dcdda")
  expect stars_shown(tab) == 3
}

test "the switch stops Show me, in a dance or an encore" {
  (path, left) = each(("/?dance=16", 8), ("/?encore=247", 4))
  tab = open_tab(path)
  tab.click("Show me")
  wait(1300ms)
  expect tab.is_visible("The recorded solution") and tune(tab) != ""
  turn_switch(tab)
  wait(5s)
  expect tab.address() == "{path}&tune=brisk" and not tab.is_visible("The recorded solution")
  expect heading(tab) == "The brisk tune: {left} calls left"
}

test "a dance has one saved result for both tunes, which the switch never changes" {
  tab = open_tab(each("/?dance=3", "/?dance=3&tune=brisk"))
  for (keys, best) in [("abab", 2), ("abb", 3), ("abab", 3)] {
    press_keys(tab, keys)
    expect tab.is_visible("Reunited!")
    saved = tab.stored(:local, "two-left-feet.progress")
    expect saved == "\{\"best\":\{\"mind_your_toes\":{best}}}"
    turn_switch(tab)
    expect tab.stored(:local, "two-left-feet.progress") == saved
  }
}

test "choosing the same brisk dance again keeps it as it is, and Back undoes the switch" {
  tab = open_tab("/?dance=1")
  turn_switch(tab)
  press_keys(tab, "b")
  tab.click("Program")
  tab.click(css("dialog a", showing: "First Steps"))
  expect heading(tab) == "The brisk tune: 2 calls left"
  tab.click("Program")
  tab.back()
  expect heading(tab) == "The tune: 4 calls left" and not tab.is_checked("Brisk tunes")
}

test "on a phone the switch is in view as the Program opens, and keeps the focus when it's turned" {
  set_time_limit(120s)
  path = each("/?encore=247", "/?dance=1", "/?dance=24")
  tab = open_either_way("{path}&tune=brisk")
  tab.resize(390, 800)
  tab.click("Program")
  (box, sheet) = (tab.bounding_box("Brisk tunes"), tab.bounding_box(css("dialog")))
  expect 0.0 <= sheet.y <= box.y and box.y + box.height <= 200.0
  expect tab.is_checked("Brisk tunes")

  tab.press_in("Brisk tunes", "space")
  expect tab.address() == path and tab.is_focused("Brisk tunes")
  expect tab.bounding_box("Brisk tunes") == box
  tab.press("space")
  expect tab.address() == "{path}&tune=brisk"
  tab.press("a")
  tab.press("escape")
  tab.press("b")
  expect tune(tab) == "B"
}
