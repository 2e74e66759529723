// The notebook as the player meets it.
import test_tabs { css, open_tab, wait }
import ./speaker { Silence, Speaker }
import ./test_helpers/onlooker { caption, from_here, standing, stars_shown, tag, tune }
import ./test_helpers/player { choose_dance, press_keys }
import ./test_helpers/screens { touch_screen }

with test_tabs, Speaker = Silence {}

test "a call is a dead end once every way on from it has been danced" {
  tab = open_tab("/?dance=1")
  expect tab.is_visible("From here") and from_here(tab) == "A untried, B untried"
  press_keys(tab, "bbbb")
  expect not tab.is_visible("From here") and from_here(tab) == ""
  for (keys, expected) in [
    ("z", "A untried, B dead end"),
    ("az", "A dead end, B dead end"),
    ("z", "A untried, B dead end"),
    ("z", "A untried, B best 0"),
  ] {
    press_keys(tab, keys)
    expect from_here(tab) == expected
  }
}

test "previews write nothing, and Hint and Show me keep what's written" {
  tab = open_tab("/?dance=2")
  tab.hover("Call B")
  press_keys(tab, "a")
  expect from_here(tab) == "A untried, B untried"
  press_keys(tab, "aazh")
  tab.click("Show me")
  wait(10s)
  press_keys(tab, "r")
  expect from_here(tab) == "A best 0, B untried"
}

test "leaving a dance or an encore empties its notebook, and choosing it again doesn't" {
  tab = open_tab(each("/?dance=1", "/?encore=6"))
  press_keys(tab, "az")
  expect from_here(tab).starts_with("A best ")
  for _ in 0..2 { choose_dance(tab, 2) }
  expect from_here(tab) == "A untried, B untried"
  press_keys(tab, "az")
  choose_dance(tab, 2)
  expect from_here(tab) == "A best 0, B untried"
  tab.back()
  expect from_here(tab) == "A untried, B untried"
}

test "Redo only previews a ring that's drawn as pulled, and then calls it" {
  tab = open_tab("/?dance=2")
  press_keys(tab, "az")
  tab.hover("Call B")
  press_keys(tab, "y")
  expect standing(tab, :yard) == ". Ned . . Ada . . Barnaby . ." and tab.is_visible("4 calls left")
  expect caption(tab) == "A steps clockwise."
  expect tab.texts(css(".announcement")) == ["A steps clockwise. Then 0 of 1 side by side."]
  press_keys(tab, "y")
  expect standing(tab, :yard) == ". . Ned . . Ada . Barnaby . ." and tab.is_visible("3 calls left")
  expect tab.is_disabled("Redo")
}

test "a click or a tap on Redo goes by the preview of the letter that has the focus" {
  set_time_limit(60s)
  tab = touch_screen.open("/?dance=2")
  press_keys(tab, "az")
  tab.focus("Call B")
  is_tap = each(false, true)
  for expected in ["", "A"] {
    if is_tap { tab.tap("Redo") } else { tab.click("Redo") }
    expect tune(tab) == expected
  }
}

test "a click on Redo goes by what's drawn as it's let go" {
  set_time_limit(60s)
  tab = open_tab("/?dance=2")
  press_keys(tab, "az")
  tab.focus("Call B")
  expect tag(tab, "A") == "pulled"
  tab.hover("Redo")
  tab.pointer_down()
  tab.focus("Program")
  tab.pointer_up()
  expect tune(tab) == "A"
}

test "Enter that's held on Redo makes one call" {
  tab = open_tab("/?dance=1")
  press_keys(tab, "bbbr")
  tab.focus("Redo")
  tab.key_down("enter")
  for _ in 0..2 { tab.key_repeat("enter") }
  expect tune(tab) == "B"
}

test "Show me writes nothing, but a call after some of its calls writes the whole line" {
  tab = open_tab("/?dance=3")
  tab.click("Show me")
  wait(10s)
  expect tune(tab) == "ABB"
  press_keys(tab, "r")
  expect from_here(tab) == "A untried, B untried"
    and tab.is_disabled("Redo")
    and tab.is_disabled("Best try")

  tab.click("Show me")
  wait(1500ms)
  press_keys(tab, "br")
  expect from_here(tab) == "A best 1, B untried"
  press_keys(tab, "yyb")
  expect tab.is_visible("Reunited!") and stars_shown(tab) == 1
}

test "Best try goes to the shortest of the best lines, and counts as dancing it again" {
  tab = open_tab("/?dance=24")
  press_keys(tab, "adcrdcarbcr")
  expect from_here(tab) == "A best 2, B best 1, C untried, D best 2"
  tab.press("t")
  expect tune(tab) == "DC" and tab.texts(css("h3 b")) == ["7 calls left", "2 of 6"]
  expect tab.is_disabled("Best try") and tab.count(css(".is-turning")) == 0
  press_keys(tab, "zz")
  for expected in ["D", "DC", "DCA"] {
    press_keys(tab, "y")
    expect tune(tab) == expected
  }
}

test "of two lines that are as good, Best try goes to the first, and a reload forgets both" {
  tab = open_tab("/?dance=8")
  press_keys(tab, "cbraa")
  expect tab.is_visible("1 of 3")
  tab.click("Best try")
  expect tune(tab) == "CB" and tab.texts(css("h3 b")) == ["5 calls left", "1 of 3"]
  expect tab.texts(css(".couples .together")) == ["Robin & Ivy together"]
  tab.reload()
  expect from_here(tab) == "A untried, B untried, C untried"
  expect tab.is_disabled("Redo") and tab.is_disabled("Best try")
}

test "Best try shows a win with the stars that it would earn now" {
  tab = open_tab("/?dance=1")
  press_keys(tab, "abbb")
  expect stars_shown(tab) == 2
  press_keys(tab, "r")
  expect from_here(tab) == "A won in 4, B untried"
  tab.click("Best try")
  expect tab.is_visible("Reunited!") and stars_shown(tab) == 2

  press_keys(tab, "rh")
  expect tab.is_visible("The fiddler whispers")
  tab.click("Best try")
  expect not tab.is_visible("The fiddler whispers") and stars_shown(tab) == 1
  tab.click("Program")
  expect tab.is_visible("2 of 72 stars")
  tab.click("Close")

  press_keys(tab, "raar")
  expect from_here(tab) == "A won in 2, B untried"
}

test "Best try ends a showing, a step or a press's preview" {
  tab = open_tab("/?dance=24")
  press_keys(tab, "dc")
  at_best = standing(tab, :hall)
  press_keys(tab, "r")
  match each("showing", "step", "preview") {
    "showing" => tab.click("Show me")
    "step" => tab.press("b")
    else => {
      tab.hover("Call C")
      tab.press("d")
      tab.hover(css("h1"))
    }
  }

  wait(200ms)
  tab.press("t")
  expect standing(tab, :hall) == at_best
  wait(10s)
  expect tune(tab) == "DC" and tab.is_visible("Press a letter to call its ring.")
}

test "the keys still work once a button that had the focus is disabled" {
  set_time_limit(60s)
  tab = open_tab("/?dance=8")

  // Asking about the layout moves the test to Chromium, where the focus behaves as it really does.
  _ = tab.bounding_box("Redo")
  press_keys(tab, "cbz")
  tab.press_in(each("Redo", "Best try"), "enter")
  expect tune(tab) == "CB"
  press_keys(tab, "z")
  expect tune(tab) == "C"
}
