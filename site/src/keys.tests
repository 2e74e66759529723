import test_tabs { BrowserTab, css, open_tab, wait }
import ./encores { encore }
import ./program
import ./speaker { Silence, Speaker }
import ./test_helpers/onlooker { standing, tune }

with test_tabs, Speaker = Silence {}

test "keys call, undo, hint, start over and mute, and a ring that isn't there can't be called" {
  tab = open_tab("/?dance=1")
  for key in ["a", "c", "b", "z"] { tab.press(key) }
  wait(3s)
  expect standing(tab, :yard) == ". Ada . . . . . . Barnaby Ned" and tab.is_visible("3 calls left")
  tab.press("h")
  expect tab.is_visible("Call A. You’re 1 call from home.")
  tab.press("r")
  expect tab.is_visible("4 calls left") and not tab.is_visible("Call A. You’re 1 call from home.")
  tab.press("m")
  expect tab.attribute("Music", "aria-pressed") == "false"
}

test "a disabled button's key leaves a hint and a press's preview as they were" {
  tab = open_tab("/?dance=2")
  tab.hover("Call B")
  for key in ["a", "h"] { tab.press(key) }
  before = tab.screen()
  expect tab.is_visible("A steps clockwise.") and tab.is_visible("The fiddler whispers")

  (button, key) = each(("Undo", "z"), ("Redo", "y"), ("Start over", "r"), ("Best try", "t"))
  expect tab.is_disabled(button)
  tab.press(key)
  expect tab.screen() == before
}

test "the key for Start over stops a showing that hasn't made its first call" {
  tab = open_tab("/?dance=2")
  tab.click("Show me")
  tab.press("r")
  wait(5s)
  expect tab.is_visible("4 calls left") and not tab.is_visible("The recorded solution")
}

test "a key that's held makes one call" {
  tab = open_tab("/?dance=1")
  tab.key_down("b")
  for _ in 0..2 { tab.key_repeat("b") }
  expect tab.is_visible("3 calls left")
}

test "the help lists this floor's keys, which do nothing until it's closed" {
  tab = open_tab("/?dance=5")
  tab.click("How to play")
  expect tab.texts(css("dialog dt"))[..4] == ["Call ring A", "Call ring B", "Call ring C", "Undo"]
  tab.press("a")
  tab.press("escape")
  expect tab.is_visible("5 calls left")
  tab.press("a")
  expect tab.is_visible("4 calls left")
}

test "the help explains markers, a pulled ring's first press and the notebook, and has their keys" {
  tab = open_tab("/?dance=1")
  tab.click("How to play")
  for words in ["marker", "first press", "From here", "Untried", "Won in 4", "Dead end", "Best 2"] {
    expect tab.has_text(css("dialog"), words)
  }

  expect tab.texts(css("dialog dt"))[2..6] == ["Undo", "Redo", "Start over", "Best try"]
  expect tab.texts(css("dialog dd"))[2..6] == ["Z", "Y", "R", "T"]
}

test "holding Space on the winning call doesn't go on to press Encore" {
  tab = open_tab("/?dance=24")
  for key in ["d", "c", "b", "a", "d", "b"] { tab.press(key) }
  tab.focus("Call C")
  tab.key_down("space")
  wait(5s)
  tab.key_repeat("space")
  tab.key_up("space")
  expect tab.is_visible("Reunited!") and tab.address() == "/?dance=24"
}

// Holds it for long enough that the dancers arrive while it's still repeating.
fn hold(tab: BrowserTab, key: Str) {
  tab.key_down(key)
  for _ in 0..3 {
    wait(600ms)
    tab.key_repeat(key)
  }

  tab.key_up(key)
}

test "a held key does one thing, from a dance's first call to the way on from its win" {
  set_time_limit(120s)
  (path, listing) = each(("/?dance=2", program.numbered(2)), ("/?encore=2", encore(2)))
  key = each("space", "enter")
  tab = open_tab(path)
  tab.set_frame_rate(10)
  for made, ring in (listing?.dance.solution else panic("there's no such dance")) {
    tab.focus("Call {ring_name(ring)}")
    hold(tab, key)
    expect tab.address() == path and tune(tab).size == made + 1
  }

  // Space presses a button, but not a link.
  expect tab.is_visible("Reunited!")
  hold(tab, if tab.is_visible("Encore!") { key } else { "enter" })
  expect tab.address() != path and tune(tab) == ""
}
