import test_tabs { BrowserTab, open_tab, wait }
import ./encores { encore }
import ./program
import ./speaker { Silence, Speaker }
import ./test_helpers/onlooker { standing, tune }

with test_tabs, Speaker = Silence {}

test "keys call, undo, hint, start over and mute, and a ring that isn't there can't be called" {
  tab = open_tab("/?dance=1")
  for key in ["a", "c", "b", "z"] { tab.press(key) }
  wait(3s)
  expect standing(tab, :yard) == ". Ada . . . . . . Barnaby Ned" and tab.is_visible("3 calls left")
  tab.press("h")
  expect tab.is_visible("Call A. You’re 1 call from home.")
  tab.press("r")
  expect tab.is_visible("4 calls left") and not tab.is_visible("Call A. You’re 1 call from home.")
  tab.press("m")
  expect tab.attribute("Music", "aria-pressed") == "false"
}

test "a key that's held makes one call" {
  tab = open_tab("/?dance=1")
  tab.key_down("b")
  for _ in 0..2 { tab.key_repeat("b") }
  expect tab.is_visible("3 calls left")
}

test "holding Space on the winning call doesn't go on to press Encore" {
  tab = open_tab("/?dance=24")
  for key in ["d", "c", "b", "a", "d", "b"] { tab.press(key) }
  tab.focus("Call C")
  tab.key_down("space")
  wait(5s)
  tab.key_repeat("space")
  tab.key_up("space")
  expect tab.is_visible("Reunited!") and tab.address() == "/?dance=24"
}

// Holds it for long enough that the dancers arrive while it's still repeating.
fn hold(tab: BrowserTab, key: Str) {
  tab.key_down(key)
  for _ in 0..3 {
    wait(600ms)
    tab.key_repeat(key)
  }

  tab.key_up(key)
}

test "a held key does one thing, from a dance's first call to the way on from its win" {
  set_time_limit(120s)
  (path, listing) = each(("/?dance=2", program.numbered(2)), ("/?encore=2", encore(2)))
  key = each("space", "enter")
  tab = open_tab(path)
  tab.set_frame_rate(10)
  for made, ring in (listing?.dance.solution else panic("there's no such dance")) {
    tab.focus("Call {ring_name(ring)}")
    hold(tab, key)
    expect tab.address() == path and tune(tab).size == made + 1
  }

  // Space presses a button, but not a link.
  expect tab.is_visible("Reunited!")
  hold(tab, if tab.is_visible("Encore!") { key } else { "enter" })
  expect tab.address() != path and tune(tab) == ""
}
