import test_tabs { css, open_tab, wait }
import ./speaker { Silence, Speaker }
import ./test_helpers/onlooker { spot_of, standing }
import ./test_helpers/player { dance_through }

with test_tabs, Speaker = Silence {}

test "dancers go round the circle, and the pulled ring waits for the called one" {
  tab = open_tab("/")
  ada_at_start = spot_of(tab, "Ada")
  tab.click("Call B")
  wait(250ms)
  ned = spot_of(tab, "Ned") else panic("Ned isn't drawn")
  expect 130.0 < ned.x < 235.0 and ((ned.x - 121.2).hypot(ned.y) - 140.0).abs() < 0.2
  expect spot_of(tab, "Ada") == ada_at_start and tab.is_visible("Oops!")
  wait(500ms)
  expect spot_of(tab, "Ada") != ada_at_start and not tab.is_visible("Oops!")
}

test "calls and undos that come faster than the dancers are all carried out" {
  tab = open_tab("/")
  for label in ["Call B", "Call B", "Undo", "Undo", "Call A", "Call B"] { tab.click(label) }
  wait(3s)
  expect standing(tab, :yard) == ". Ada . . . . . Barnaby Ned ."
}

test "starting over in the middle of a step stops it" {
  tab = open_tab("/")
  tab.click("Call B")
  wait(200ms)
  tab.click("Start over")
  wait(100ms)
  expect standing(tab, :yard) == "Ada . . . . . . . Barnaby Ned"
}

test "for someone who asks for less motion, the dancers arrive at once" {
  tab = open_tab("/")
  tab.set_reduced_motion(true)
  tab.click("Call A")
  expect standing(tab, :yard) == ". Ada . . . . . . Barnaby Ned"
}

test "the outcome waits for the dancers, though the bar is spent at once" {
  tab = open_tab("/?dance=1")
  dance_through(tab, "A")
  tab.click("Call A")
  wait(200ms)
  expect tab.count(css(".tune .played")) == 2 and not tab.is_visible("Reunited!")
  wait(1s)
  expect tab.is_visible("Reunited!")
}
