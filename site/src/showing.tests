import test_tabs { css, open_tab, wait }
import ./speaker { Silence, Speaker }
import ./test_helpers/onlooker { previewed, standing, stars_shown, tune }
import ./test_helpers/player { choose_dance, dance_through, press_keys }

with test_tabs, Speaker = Silence {}

test "the recorded solution is played from the start, and watching it earns nothing" {
  tab = open_tab("/?dance=5")
  dance_through(tab, "C")
  tab.click("Show me")
  expect tab.is_visible("B, A, C. Start over to dance it yourself.")
  expect tab.is_visible("Barnaby! B steps anticlockwise, then pulls C anticlockwise.")
  wait(8s)
  expect tab.texts(css(".tune li")) == ["B", "A", "C", "", ""] and tab.is_visible("1 of 1")
  tab.press_in("Call A", "enter")
  tab.click("Program")
  expect tab.is_visible("0 of 72 stars")
}

test "watching after a win leads nowhere, and leaves that win one star but its three saved" {
  tab = open_tab("/?dance=1")
  dance_through(tab, "AA")
  tab.click("Show me")
  wait(8s)
  expect tab.is_visible("A, A. Start over to dance it yourself.")
  expect not tab.is_visible("Next dance")
    and tab.is_disabled("Hint")
    and tab.is_disabled("Best try")
  press_keys(tab, "rt")
  expect tab.is_visible("Reunited!") and stars_shown(tab) == 1
  tab.click("Program")
  expect tab.is_visible("3 of 72 stars")
}

test "each call of a showing is previewed before it's made, wherever the pointer rests" {
  tab = open_tab("/?dance=24")
  tab.set_frame_rate(30)
  tab.click("Show me")
  tab.hover("Call A")
  wait(600ms)
  var made = ""
  for ring in ["D", "C", "B", "A", "D", "B", "C"] {
    expect tune(tab) == made
    expect previewed(tab) == ring
    made.add(ring)
    wait(2200ms)
  }

  expect tune(tab) == made
}

test "whatever the player does stops the showing" {
  tab = open_tab("/?dance=5")
  tab.click("Show me")
  wait(1500ms)
  (label, left) = each(("Call B", 3), ("Undo", 5), ("Start over", 5), ("Hint", 4))
  tab.click(label)
  wait(8s)
  expect tab.is_visible("{left} calls left") and not tab.is_visible("The recorded solution")
}

test "a showing doesn't carry on into another dance" {
  tab = open_tab("/?dance=24")
  tab.click("Show me")
  choose_dance(tab, 1)
  wait(8s)
  expect standing(tab, :yard) == "Ada . . . . . . . Barnaby Ned"
}
