import test_tabs { css, open_tab, wait }
import ./speaker { Silence, Speaker }
import ./test_helpers/onlooker { previewed, standing, stars_shown, tune }
import ./test_helpers/player { choose_dance, dance_through, press_keys }

with test_tabs, Speaker = Silence {}

test "following the hints wins, for one star" {
  tab = open_tab("/?dance=5")
  for (ring, distance) in [("B", "3 calls"), ("A", "2 calls"), ("C", "1 call")] {
    tab.click("Hint")
    expect tab.is_visible("Call {ring}. You’re {distance} from home.")
    tab.hover(css("h1"))
    expect tab.is_visible("Hint: Call {ring}. You’re {distance} from home.")
    expect tab.texts(css(".is-advised .letter")) == [ring]
    dance_through(tab, ring)
    expect tab.count(css(".is-advised")) == 0
  }

  expect tab.is_visible("That took 3 calls, with a little help.")
  expect stars_shown(tab) == 1 and tab.is_disabled("Hint")
}

test "a hint at a dead end counts down the calls to undo, and then names the next" {
  tab = open_tab("/?dance=1")
  dance_through(tab, "BBBB")
  tab.click("Hint")
  for count in ["4 calls", "3 calls", "2 calls", "1 call"] {
    expect tab.is_visible("There’s no way home from here in time. Undo {count}.")
    expect tab.count(css(".is-advised")) == 0
    tab.click("Undo")
  }

  expect tab.is_visible("Call A. You’re 2 calls from home.")
}

test "starting over doesn't hide that there was help, but the next dance starts afresh" {
  tab = open_tab("/?dance=1")
  tab.click(each("Hint", "Show me"))
  dance_through(tab, "B")
  tab.click("Start over")
  dance_through(tab, "AA")
  expect stars_shown(tab) == 1
  tab.click("Next dance")
  dance_through(tab, "BB")
  expect stars_shown(tab) == 3
}

test "undoing doesn't hide that there was help" {
  tab = open_tab("/?dance=1")
  tab.click(each("Hint", "Show me"))
  dance_through(tab, "B")
  tab.click("Undo")
  dance_through(tab, "AA")
  expect tab.is_visible("That took 2 calls, with a little help.")
  tab.click("Program")
  expect tab.is_visible("1 of 72 stars")
}

test "choosing the dance that's already on doesn't hide that there was help" {
  tab = open_tab(each("/", "/?dance=1"))
  tab.click("Hint")
  choose_dance(tab, 1)
  dance_through(tab, "AA")
  expect stars_shown(tab) == 1
}

test "a hint to make a call goes when an undo moves the dancers" {
  tab = open_tab("/?dance=5")
  dance_through(tab, "B")
  tab.click("Hint")
  expect tab.is_visible("The fiddler whispers") and tab.texts(css(".is-advised .letter")) == ["A"]
  tab.click("Undo")
  expect not tab.is_visible("The fiddler whispers") and tab.count(css(".is-advised")) == 0
}

test "the recorded solution is played from the start, and watching it earns nothing" {
  tab = open_tab("/?dance=5")
  dance_through(tab, "C")
  tab.click("Show me")
  expect tab.is_visible("B, A, C. Start over to dance it yourself.")
  expect tab.is_visible("Barnaby! B steps anticlockwise, then pulls C anticlockwise.")
  wait(8s)
  expect tab.texts(css(".tune li")) == ["B", "A", "C", "", ""] and tab.is_visible("1 of 1")
  tab.press_in("Call A", "enter")
  tab.click("Program")
  expect tab.is_visible("0 of 72 stars")
}

test "watching after a win leads nowhere, and leaves that win one star but its three saved" {
  tab = open_tab("/?dance=1")
  dance_through(tab, "AA")
  tab.click("Show me")
  wait(8s)
  expect tab.is_visible("A, A. Start over to dance it yourself.")
  expect not tab.is_visible("Next dance")
    and tab.is_disabled("Hint")
    and tab.is_disabled("Best try")
  press_keys(tab, "rt")
  expect tab.is_visible("Reunited!") and stars_shown(tab) == 1
  tab.click("Program")
  expect tab.is_visible("3 of 72 stars")
}

test "each call of a showing is previewed before it's made, wherever the pointer rests" {
  tab = open_tab("/?dance=24")
  tab.set_frame_rate(30)
  tab.click("Show me")
  tab.hover("Call A")
  wait(600ms)
  var made = ""
  for ring in ["D", "C", "B", "A", "D", "B", "C"] {
    expect tune(tab) == made
    expect previewed(tab) == ring
    made.add(ring)
    wait(2200ms)
  }

  expect tune(tab) == made
}

test "whatever the player does stops the showing" {
  tab = open_tab("/?dance=5")
  tab.click("Show me")
  wait(1500ms)
  (label, left) = each(("Call B", 3), ("Undo", 5), ("Start over", 5), ("Hint", 4))
  tab.click(label)
  wait(8s)
  expect tab.is_visible("{left} calls left") and not tab.is_visible("The recorded solution")
}

test "a showing doesn't carry on into another dance" {
  tab = open_tab("/?dance=24")
  tab.click("Show me")
  choose_dance(tab, 1)
  wait(8s)
  expect standing(tab, :yard) == "Ada . . . . . . . Barnaby Ned"
}

// This is the longest search that the page ever makes, so it's the test to profile.
test "a hint on the largest floor looks back through a whole tune of wrong calls" {
  set_time_limit(120s)
  tab = open_tab("/?dance=24")
  dance_through(tab, "BBBBBBBBB")
  expect tab.is_visible("The tune is over")
  tab.click("Hint")
  expect tab.is_visible("There’s no way home from here in time. Undo 9 calls.")
}
