import test_tabs { css, open_tab, wait }
import ./speaker { Silence, Speaker }
import ./test_helpers/onlooker { arrows, standing, stars_shown }
import ./test_helpers/player { dance_through }

with test_tabs, Speaker = Silence {}

test "the card counts the calls and the couples, up to a win" {
  tab = open_tab("/")
  expect tab.texts(css("h3 b")) == ["4 calls left", "0 of 1"]
  expect tab.is_visible("for 2 calls, without help")
  expect tab.texts(css(".couples li")) == ["Ned & Ada apart"] and tab.count(css(".ribbon")) == 0
  dance_through(tab, "AA")
  expect tab.texts(css("h3 b")) == ["2 calls left", "1 of 1"]
  expect tab.texts(css(".tune li")) == ["A", "A", "", ""]
  expect tab.texts(css(".couples li")) == ["Ned & Ada together"]
  expect tab.is_visible("Reunited!") and arrows(tab, "A") == ""

  // Ada is in the lower of the shared places, and Ned is at the bottom of B.
  expect tab.attribute(css(".band"), "d") == "M0.0 70.0 L121.2 140.0"
}

test "when the tune is over no call is taken, until one is undone" {
  tab = open_tab("/")
  dance_through(tab, "BBBB")
  expect tab.is_visible("The tune is over") and tab.is_visible("0 calls left")
  expect tab.is_visible("No calls are left. Undo, or start over.")
  at_end = standing(tab, :yard)
  tab.press_in("Call A", "enter")
  wait(1s)
  expect standing(tab, :yard) == at_end

  tab.click("Undo")
  expect not tab.is_visible("The tune is over") and tab.is_visible("1 call left")
  expect tab.texts(css(".tune li")) == ["B", "B", "B", ""]
}

test "only the couples who are side by side are counted, and only once they've arrived" {
  tab = open_tab("/?dance=3")
  expect standing(tab, :yard) == "Rose Ned Tom Ada . . Barnaby . . ."
  tab.click("Call B")
  wait(200ms)
  expect tab.is_visible("0 of 2")
  wait(1s)
  expect standing(tab, :yard) == "Barnaby Ned Ada . . Rose . . . Tom" and tab.is_visible("1 of 2")
  expect tab.texts(css(".couples li")) == ["Ned & Ada together", "Tom & Rose apart"]
  expect tab.count(css(".ribbon.couple-star")) == 1 and tab.count(css(".ribbon")) == 1
  expect tab.count(css(".floor .happy")) == 2 and not tab.is_visible("Reunited!")
}

test "when the tune is over, nothing on the page gives the solution, and three stars can be won" {
  tab = open_tab("/?dance=1")
  dance_through(tab, "BBBB")
  expect tab.screen() == """
    at /?dance=1
    Two Left Feet [Program] [How to play] [Music, on]
    (The dance floor) (Ring A. In clockwise order: Barnaby, Villager 5, Villager 4, Ada, Villager 6, Villager 7) (Ring B. In clockwise order: Villager 1, Ned, Villager 2, Villager 3, Villager 4, Villager 5) [Call A] [Call B]
    No calls are left. Undo, or start over.
    No. 1 · The Inn Yard
    First Steps
    The tune0 calls left
    B
    B
    B
    B
    (3 of 3 stars) for 2 calls, without help
    Side by side0 of 1
    Ned & Adaapart
    [Undo] [Redo, disabled] [Start over] [Best try, disabled] [Hint] [Show me]
    The tune is over
    Somebody is still on their own. Undo a call or two, or start over.
    """

  tab.click("Start over")
  dance_through(tab, "AA")
  expect stars_shown(tab) == 3
}
