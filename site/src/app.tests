import test_tabs { css, open_tab }
import ./onlooker { arrows, standing }

with test_tabs

test "the first dance is drawn with everyone in their starting place" {
  expect standing(open_tab("/"), :yard) == "Ada . . . . . . . Barnaby Ned"
}

test "a call turns its ring clockwise, or with Barnaby turns two rings back" {
  tab = open_tab("/")
  tab.click("Call A")
  expect standing(tab, :yard) == ". Ada . . . . . . Barnaby Ned"
  tab.click("Call B")
  expect standing(tab, :yard) == ". Ada . . . . . Barnaby Ned ."
}

test "the arrows show each call before it's made" {
  tab = open_tab("/")
  expect arrows(tab, "A") == "clockwise" and arrows(tab, "B") == "anticlockwise"
  expect tab.texts(css(".hub-B .pull")) == ["pulls A"] and tab.count(css(".pull")) == 1

  tab.hover("Call B")
  expect arrows(tab, "A") == "anticlockwise" and arrows(tab, "B") == "anticlockwise"
  expect tab.is_visible("Barnaby! B steps anticlockwise, then pulls A anticlockwise.")

  tab.hover("Call A")
  expect arrows(tab, "A") == "clockwise" and tab.is_visible("A steps clockwise.")
  tab.hover(css("h1"))
  expect tab.is_visible("Press a letter to call its ring.")
}

test "a ring's button works from the keyboard, and shows its call while it has the focus" {
  tab = open_tab("/")
  tab.focus("Call A")
  expect tab.is_visible("A steps clockwise.")
  tab.press(each("enter", "space"))
  expect standing(tab, :yard) == ". Ada . . . . . . Barnaby Ned"
}
