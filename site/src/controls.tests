import test_tabs { open_tab, wait }
import ./speaker { Silence, Speaker }
import ./test_helpers/onlooker { standing }

with test_tabs, Speaker = Silence {}

test "undoing and starting over put the dancers back" {
  tab = open_tab("/")
  expect tab.is_disabled("Undo") and tab.is_disabled("Start over")
  for label in ["Call A", "Call B", "Undo"] { tab.click(label) }
  wait(3s)
  expect standing(tab, :yard) == ". Ada . . . . . . Barnaby Ned"
  tab.click("Start over")
  expect standing(tab, :yard) == "Ada . . . . . . . Barnaby Ned" and tab.is_visible("4 calls left")
}

test "a disabled button's key leaves a hint and a press's preview as they were" {
  tab = open_tab("/?dance=2")
  tab.hover("Call B")
  for key in ["a", "h"] { tab.press(key) }
  before = tab.screen()
  expect tab.is_visible("A steps clockwise.") and tab.is_visible("The fiddler whispers")

  (button, key) = each(("Undo", "z"), ("Redo", "y"), ("Start over", "r"), ("Best try", "t"))
  expect tab.is_disabled(button)
  tab.press(key)
  expect tab.screen() == before
}

test "the key for Start over stops a showing that hasn't made its first call" {
  tab = open_tab("/?dance=2")
  tab.click("Show me")
  tab.press("r")
  wait(5s)
  expect tab.is_visible("4 calls left") and not tab.is_visible("The recorded solution")
}
