import test_tabs { css, open_tab }
import ./speaker { Silence, Speaker }

with test_tabs, Speaker = Silence {}

test "the help lists this floor's keys, which do nothing until it's closed" {
  tab = open_tab("/?dance=5")
  tab.click("How to play")
  expect tab.texts(css("dialog dt"))[..4] == ["Call ring A", "Call ring B", "Call ring C", "Undo"]
  tab.press("a")
  tab.press("escape")
  expect tab.is_visible("5 calls left")
  tab.press("a")
  expect tab.is_visible("4 calls left")
}

test "the help explains markers, a pulled ring's first press and the notebook, and has their keys" {
  tab = open_tab("/?dance=1")
  tab.click("How to play")
  for words in ["marker", "first press", "From here", "Untried", "Won in 4", "Dead end", "Best 2"] {
    expect tab.has_text(css("dialog"), words)
  }

  expect tab.texts(css("dialog dt"))[2..6] == ["Undo", "Redo", "Start over", "Best try"]
  expect tab.texts(css("dialog dd"))[2..6] == ["Z", "Y", "R", "T"]
}

test "the help explains the switch" {
  tab = open_tab("/")
  tab.click("How to play")
  expect tab.has_text(css("dialog"), "“Brisk tunes” in the Program")
}
