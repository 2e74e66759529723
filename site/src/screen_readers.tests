// What a screen reader is told.
import test_tabs { BrowserTab, css, open_tab, wait }
import ./speaker { Silence, Speaker }
import ./test_helpers/player { dance_through }

with test_tabs, Speaker = Silence {}

test "a screen reader is told who's in each ring, and what each call would do" {
  tab = open_tab("/")
  dance_through(tab, "A")
  expect tab.attribute(css(".ring-B"), "aria-label")
    == "Ring B goes anticlockwise and pulls A. In clockwise order: Villager 6, Villager 7, Barnaby, Ned, Villager 1, Ada"
  expect tab.attribute("Call A", "aria-description") == "A steps clockwise."
}

test "a screen reader is told which way a ring's own call goes, while a call can be made" {
  tab = open_tab("/?dance=2")
  expect tab.name_of(css(".ring-B"))
    == "Ring B goes anticlockwise and pulls A. In clockwise order: Villager 6, Barnaby, Villager 8, Villager 9, Villager 2, Ned"
  tab.hover("Call B")
  expect tab.name_of(css(".ring-A")).starts_with("Ring A goes clockwise. In clockwise order:")
  dance_through(tab, "BB")
  expect tab.name_of(css(".ring-B")).starts_with("Ring B. In clockwise order:")
}

fn announced(tab: BrowserTab) -> Text { tab.texts(css(".announcement[role='status']")).join("") }

test "a screen reader is told both sentences when a press only previews, and at no other time" {
  tab = open_tab("/?dance=24")

  // It has to be on the page before its text changes, or it wouldn't be announced.
  expect tab.count(css(".announcement[role='status']")) == 1
  tab.hover("Call C")
  expect announced(tab) == ""
  tab.press("d")
  expect announced(tab)
    == "Barnaby! D steps anticlockwise, then pulls A anticlockwise. Then 0 of 6 side by side."
  tab.press("a")
  expect announced(tab) == "A steps clockwise. Then 0 of 6 side by side."
  tab.press("a")
  wait(2s)
  expect announced(tab) == ""
}
