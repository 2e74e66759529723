// What a press of a ring does, which depends on how that ring is drawn.
import test_tabs { BrowserTab, css, open_blank_tab, open_tab, wait }
import ./onlooker { Silence, arrows, standing }
import ./speaker { Speaker }

with test_tabs, Speaker = Silence {}

fn open_touch_screen(path: Str) -> BrowserTab {
  tab = open_blank_tab()
  tab.add_touch_screen()
  tab.visit(path)
  tab
}

fn caption(tab: BrowserTab) -> Text { tab.texts(css(".caption")).join("") }

test "the first press of a pulled ring previews its own call, and the next makes it" {
  tab = open_tab("/?dance=2")
  tab.hover("Call B")
  tab.press("a")
  wait(2s)
  expect standing(tab, :yard) == ". Ned . . Ada . . Barnaby . ." and tab.is_visible("4 calls left")
  expect arrows(tab, "A") == "clockwise" and caption(tab) == "A steps clockwise."

  tab.press("a")
  wait(2s)
  expect standing(tab, :yard) == ". . Ned . . Ada . Barnaby . ." and tab.is_visible("3 calls left")
  expect caption(tab) == "Barnaby! B steps anticlockwise, then pulls A anticlockwise."
}

test "a pulled ring that has Barnaby is previewed too, until the pointer comes to a letter" {
  tab = open_tab("/?dance=24")
  at_start = standing(tab, :hall)
  tab.hover("Call C")
  tab.press("d")
  wait(2s)
  expect standing(tab, :hall) == at_start and tab.is_visible("9 calls left")
  expect caption(tab) == "Barnaby! D steps anticlockwise, then pulls A anticlockwise."
  tab.hover("Call B")
  expect caption(tab) == "B steps clockwise."
}

test "a ring that the preview leaves out is called at once" {
  tab = open_tab("/?dance=24")
  tab.hover("Call C")
  expect standing(tab, :hall).starts_with(". . Ned Finn . . Pearl . ")
  tab.press("a")
  wait(2s)
  expect standing(tab, :hall).starts_with(". . . Ned Finn . . Pearl ")
  expect tab.is_visible("8 calls left")
}

test "a tap on a pulled ring stops a showing, which still counts as help" {
  set_time_limit(60s)
  tab = open_touch_screen("/?dance=2")
  tab.tap("Show me")
  wait(500ms)
  tab.tap("Call A")
  wait(5s)
  expect standing(tab, :yard) == ". Ned . . Ada . . Barnaby . ." and tab.is_visible("4 calls left")
  expect caption(tab) == "A steps clockwise." and not tab.is_visible("The recorded solution")

  for _ in 0..2 { tab.tap("Call B") }
  wait(3s)
  expect tab.is_visible("Reunited!") and tab.count(css(".message .earned")) == 1
}
