// The notebook as the player meets it.
import test_tabs { BrowserTab, css, open_tab, wait }
import ./onlooker { Silence }
import ./speaker { Speaker }

with test_tabs, Speaker = Silence {}

// Presses keys such as "abz", and waits for the dancers after each.
fn press_keys(tab: BrowserTab, keys: Str) {
  for key in keys.chars {
    tab.press("{key}")
    wait(1300ms)
  }
}

fn row(tab: BrowserTab) -> Text { tab.texts(css(".from-here li")).join(", ") }

test "a call is a dead end once every way on from it has been danced" {
  tab = open_tab("/?dance=1")
  expect tab.is_visible("From here") and row(tab) == "A untried, B untried"
  press_keys(tab, "bbbb")
  expect not tab.is_visible("From here") and row(tab) == ""
  for (keys, expected) in [
    ("z", "A untried, B dead end"),
    ("az", "A dead end, B dead end"),
    ("z", "A untried, B dead end"),
    ("z", "A untried, B best 0"),
  ] {
    press_keys(tab, keys)
    expect row(tab) == expected
  }
}

test "previews write nothing, and Hint and Show me keep what's written" {
  tab = open_tab("/?dance=2")
  tab.hover("Call B")
  press_keys(tab, "a")
  expect row(tab) == "A untried, B untried"
  press_keys(tab, "aazh")
  tab.click("Show me")
  wait(10s)
  press_keys(tab, "r")
  expect row(tab) == "A best 0, B untried"
}

test "leaving a dance or an encore empties its notebook, and choosing it again doesn't" {
  tab = open_tab(each("/?dance=1", "/?encore=6"))
  press_keys(tab, "az")
  expect row(tab).starts_with("A best ")
  for _ in 0..2 {
    tab.click("Program")
    tab.click(css("a[href='?dance=2']"))
  }

  expect row(tab) == "A untried, B untried"
  press_keys(tab, "az")
  tab.click("Program")
  tab.click(css("a[href='?dance=2']"))
  expect row(tab) == "A best 0, B untried"
  tab.back()
  expect row(tab) == "A untried, B untried"
}
