// Helpers that do what a player does.
import test_tabs { BrowserTab, css, wait }

// Makes calls such as "ABB", and waits for the dancers after each.
pub fn dance_through(tab: BrowserTab, calls: Str) {
  for ring in calls.chars {
    tab.click("Call {ring}")
    wait(1300ms)
  }
}

// Presses keys such as "abz", and waits for the dancers after each.
pub fn press_keys(tab: BrowserTab, keys: Str) {
  for key in keys.chars {
    tab.press("{key}")
    wait(1300ms)
  }
}

pub fn choose_dance(tab: BrowserTab, number: Int) {
  tab.click("Program")
  tab.click(css("a[href='?dance={number}']"))
}

// Turns "Brisk tunes" on or off.
pub fn turn_switch(tab: BrowserTab) {
  for label in ["Program", "Brisk tunes", "Close"] { tab.click(label) }
}
