// What's in view as a dance begins.
import test_tabs { wait }
import ./onlooker { Silence, press_keys }
import ./screens { Screen, scroll_card }
import ./speaker { Speaker }

with test_tabs, Speaker = Silence {}

test "after a win in a short window, the next dance has its title and its calls left in view" {
  set_time_limit(60s)
  (screen, number, keys, title, left) = each(
    (Screen { width: 844, height: 390 }, 1, "aa", "Enter Barnaby", "4 calls left"),
    (Screen { width: 1366, height: 650 }, 23, "bddad", "Two Left Feet", "9 calls left"),
  )
  tab = screen.open("/?dance={number}")
  tab.set_frame_rate(4)
  press_keys(tab, keys)
  wait(2s)
  tab.click("Next dance")
  expect screen.shows(tab, title) and screen.shows(tab, left)
}

test "the switch and Back bring the top of a scrolled card into view" {
  set_time_limit(60s)
  screen = Screen { width: 844, height: 390 }
  tab = screen.open("/?dance=2")
  scroll_card(tab, 2000.0)
  expect not screen.shows(tab, "4 calls left")
  for label in ["Program", "Brisk tunes", "Close"] { tab.click(label) }
  expect ["Enter Barnaby", "The brisk tune", "3 calls left"].all(words => screen.shows(tab, words))

  scroll_card(tab, 2000.0)
  expect not screen.shows(tab, "3 calls left")
  tab.back()
  expect screen.shows(tab, "Enter Barnaby") and screen.shows(tab, "4 calls left")
}
