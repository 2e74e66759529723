// What's in view as a dance begins.
import test_tabs { BoundingBox, BrowserTab, css, wait }
import ./speaker { Silence, Speaker }
import ./test_helpers/player { press_keys, turn_switch }
import ./test_helpers/screens { Screen, scroll_card }

with test_tabs, Speaker = Silence {}

test "after a win in a short window, the next dance has its title and its calls left in view" {
  set_time_limit(60s)
  (screen, number, keys, title, left) = each(
    (Screen { width: 844, height: 390 }, 1, "aa", "Enter Barnaby", "4 calls left"),
    (Screen { width: 1366, height: 650 }, 23, "bddad", "Two Left Feet", "9 calls left"),
  )
  tab = screen.open("/?dance={number}")
  tab.set_frame_rate(4)
  press_keys(tab, keys)
  wait(2s)
  tab.click("Next dance")
  expect screen.shows(tab, title) and screen.shows(tab, left)
}

test "the switch and Back bring the top of a scrolled card into view" {
  set_time_limit(60s)
  screen = Screen { width: 844, height: 390 }
  tab = screen.open("/?dance=2")
  scroll_card(tab, 2000.0)
  expect not screen.shows(tab, "4 calls left")
  turn_switch(tab)
  expect ["Enter Barnaby", "The brisk tune", "3 calls left"].all(words => screen.shows(tab, words))

  scroll_card(tab, 2000.0)
  expect not screen.shows(tab, "3 calls left")
  tab.back()
  expect screen.shows(tab, "Enter Barnaby") and screen.shows(tab, "4 calls left")
}

fn layout(tab: BrowserTab) -> List<BoundingBox> {
  tab.bounding_boxes(css(".masthead, .stage, .dance-card > *"))
}

// This scrolls nothing first, as a click would if the button were out of view.
fn open_program(tab: BrowserTab) { tab.fire_event("Program", "click") }

fn scroll_to_end(tab: BrowserTab) {
  scroll_card(tab, 2000.0)
  tab.scroll_by(css(".stage"), 0.0, 2000.0)
}

type Way = next_dance | encore | chosen | encore_chosen | switch | back | forward | reload

test "however a dance is come to, it's laid out as it is when its address is opened" {
  set_time_limit(120s)

  // In the first the card scrolls, in the second the page does, and in the third both do.
  (width, height) = each((844, 390), (390, 600), (568, 256))
  screen = Screen { width, height }
  way = each(Way.all)
  tab = screen.open(if way == :encore { "/?dance=24" } else { "/?dance=2" })
  tab.set_reduced_motion(true)
  scroll_to_end(tab)
  match way {
    :next_dance | :encore => {
      for key in (if way == :encore { "dcbadbc" } else { "bb" }).chars { tab.press("{key}") }
      tab.press("enter")
    }
    :chosen | :encore_chosen => {
      open_program(tab)
      tab.click(if way == :chosen { css("a[href='?dance=20']") } else { "Play an encore" })
    }
    :switch | :back | :forward => {
      open_program(tab)
      for label in ["Brisk tunes", "Close"] { tab.click(label) }

      // Each dance in the history is left scrolled, since that's how Back and Forward return to
      // one.
      if way != :switch {
        scroll_to_end(tab)
        tab.back()
      }

      if way == :forward {
        scroll_to_end(tab)
        tab.forward()
      }
    }
    :reload => tab.reload()
  }

  expect layout(tab) == layout(screen.open(tab.address()))
}
