import test_tabs { BrowserTab, css, open_tab, wait }
import ./encores { encore }
import ./speaker { Silence, Speaker }
import ./test_helpers/onlooker { standing, stars_shown }
import ./test_helpers/player { choose_dance, dance_through }
import ./venues { ring_name }

with test_tabs, Speaker = Silence {}

fn stars_listed(tab: BrowserTab, number: Int) -> Int {
  tab.count(css("dialog a[href='?dance={number}'] .earned"))
}

test "a win in the fewest calls earns three stars, which last, and leads to the next dance" {
  tab = open_tab("/")
  dance_through(tab, "AA")
  expect tab.is_visible("That took 2 calls, and it can’t be done in fewer.")
  expect stars_shown(tab) == 3 and tab.is_focused("Next dance")
  tab.click("Next dance")
  expect tab.is_visible("No. 2 · The Inn Yard") and tab.is_visible("4 calls left")
  expect standing(tab, :yard) == ". Ned . . Ada . . Barnaby . ."

  tab.visit("/")
  expect tab.is_visible("Enter Barnaby")
  tab.click("Program")
  expect tab.is_visible("3 of 72 stars") and stars_listed(tab, 1) == 3 and stars_listed(tab, 2) == 0
}

test "a longer win earns two stars, and doesn't replace a better one" {
  tab = open_tab("/?dance=9")
  dance_through(tab, "BCD")
  expect tab.is_visible("That took 3 calls. It can be done in 2.")
  expect stars_shown(tab) == 2
  for calls in ["AB", "BCD"] {
    tab.click("Start over")
    dance_through(tab, calls)
  }

  tab.click("Program")
  expect stars_listed(tab, 9) == 3 and tab.is_visible("3 of 72 stars")
}

test "two tabs both keep their stars" {
  (one, other) = (open_tab("/?dance=1"), open_tab("/?dance=2"))
  for _ in 0..2 {
    one.click("Call A")
    other.click("Call B")
  }

  wait(2s)
  one.click("Program")
  expect one.is_visible("6 of 72 stars")
}

test "choosing a smaller floor in the middle of a step starts it cleanly, and Back returns" {
  tab = open_tab("/?dance=24")
  tab.click("Call D")
  choose_dance(tab, 1)
  expect tab.count(css("dialog")) == 0 and tab.count(css(".hub")) == 2
  expect standing(tab, :yard) == "Ada . . . . . . . Barnaby Ned"
  tab.back()
  expect tab.is_visible("No. 24 · The Harvest Hall") and tab.is_visible("9 calls left")
}

test "an address that names no dance opens the first" {
  tab = open_tab(
    each("/?dance=0", "/?dance=25", "/?dance=jig", "/?encore=1000", "/?dance=-9223372036854775808")
  )
  expect tab.is_visible("First Steps") and tab.address() == "/?dance=1"
}

test "saved stars that can't be read don't stop the dancing" {
  tab = open_tab("/")
  tab.store(:local, "two-left-feet.progress", `{"best":{"first_steps":9}}`)
  tab.reload()
  dance_through(tab, "AA")
  tab.click("Program")
  expect tab.is_visible("3 of 72 stars")
}

test "an encore is the same for whoever opens its address" {
  tab = open_tab("/")
  tab.click("Program")
  tab.click("Play an encore")
  number = tab.address().strip_prefix("/?encore=")?.to_int() else panic("it isn't an encore")
  venue = encore(number)?.venue else panic("it wasn't made")
  expect tab.is_visible("Encore {number} · {venue.title}")
  expect standing(open_tab(tab.address(), browser: "friend"), venue) == standing(tab, venue)
}

test "winning an encore or the last dance leads to an encore, and only the last dance's stars count" {
  (path, listing, total) =
    each(("/?encore=7", encore(7), 0), ("/?dance=24", program.numbered(24), 3))
  tab = open_tab(path)
  dance_through(tab, (listing?.dance.solution else []).map(ring => ring_name(ring)).join(""))
  expect stars_shown(tab) == 3
  tab.click("Encore!")
  expect tab.address().starts_with("/?encore=") and tab.address() != path
  tab.click("Program")
  expect tab.is_visible("{total} of 72 stars")
}

test "going Back while pointing at a ring that the other floor lacks still draws that floor" {
  tab = open_tab("/?dance=1")
  choose_dance(tab, 24)
  tab.hover("Call D")
  tab.back()
  expect tab.count(css(".hub.part-resting")) == 2
  expect tab.is_visible("Press a letter to call its ring.")
}
