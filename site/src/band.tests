import test_tabs { open_tab, role }
import ./speaker { Silence, Speaker }
import ./test_helpers/player { dance_through }
import ./tune { compose }

fn fiddled() -> List<F64> {
  Speaker.play.calls
    .map(call => call.args.tone)
    .filter(tone => tone.instrument == :fiddle)
    .map(tone => tone.hertz)
}

test "each call plays its own bar, and a stumble plays it backwards"
    with test_tabs, Speaker = Silence {} {
  tab = open_tab("/?dance=1")
  expect fiddled().is_empty()
  dance_through(tab, "AB")
  bars = compose(1, 4)
  expect fiddled()[..6] == (bars[0].notes + bars[1].notes.reversed()).map(note => frequency(note))
}

test "the music can be turned off, and stays off" with test_tabs, Speaker = Silence {} {
  tab = open_tab("/?dance=1")
  tab.click("Music")
  tab.reload()
  dance_through(tab, "AA")
  expect Speaker.play.calls.is_empty() and tab.attribute("Music", "aria-pressed") == "false"
}

test "the browser's own audio plays a stumble and a win without an error" with test_tabs {
  tab = open_tab("/?dance=2")
  dance_through(tab, "BB")
  expect tab.is_visible("Next dance") and tab.count(role(:alert)) == 0
}
