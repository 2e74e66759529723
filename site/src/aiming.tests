import test_tabs { css, open_tab, wait }
import ./speaker { Silence, Speaker }
import ./test_helpers/onlooker { previewed, tag }
import ./test_helpers/player { choose_dance, dance_through }

with test_tabs, Speaker = Silence {}

test "the next call isn't previewed until the dancers have finished the last" {
  tab = open_tab("/")
  tab.click("Call A")
  wait(200ms)
  expect tab.count(css(".ring.part-called")) == 0 and not tab.is_visible("A steps clockwise.")
  wait(1s)
  expect tab.count(css(".ring.part-called")) == 1 and tab.is_visible("A steps clockwise.")
}

test "the letter with the focus is previewed again once the pointer has passed by" {
  tab = open_tab("/?dance=5")
  tab.focus("Call B")
  tab.hover(each("Call A", "Call B"))
  tab.hover(css("h1"))
  expect tab.is_visible("Barnaby! B steps anticlockwise, then pulls C anticlockwise.")
}

test "going Back while pointing at a ring that the other floor lacks still draws that floor" {
  tab = open_tab("/?dance=1")
  choose_dance(tab, 24)
  tab.hover("Call D")
  tab.back()
  expect tab.count(css(".hub.part-resting")) == 2
  expect tab.is_visible("Press a letter to call its ring.")
}

test "the letter that's still pointed at is previewed in the next dance" {
  tab = open_tab("/?dance=1")
  dance_through(tab, "AA")
  tab.press("enter")
  expect tab.is_visible("Enter Barnaby") and tab.is_visible("A steps clockwise.")
}

// The kitchen has all four rings, and the barn has no D.
table Letter | text: Str {
  a          | "A"
  b          | "B"
  d          | "D"
}

type Step = point(Letter?) | focus(Letter?) | change_dance | visit_barn | call_and_undo
type Steps = List<Step> where it.size <= 10

// The letter that the pointer or the focus is on, and the step at which it got there.
data Hold { letter: Letter? = none, since: Int = 0 }

fn Hold.move_to(edit self, letter: Letter?, now: Int) {
  if letter != @letter { self = Hold { letter, since: now } }
}

test "the preview is of the letter that was last pointed at or focused, of those that still are" (
  steps: Steps,
) {
  set_time_limit(120s)
  tab = open_tab("/?dance=5")
  tab.set_frame_rate(4)
  for number in [9, 10] { choose_dance(tab, number) }

  // The history now has the barn, and then two dances in the kitchen.
  var pointer = Hold {}, focus = Hold {}, steps_from_barn = 2
  for now, step in steps {
    match step {
      :point(letter) => {
        tab.hover(if letter is some(chosen) { "Call {chosen.text}" } else { css("h1") })
        pointer.move_to(letter, now)
      }
      :focus(letter) => {
        tab.focus(if letter is some(chosen) { "Call {chosen.text}" } else { "Program" })
        focus.move_to(letter, now)
      }
      :change_dance => {
        if steps_from_barn == 2 { tab.back() } else { tab.forward() }
        steps_from_barn = 3 - steps_from_barn
      }
      :visit_barn => {
        // Its letters are elsewhere on the screen, so the pointer is moved clear of them all.
        for _ in 0..steps_from_barn { tab.back() }
        tab.hover(css("h1"))
        for _ in 0..steps_from_barn { tab.forward() }
        pointer = Hold {}
        if focus.letter == :d { focus = Hold {} }
      }
      :call_and_undo => {
        if tag(tab, "A") == "pulled" { tab.press("a") }
        for key in ["a", "z"] { tab.press(key) }
        wait(3s)
      }
    }

    latest = [pointer, focus].filter(hold => hold.letter is not none).max_by(hold => hold.since)
    expect previewed(tab) == (latest?.letter?.text else "")
  }
}
