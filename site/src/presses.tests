// What a press of a ring does, which depends on how that ring is drawn.
import test_tabs { BrowserTab, becomes_true, css, open_tab, wait }
import ./speaker { Silence, Speaker }
import ./test_helpers/onlooker {
  arrows, caption, previewed, standing, stars_shown, swirl, tag, tune,
}
import ./test_helpers/player { choose_dance, turn_switch }
import ./test_helpers/screens { touch_screen }
import ./venues { ring_name }

with test_tabs, Speaker = Silence {}

test "a ring's button works from the keyboard, and shows its call while it has the focus" {
  tab = open_tab("/")
  tab.focus("Call A")
  expect tab.is_visible("A steps clockwise.")
  tab.press(each("enter", "space"))
  wait(1s)
  expect standing(tab, :yard) == ". Ada . . . . . . Barnaby Ned"
}

test "a tap makes its call, and leaves no preview behind" {
  set_time_limit(60s)
  tab = touch_screen.open("/")
  tab.tap("Call A")
  wait(1s)
  expect standing(tab, :yard) == ". Ada . . . . . . Barnaby Ned"
  expect tab.is_visible("Press a letter to call its ring.")
}

test "the first press of a pulled ring previews its own call, and the next makes it" {
  tab = open_tab("/?dance=2")
  tab.hover("Call B")
  tab.press("a")
  wait(2s)
  expect standing(tab, :yard) == ". Ned . . Ada . . Barnaby . ." and tab.is_visible("4 calls left")
  expect arrows(tab, "A") == "clockwise" and caption(tab) == "A steps clockwise."

  tab.press("a")
  wait(2s)
  expect standing(tab, :yard) == ". . Ned . . Ada . Barnaby . ." and tab.is_visible("3 calls left")
  expect caption(tab) == "Barnaby! B steps anticlockwise, then pulls A anticlockwise."
}

test "a pulled ring that has Barnaby is previewed too, until the pointer comes to a letter" {
  tab = open_tab("/?dance=24")
  at_start = standing(tab, :hall)
  tab.hover("Call C")
  tab.press("d")
  wait(2s)
  expect standing(tab, :hall) == at_start and tab.is_visible("9 calls left")
  expect caption(tab) == "Barnaby! D steps anticlockwise, then pulls A anticlockwise."
  tab.hover("Call B")
  expect caption(tab) == "B steps clockwise."
}

test "a ring that the preview leaves out is called at once" {
  tab = open_tab("/?dance=24")
  tab.hover("Call C")
  expect standing(tab, :hall).starts_with(". . Ned Finn . . Pearl . ")
  tab.press("a")
  wait(2s)
  expect standing(tab, :hall).starts_with(". . . Ned Finn . . Pearl ")
  expect tab.is_visible("8 calls left")
}

test "a tap on a pulled ring stops a showing, which still counts as help" {
  set_time_limit(60s)
  tab = touch_screen.open("/?dance=2")
  tab.tap("Show me")
  wait(500ms)
  tab.tap("Call A")
  wait(5s)
  expect standing(tab, :yard) == ". Ned . . Ada . . Barnaby . ." and tab.is_visible("4 calls left")
  expect caption(tab) == "A steps clockwise." and not tab.is_visible("The recorded solution")

  for _ in 0..2 { tab.tap("Call B") }
  wait(3s)
  expect tab.is_visible("Reunited!") and stars_shown(tab) == 1
}

test "a click on a pulled ring stops a showing, and the next click calls that ring" {
  tab = open_tab("/?dance=2")
  tab.click("Show me")
  for left in [4, 3] {
    tab.click("Call A")
    wait(5s)
    expect tab.is_visible("{left} calls left") and caption(tab) == "A steps clockwise."
  }
}

type Holder = finger | mouse

fn put_down(tab: BrowserTab, holder: Holder, target: Str) {
  box = tab.bounding_box(target)
  match holder {
    :finger => tab.finger_down(target, box.width / 2.0, box.height / 2.0)
    :mouse => {
      tab.hover(target)
      tab.pointer_down()
    }
  }
}

fn let_go(tab: BrowserTab, holder: Holder) {
  if holder == :finger { tab.finger_up() } else { tab.pointer_up() }
}

test "a press on a pulled ring makes no call, though Show me makes one before it's let go" {
  set_time_limit(60s)
  holder = each(Holder.all)
  target = each(".hub-A", ".hub-A .pull")
  tab = touch_screen.open("/?dance=2")
  tab.tap("Show me")
  wait(1100ms)
  expect tag(tab, "A") == "pulled"
  put_down(tab, holder, css(target))
  wait(150ms)
  expect tune(tab) == "B"
  let_go(tab, holder)
  wait(3s)
  expect tune(tab) == "B" and caption(tab) == "A steps clockwise."

  put_down(tab, holder, "Call A")
  let_go(tab, holder)
  expect tune(tab) == "BA"
}

// Dance 9 after one call, with the pointer on B, and C previewed because it was pressed.
fn open_with_pressed_preview() -> BrowserTab {
  tab = open_tab("/?dance=10")
  choose_dance(tab, 9)
  tab.press("d")
  wait(1s)
  tab.hover("Call B")
  tab.press("c")
  expect previewed(tab) == "C" and tab.is_visible("3 calls left")
  tab
}

test "a press's preview ends with a call, Undo, Start over or a change of dance" {
  tab = open_with_pressed_preview()
  key = each("a", "c", "z", "r", "back")
  if key == "back" { tab.back() } else { tab.press(key) }
  wait(2s)
  expect previewed(tab) == "B"
}

test "a press's preview ends with Show me, and doesn't come back when that's stopped" {
  tab = open_with_pressed_preview()
  tab.press_in("Show me", "enter")
  tab.press("h")
  expect previewed(tab) == "B" and tab.is_visible("The fiddler whispers")
}

test "a press's preview ends for good when the pointer or the focus arrives at any letter" {
  tab = open_with_pressed_preview()
  tab.hover(css("h1"))
  letter = each("A", "C")
  by_pointer = each(true, false)
  for (target, expected) in [("Call {letter}", letter), ("Program", "")] {
    if by_pointer { tab.hover(target) } else { tab.focus(target) }
    expect previewed(tab) == expected
  }
}

test "a press's preview outlasts a hint, and the pointer's leaving" {
  tab = open_with_pressed_preview()
  tab.click("Hint")
  wait(5s)
  expect previewed(tab) == "C"
}

test "a pointer that's resting on a tag doesn't arrive again when a press redraws that tag" {
  set_time_limit(60s)

  // Here Barnaby starts in both rings, so each pulls the other.
  tab = open_tab("/?encore=996")
  target = css(".hub-B .pull")
  box = tab.bounding_box(target)
  tab.hover(target)
  tab.press("a")
  tab.point_at(target, box.width / 2.0 + 1.0, box.height / 2.0)
  expect previewed(tab) == "A"
  tab.press("a")
  expect tune(tab) == "A"
}

test "a finger that's held on a letter previews it" {
  set_time_limit(60s)
  tab = touch_screen.open("/?dance=2")
  tab.finger_down("Call B", 50.0, 50.0)
  expect previewed(tab) == "B"
  tab.cancel_touch()
  expect previewed(tab) == "" and tab.is_visible("4 calls left")
}

type Means = letter_key | enter | click | tap

// Presses a ring once the dancers are still, and checks what happens against how it was drawn.
fn check_press(tab: BrowserTab, ring: Str, means: Means) {
  expect becomes_true(20s, () => tab.count(css(".is-turning")) == 0)
  button = "Call {ring}"
  if tab.is_disabled(button) { return }
  if means == :enter { tab.focus(button) }
  if means == :click { tab.hover(button) }
  way = arrows(tab, ring)
  expect swirl(tab, ring) == way
  is_pulled = tag(tab, ring) == "pulled"
  calls = tune(tab)

  match means {
    :letter_key => tab.press(ring.lower_ascii())
    :enter => tab.press("enter")
    // A real click would move the test to Chromium, which is too slow for hundreds of runs.
    :click => tab.fire_event(button, "click")
    :tap => tab.tap(button)
  }

  expect not tab.is_visible("The recorded solution")
  if is_pulled {
    expect tune(tab) == calls and tab.count(css(".is-turning")) == 0
    expect previewed(tab) == ring
  } else {
    expect tune(tab) == "{calls}{ring}"
    expect tab.count(css(".ring-{ring}.is-turning.{way}")) == 1
  }
}

type RingNumber = Int where 0 <= it < 4
type MouseOrKey = Means where it != :tap
type Step = point(RingNumber) | focus(RingNumber) | press(RingNumber, MouseOrKey) | undo | show_me
type Steps = List<Step> where it.size <= 12

test "a press does what its ring was showing, whatever came before" (steps: Steps) {
  set_time_limit(120s)

  // In the hall, Barnaby starts in a shared place.
  (number, ring_count) = each((2, 2), (24, 4))
  tab = open_tab("/?dance={number}")
  tab.set_frame_rate(4)
  for step in steps {
    match step {
      :point(ring) => tab.hover("Call {ring_name(ring % ring_count)}")
      :focus(ring) => tab.focus("Call {ring_name(ring % ring_count)}")
      :press(ring, means) => check_press(tab, ring_name(ring % ring_count), means)
      :undo => tab.press("z")
      :show_me => tab.fire_event("Show me", "click")
    }
  }
}

test "a tap does what its ring was showing before the finger came, whatever pulls that ring" {
  set_time_limit(120s)
  tab = touch_screen.open("/?dance=24")
  tab.set_frame_rate(4)

  // C pulls D, and D pulls A.
  match each("pointer", "focus", "showing", "press") {
    "pointer" => tab.hover("Call D")
    "focus" => tab.focus("Call D")
    "showing" => tab.tap("Show me")
    else => {
      tab.focus("Call C")
      check_press(tab, "D", :tap)
    }
  }

  expect tag(tab, "A") == "pulled"
  for _ in 0..2 { check_press(tab, "A", :tap) }
  expect tune(tab) == "A"
}

type Meanwhile = pause | call | start_over | hint | focus_away | show_me | change_dance

test "a press that begins on a pulled ring only previews it, whatever happens before it ends" {
  set_time_limit(120s)
  holder = each(Holder.all)
  tab = touch_screen.open("/?dance=24&tune=brisk")
  tab.set_frame_rate(4)
  turn_switch(tab)

  // The mouse comes first, or its own preview would be the latest. C pulls D, and D pulls A.
  if holder == :mouse { tab.hover("Call A") }
  match each("focus", "showing", "press") {
    "focus" => tab.focus("Call D")
    "showing" => tab.fire_event("Show me", "click")
    else => {
      tab.focus("Call C")
      tab.press("d")
    }
  }

  expect tag(tab, "A") == "pulled"
  put_down(tab, holder, "Call A")
  match each(Meanwhile.all) {
    :pause => wait(1300ms)
    :call => tab.press("b")
    :start_over => for key in ["b", "r"] { tab.press(key) }
    :hint => tab.press("h")
    :focus_away => tab.focus("Program")
    :show_me => tab.fire_event("Show me", "click")
    :change_dance => tab.back()
  }

  calls = tune(tab)
  let_go(tab, holder)
  wait(3s)
  expect tune(tab) == calls and previewed(tab) == "A"

  put_down(tab, holder, "Call A")
  let_go(tab, holder)
  expect tune(tab) == "{calls}A"
}

test "a ring that comes to be marked pulled while it's held is only previewed" {
  set_time_limit(60s)
  tab = open_tab("/?dance=2")
  put_down(tab, :mouse, "Call A")
  tab.focus("Call B")
  expect tag(tab, "A") == "pulled"
  let_go(tab, :mouse)
  expect tune(tab) == "" and tab.is_visible("4 calls left") and caption(tab) == "A steps clockwise."
  tab.click("Call A")
  expect tune(tab) == "A"
}

test "a press that slides off makes no call, and has no bearing on the next" {
  set_time_limit(60s)
  holder = each(Holder.all)
  tab = touch_screen.open("/?dance=2")
  tab.hover("Call A")
  if each("resting", "pulled") == "pulled" { tab.focus("Call B") }
  put_down(tab, holder, "Call A")
  if holder == :finger {
    tab.finger_move(css("h1"), 5.0, 5.0)
  } else {
    tab.point_at(css("h1"), 5.0, 5.0)
  }

  let_go(tab, holder)
  expect tune(tab) == ""

  // After a finger, the click comes with no pointer, as a screen reader's may.
  tab.focus("Call A")
  if holder == :finger { tab.fire_event("Call A", "click") } else { tab.click("Call A") }
  expect tune(tab) == "A"
}
