// Plays the page at random beside a plain model of README.md's rules. The model takes the floors
// and the starts from the program, and shares no other code with the game.
import test_tabs { BrowserTab, css, open_tab, wait }
import ./program { Listing, listings }
import ./speaker { Silence, Speaker }
import ./test_helpers/onlooker { from_here, standing, stars_shown, tune }
import ./test_models/jottings { Jotting, Jottings }

with test_tabs, Speaker = Silence {}

const letters: List<Text> = ["A", "B", "C", "D"]
const partners: List<(Text, Text)> = [("Ned", "Ada"), ("Tom", "Rose"), ("Finn", "Pearl")]

type Letter = Int where 0 <= it < 4

type Step =
  | call(Letter)
  | undo
  | redo
  | start_over
  | best_try
  | hint
  | show_me
  | pause
  | finish
  | reload

type Steps = List<Step> where it.size <= 14

data Model {
  listing: Listing,
  is_brisk: Bool,
  notebook: Jottings,
  calls: List<Int> = [],
  // While a hint is on show, how many calls it says to undo.
  hint: Int? = none,
  was_helped: Bool = false,
  is_watching: Bool = false,
  best: Int = 0,
}

fn Model.new(listing: Listing, is_brisk: Bool) -> Model {
  (ring_count, bars) = (listing.dance.floor.rings.size, tune_length(listing, is_brisk))
  Model { listing, is_brisk, notebook: Jottings { ring_count, bars } }
}

fn tune_length(listing: Listing, is_brisk: Bool) -> Int {
  usual = listing.dance.solution.size + 2
  if is_brisk { usual - min(usual / 3, 2) } else { usual }
}

fn Model.rings(self) -> List<List<Size>> { @listing.dance.floor.rings.map(ring => ring.places) }
fn Model.solution(self) -> List<Int> { @listing.dance.solution.map(ring => Int(ring)) }
fn Model.bars(self) -> Int { tune_length(@listing, @is_brisk) }

fn Model.names_after(self, calls: [Int]) -> List<Text> {
  rings = @rings()
  var names = @listing.dance.start.map(dancer => dancer.name())
  for ring in calls {
    if rings[ring].any(place => names[place] == "Barnaby") {
      names = turned(turned(names, rings[ring], -1), rings[(ring + 1) % rings.size], -1)
    } else {
      names = turned(names, rings[ring], 1)
    }
  }

  names
}

fn turned(names: [Text], ring: [Size], steps: Int) -> List<Text> {
  var moved: List<Text> = names
  for at, place in ring {
    moved[ring[(at + steps).floor_mod(ring.size)]] = names[place]
  }

  moved
}

fn Model.jotting(self, calls: [Int]) -> Jotting {
  names = @names_after(calls)
  var pairs = List<(Text, Text)>()
  for ring in @rings() {
    for at, place in ring {
      pairs.push((names[place], names[ring[(at + 1) % ring.size]]))
    }
  }

  together =
    partners.count(((lead, follow)) => pairs.has((lead, follow)) or pairs.has((follow, lead)))
  Jotting { calls, together, is_win: together == partners.count(((lead, _)) => names.has(lead)) }
}

fn Model.wins(self, calls: [Int]) -> Bool { @jotting(calls).is_win }

// The fewest calls that win within the tune, going on from these.
fn Model.way_home(self, calls: [Int]) -> List<Int>? {
  if @wins(calls) { return some([]) }
  if calls.size == @bars() { return none }
  var ways = List<List<Int>>()
  for ring in 0..@rings().size {
    if @way_home(calls + [ring]) is some(rest) { ways.push([ring] + rest) }
  }

  ways.min_by(way => way.size)
}

fn Model.stars(self) -> Int {
  if @is_watching or not @wins(@calls) { return 0 }
  if @was_helped { 1 } else if @calls.size == @solution().size { 3 } else { 2 }
}

fn Model.call(edit self, tab: BrowserTab, ring: Int) {
  tab.press(letters[ring].lower_ascii())
  @follow_call(ring)
}

fn Model.follow_call(edit self, ring: Int) {
  if ring >= @rings().size or @wins(@calls) or @calls.size == @bars() { return }
  @follow_line(@calls + [ring])
}

fn Model.follow_line(edit self, take calls: List<Int>) {
  @calls = calls
  @notebook.dance(List.filled_by(@calls.size, last => @jotting(@calls[..last + 1])))
  (@hint, @is_watching) = (none, false)
  @best = max(@best, @stars())
}

// Takes the step both on the page and in the model.
fn Model.play(edit self, tab: BrowserTab, step: Step) {
  match step {
    :call(ring) => @call(tab, ring)
    :finish => for ring in (@way_home(@calls) else []) { @call(tab, ring) }
    :undo => {
      tab.press("z")
      if @calls.pop() is none { return }
      @hint = if @hint is some(count) and count > 0 { some(count - 1) } else { none }
      @is_watching = false
    }
    :redo => {
      tab.press("y")
      if @notebook.next_ring(@calls) is some(ring) { @follow_call(ring) }
    }
    :start_over => {
      tab.press("r")
      if @calls.is_empty() and not @is_watching { return }
      (@calls, @hint, @is_watching) = ([], none, false)
    }
    :best_try => {
      tab.press("t")
      if @notebook.best_line() is some(line) and line != @calls { @follow_line(line) }
    }
    :hint => {
      tab.press("h")
      if @wins(@calls) { return }
      var kept: Int = @calls.size
      while @way_home(@calls[..kept]) is none { kept -= 1 }
      (@hint, @was_helped, @is_watching) = (some(@calls.size - kept), true, false)
    }
    :show_me => {
      // That's long enough for the first call alone.
      tab.click("Show me")
      wait(1500ms)
      (@calls, @hint, @was_helped, @is_watching) = ([@solution()[0]], none, true, true)
    }
    :pause => {
      wait(20s)
      if @is_watching { @calls = @solution() }
      @check_picture(tab)
    }
    :reload => {
      tab.reload()
      self = Model { ..Model(@listing, @is_brisk), best: @best }
    }
  }
}

// What has to be right at once, even while the dancers are moving.
fn Model.check_card(self, tab: BrowserTab) {
  expect tune(tab) == @calls.map(ring => letters[ring]).join("")
  expect tab.count(css(".tune li")) == @bars()
  expect tab.is_visible("{(@bars() - @calls.size).with_noun("call", "calls")} left")
  expect tab.has_text(css(".tune h3"), "The brisk tune") == @is_brisk
  expect tab.is_visible("The recorded solution") == @is_watching
  expect tab.is_visible("The fiddler whispers") == (@hint is not none)

  advised = tab.texts(css(".is-advised .letter"))
  expect advised.size == (if @hint == 0 { 1 } else { 0 })
  count = @hint else return
  if count > 0 {
    expect tab.has_text(css(".message"), "Undo {count.with_noun("call", "calls")}.")
    return
  }

  distance = @way_home(@calls)?.size else panic("there's a hint, but no way home")
  ring = letters.find(advised[0]) else panic("no such ring")
  expect @way_home(@calls + [ring])?.size == distance - 1
  expect tab.is_visible(
    "Call {advised[0]}. You’re {distance.with_noun("call", "calls")} from home."
  )
}

fn Model.check_notebook(self, tab: BrowserTab) {
  ring_count = if @wins(@calls) or @calls.size == @bars() { 0 } else { @rings().size }
  expected =
    List.filled_by(ring_count, ring => "{letters[ring]} {@notebook.verdict(@calls + [ring])}")
  expect from_here(tab) == expected.join(", ")
  expect tab.is_disabled("Redo") == (@notebook.next_ring(@calls) is none)
  expect tab.is_disabled("Best try") == ((@notebook.best_line() else @calls) == @calls)
}

fn Model.check_spoken_rings(self, tab: BrowserTab) {
  (rings, names) = (@rings(), @names_after(@calls))
  for ring, places in rings {
    guests = places.map(place => names[place])
    call = if @wins(@calls) or @calls.size == @bars() {
      ""
    } else if guests.has("Barnaby") {
      " goes anticlockwise and pulls {letters[(ring + 1) % rings.size]}"
    } else {
      " goes clockwise"
    }

    expect tab.attribute(css(".ring-{letters[ring]}"), "aria-label")
      == "Ring {letters[ring]}{call}. In clockwise order: {guests.join(", ")}"
  }
}

fn Model.check_picture(self, tab: BrowserTab) {
  names = @names_after(@calls).map(name => if name.starts_with("Villager") { "." } else { name })
  expect standing(tab, @listing.venue) == names.join(" ")
  expect tab.is_visible("Every couple is side by side!") == (@wins(@calls) and not @is_watching)
  expect stars_shown(tab) == @stars()
  tab.click("Program")
  expect tab.is_visible("{@best} of 72 stars")
  tab.click("Close")
}

fn play_through(number: Int, steps: [Step], is_brisk: Bool = false) {
  var model = Model(listings[number - 1], is_brisk)
  tab = open_tab(if is_brisk { "/?dance={number}&tune=brisk" } else { "/?dance={number}" })
  tab.set_frame_rate(4)
  for step in steps + [:pause] {
    model.play(tab, step)
    model.check_card(tab)
    model.check_notebook(tab)
    model.check_spoken_rings(tab)
  }
}

// These have two, three and four rings.
type SmallDance = Int where it == 3 or it == 5 or it == 9

test "the page agrees with a plain model, whatever the player does" (
  number: SmallDance,
  steps: Steps,
) {
  set_time_limit(120s)
  play_through(number, steps)
}

test "the page agrees with a plain model to a brisk tune too" (number: SmallDance, steps: Steps) {
  set_time_limit(120s)
  play_through(number, steps, is_brisk: true)
}

test "the page agrees with a plain model, whatever comes between some help and a win" {
  set_time_limit(120s)
  help = each(Step.hint, :show_me)
  between = each(
    Step.call(2),
    :undo,
    :redo,
    :start_over,
    :best_try,
    :hint,
    :show_me,
    :pause,
    :finish,
    :reload,
  )
  play_through(9, [:call(1), help, between, :undo, :finish])
}
