// The sentences that say what the picture shows.
import ./advice { Advice }
import ./calls { Ruling }
import ./forecast { couples_after }
import ./game { Game, Outcome }
import ./notebook { Verdict }
import ./program { Listing }
import ./signs { Part }
import ./venues { ring_name }

pub table prompt(outcome: Outcome) -> Str {
  :dancing     => "Press a letter to call its ring."
  :reunited    => "Every couple is side by side!"
  :out_of_tune => "No calls are left. Undo, or start over."
}

// A ring as a screen reader gives it.
pub fn describe_ring(game: Game, ring: Size) -> Text {
  dancers = game.dancers()
  names = game.dance.floor.rings[ring].places.map(place => dancers[place].name())
  call = if game.can_call(ring) { " {describe_own_call(game.ruling(ring))}" } else { "" }
  "Ring {ring_name(ring)}{call}. In clockwise order: {names.join(", ")}"
}

fn describe_own_call(ruling: Ruling) -> Text {
  goes = "goes {ruling.called.way.name}"
  pulled = ruling.pulled else return goes
  "{goes} and pulls {ring_name(pulled.ring)}"
}

// What's written under a ring's letter, which may be nothing.
pub fn tag(part: Part, own_call: Ruling?) -> Text {
  if part == :pulled { return "pulled" }
  pulled = own_call?.pulled else return ""
  "pulls {ring_name(pulled.ring)}"
}

pub fn describe_listing(listing: Listing) -> Text {
  match listing.billing {
    :recorded(number, _) => "No. {number} · {listing.venue.title}"
    :encore(number) => "Encore {number} · {listing.venue.title}"
  }
}

pub fn describe_ruling(ruling: Ruling) -> Text {
  called = "{ring_name(ruling.called.ring)} steps {ruling.called.way.name}"
  pulled = ruling.pulled else return "{called}."
  "Barnaby! {called}, then pulls {ring_name(pulled.ring)} {pulled.way.name}."
}

pub fn describe_forecast(game: Game, ring: Size) -> Text {
  "Then {couples_after(game, ring)} of {game.dance.couples().size} side by side."
}

pub fn describe_verdict(verdict: Verdict) -> Text {
  match verdict {
    :untried => "untried"
    :won_in(calls) => "won in {calls}"
    :dead_end => "dead end"
    :best(together) => "best {together}"
  }
}

pub fn describe_win(game: Game, was_helped: Bool) -> Text {
  took = "That took {game.calls.size.with_noun("call", "calls")}"
  if was_helped { return "{took}, with a little help." }
  fewest = game.dance.par()
  if game.calls.size <= fewest { return "{took}, and it can’t be done in fewer." }
  "{took}. It can be done in {fewest}."
}

pub fn describe_advice(advice: Advice) -> Text {
  if advice.next_call() is some(ring) {
    return "Call {ring_name(ring)}. You’re {advice.then_call.size.with_noun("call", "calls")} from home."
  }

  "There’s no way home from here in time. Undo {advice.take_back.with_noun("call", "calls")}."
}

pub fn list_calls(calls: [Size]) -> Text { calls.map(ring => ring_name(ring)).join(", ") }
