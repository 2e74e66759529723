// The stars that the player has earned.
import json { Json }
import ./dance { Tempo }
import ./game { Game }

pub type Stars = Int where 0 <= it <= 3

pub fn stars_for(game: Game, was_helped: Bool) -> Stars {
  claim (result > 0) == (game.outcome() == :reunited)
  claim (result > 1) == (result > 0 and not was_helped)
  claim (result == 3) == (result > 1 and game.calls.size <= game.dance.solution().size)

  if game.outcome() != :reunited { return 0 }
  if was_helped { return 1 }
  if game.calls.size <= game.dance.par() { 3 } else { 2 }
}

// The same calls earn the same stars to either tune, so one saved result does for both.
pub proof fn stars_ignore_tempo(usual: Game, other: Game, tempo: Tempo, was_helped: Bool) {
  require identical(other.dance, usual.dance.at(tempo)) and other.calls == usual.calls
  claim stars_for(other, was_helped) == stars_for(usual, was_helped)
}

// The best result for each dance, by its id.
pub type Progress { best: Map<Text, Stars> = Map() }
  // Dancing again can't cost a star, here or anywhere else.
  claim every method {
    every id: Text { @stars(id) >= (old self).stars(id) }
  }

pub Progress is Json

pub fn Progress.new() -> Progress {
  claim every id: Text { result.stars(id) == 0 }

  Progress {}
}

pub fn Progress.stars(self, id: Str) -> Stars {
  claim if @best.has(id) { @best.get(id) == result } else { result == 0 }

  @best.get(id) else 0
}

pub fn Progress.award(edit self, id: Str, stars: Stars) {
  claim @stars(id) == max((old self).stars(id), stars)

  // No other dance gains or loses by it.
  claim every other: Text { other == id or @stars(other) == (old self).stars(other) }

  if stars > @stars(id) { @best[id] = stars }
}

// One dance's entry in the saved text. It has no `stars` if it's damaged.
data SavedEntry { id: Text, stars: Stars? }

fn from_entries(entries: [SavedEntry]) -> Progress {
  // A damaged entry costs no other dance its stars.
  claim every entry in entries { result.stars(entry.id) >= (entry.stars else 0) }

  // Nor does it earn any.
  claim every id: Text {
    result.stars(id) == 0
      or any entry in entries { entry.id == id and entry.stars == result.stars(id) }
  }

  var progress = Progress()
  for entry in entries {
    if entry.stars is some(stars) { progress.award(entry.id, stars) }
  }

  progress
}

// Reads saved text an entry at a time. Returns none if it isn't a set of entries at all.
pub fn salvage(text: Str) -> Progress? {
  options = json.Options { allow_duplicates: true, keep_deeper_raw: true }
  saved = json.parse_with(text, options) catch _ { return none }
  members = try saved.at("best").as_object()
  from_entries(members.map(member => SavedEntry { id: member.name, stars: stars_in(member.value) }))
}

// A whole number may be written as 2.0, but not in quotes.
fn stars_in(value: json.Node) -> Stars? {
  if value.value() is not :number(_) { return none }
  Stars.of(value.decimal(0, 3, places: 0) catch _ { return none })
}
