// The sentences that say what the picture shows.
import ./calls { Ruling }
import ./game { Game }
import ./venues { ring_name }

pub fn describe_ruling(ruling: Ruling) -> Text {
  called = "{ring_name(ruling.called.ring)} steps {ruling.called.way.name}"
  pulled = ruling.pulled else return "{called}."
  "Barnaby! {called}, then pulls {ring_name(pulled.ring)} {pulled.way.name}."
}

pub fn describe_win(game: Game) -> Text {
  took = "That took {game.calls.size.with_noun("call", "calls")}"
  fewest = game.dance.solution.size
  if game.calls.size <= fewest { return "{took}, and it can’t be done in fewer." }
  "{took}. It can be done in {fewest}."
}
