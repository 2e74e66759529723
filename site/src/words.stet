// The sentences that say what the picture shows.
import ./calls { Ruling }
import ./venues { ring_name }

pub fn describe_ruling(ruling: Ruling) -> Text {
  called = "{ring_name(ruling.called.ring)} steps {ruling.called.way.name}"
  pulled = ruling.pulled else return "{called}."
  "Barnaby! {called}, then pulls {ring_name(pulled.ring)} {pulled.way.name}."
}
