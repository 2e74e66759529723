import ./program { listings }

type Ring = Int where 0 <= it < 4
type Event = call(Ring) | undo | frames(u8)

test "nobody jumps, however calls and undos are timed" (events: List<Event>) {
  set_time_limit(120s)
  listing = listings[19]
  plan = listing.venue.plan()
  var game = Game(listing.dance), motion = Motion {}
  var drawn = motion.poses(plan, game)
  for event in events + [:frames(255)] {
    var frames = 0
    match event {
      :call(ring) => if game.call(ring) is some(ruling) { motion.show_call(ruling) }
      :undo => if game.undo() is some(ruling) { motion.show_undo(ruling) }
      :frames(count) => frames = count
    }

    for _ in 0..=frames {
      // Each frame shows a tenth of a turn, which is under 25 along the floor.
      motion.advance(seconds_per_turn / 10.0 / F64(max(motion.pending.size - 1, 1)))
      poses = motion.poses(plan, game)
      for at, pose in poses { expect pose.spot.distance_to(drawn[at].spot) < 25.0 }
      drawn = poses
      if motion.is_still() { break }
    }
  }
}
