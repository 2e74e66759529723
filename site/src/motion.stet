// A call changes the game at once, and the picture then catches up. The picture is always worked
// out backwards from the game, so however fast the calls come, it ends where the game is.
import math { tau }
import ./calls { Ruling, Turn, after_turn }
import ./couples { are_side_by_side }
import ./game { Game }
import ./geometry { Point }
import ./guests { Couple, Dancer }
import ./venues { Plan }

pub const seconds_per_turn = 0.48

// The turns that are still to be shown, and how much of the first one has been, from 0 to 1.
pub data Motion { pending: List<Turn> = [], progress: F64 = 0.0 }

// `hop` is how far off the ground the dancer is, and `lean` is in degrees.
pub data Pose {
  dancer: Dancer,
  spot: Point,
  hop: F64 = 0.0,
  lean: F64 = 0.0,
  is_stumbling: Bool = false,
}

fn reversed(turn: Turn) -> Turn {
  Turn { ring: turn.ring, way: if turn.way == :clockwise { :anticlockwise } else { :clockwise } }
}

pub fn Motion.is_still(self) -> Bool { @pending.is_empty() }

pub fn Motion.show_call(edit self, ruling: Ruling) { @pending += ruling.turns() }

pub fn Motion.show_undo(edit self, ruling: Ruling) {
  for turn in reverse ruling.turns() { @pending.push(reversed(turn)) }
}

// The dancers hurry when they're more than one call behind.
pub fn Motion.advance(edit self, seconds: F64) {
  if @is_still() { return }
  @progress += seconds / seconds_per_turn * F64(max(@pending.size - 1, 1))
  if @progress >= 1.0 {
    _ = @pending.remove(0)
    @progress = 0.0
  }
}

// Where everyone stood as the turn that's being shown began.
fn Motion.origin(self, game: Game) -> List<Dancer> {
  require @pending.all(turn => turn.ring < game.dance.floor.rings.size)
  claim result.size == game.dance.floor.place_count

  var dancers = game.dancers()
  for turn in reverse @pending {
    dancers = after_turn(game.dance.floor, dancers, reversed(turn))
  }

  dancers
}

// A couple let go as soon as a call parts them, and only join once they've arrived.
pub fn Motion.joined_couples(self, game: Game) -> List<Couple> {
  origin = @origin(game)
  game.dance.couples().filter(
    couple => game.is_together(couple) and are_side_by_side(game.dance.floor, origin, couple)
  )
}

// The poses are in order of name, which stays the same as the dancers move.
pub fn Motion.poses(self, plan: Plan, game: Game) -> List<Pose> {
  origin = @origin(game)
  var poses =
    List.filled_by(origin.size, place => Pose { dancer: origin[place], spot: plan.spots[place] })
  if @pending.first() is some(turn) {
    for at, place in plan.floor.rings[turn.ring].places {
      poses[place] = @stepping_pose(plan, turn, at, origin[place])
    }
  }

  poses.sorted_by(pose => pose.dancer.name())
}

fn Motion.stepping_pose(self, plan: Plan, turn: Turn, at: Int, dancer: Dancer) -> Pose {
  eased = @progress * @progress * (3.0 - 2.0 * @progress)
  along = if turn.way == :clockwise { F64(at) + eased } else { F64(at) - eased }
  swing = (@progress * tau).sin()
  is_stumbling = dancer == :clumsy and turn.way == :anticlockwise
  Pose {
    dancer,
    spot: plan.circles[turn.ring].at(plan.venue.angle(along)),
    hop: 8.0 * swing.abs(),
    lean: swing * (if is_stumbling { -26.0 } else { 5.0 }),
    is_stumbling,
  }
}
