// Which ring is aimed at, and so which call is previewed.
import ./animation
import ./evening
import ./forecast
import ./showing

// A `press` aims at a ring that was drawn as pulled. A pen counts as a `finger`.
pub type Aimer = pointer | focus | finger | press
data Aim { aimer: Aimer, ring: Size }

// The ring that each aimer is on, if any. The last to arrive is last.
var aims: List<Aim> = []

live previewed_ring = if evening.is_watching { showing.next_ring } else { @aims.last()?.ring }

// What would happen if the ring that's aimed at were called.
pub live preview = if @previewed_ring is some(ring) and evening.is_dancing and animation.is_still {
  some(evening.game.ruling(ring))
} else {
  none
}

pub live landings = if @preview is some(ruling) {
  forecast.landings(evening.game, ruling.called.ring)
} else {
  []
}

// The ring whose last press only previewed it, for as long as that preview lasts.
pub live pressed_ring = @aims.first_where(aim => aim.aimer == :press)?.ring

pub fn aim_at(ring: Size, aimer: Aimer) {
  drop_aim(aimer)
  @aims.push(Aim { aimer, ring })
}

pub fn stop_aiming_at(ring: Size, aimer: Aimer) { @aims.retain(aim => aim != Aim { aimer, ring }) }

pub fn drop_aim(aimer: Aimer) { @aims.retain(aim => aim.aimer != aimer) }

// When the floor changes, a button that goes doesn't hear that it's been left, and one that stays
// isn't entered again.
pub fn drop_missing_rings() {
  ring_count = evening.game.dance.floor.rings.size
  @aims.retain(aim => aim.ring < ring_count)
}
