// Draws each ring's track, arrows and button, which show what its call would do.
import ./aiming
import ./animation
import ./evening
import ./floor { Way }
import ./geometry { Circle }
import ./presses { Pressable }
import ./signs { part_in }
import ./venues { ring_name }
import ./words

fn way_shown(ring: Size) -> Way { signs.way_shown(evening.game, aiming.preview, ring) }

pub view RingTrack(ring: Size) {
  circle = evening.plan.circles.get(ring) else return
  turning = if animation.movement.pending.first() is some(turn) and turn.ring == ring {
    some(turn.way)
  } else {
    none
  }

  way = turning else way_shown(ring)

  <g
    class="ring ring-{ring_name(ring)} {way.name} part-{part_in(aiming.preview, ring).name}"
    class.is-idle={not evening.is_dancing or not animation.is_still}
    class.is-turning={turning is not none}
    role="img"
    aria-label={words.describe_ring(evening.game, ring)}
  >
    <circle class="track" cx={circle.center.x} cy={circle.center.y} r={circle.radius}/>
  </g>
}

// These are apart from their track, so that they can be drawn in front of the guests.
pub view RingArrows(ring: Size) {
  circle = evening.plan.circles.get(ring) else return

  if not evening.is_dancing { return }

  way = way_shown(ring)

  <g
    class="arrows arrows-{ring_name(ring)} {way.name} part-{part_in(aiming.preview, ring).name}"
    class.is-idle={not animation.is_still}
  >
    for gap, angle in evening.plan.venue.arrow_angles() key gap {
      <Arrowhead circle={circle} angle={angle} way={way}/>
    }
  </g>
}

view Arrowhead(circle: Circle, angle: F64, way: Way) {
  heading = if way == :clockwise { angle + 90.0 } else { angle - 90.0 }

  <g class="arrow" transform="translate({circle.at(angle).svg()}) rotate({heading})">
    <path d="M11 0L-8-10L-4 0L-8 10z"/>
  </g>
}

pub view CallButton(ring: Size) {
  if ring >= evening.plan.circles.size { return }

  part = part_in(aiming.preview, ring)
  own_call = if evening.is_dancing { some(evening.game.ruling(ring)) } else { none }

  <Pressable
    ring={ring}
    class="hub hub-{ring_name(ring)} {way_shown(ring).name} part-{part.name}"
    class.is-advised={evening.advice?.next_call() == ring}
    transform="translate({evening.plan.hub(ring).svg()}) scale({evening.plan.venue.hub_scale})"
    aria-label="Call {ring_name(ring)}"
    aria-description={if own_call is some(ruling) { words.describe_ruling(ruling) }}
    aria-disabled={not evening.is_dancing}
  >
    <circle class="reach" r="60"/>
    <circle class="disc" r="29"/>
    <text class="letter" y="12">{ring_name(ring)}</text>
    if evening.is_dancing { <Swirl way={way_shown(ring)}/> }
    <Tag label={words.tag(part, own_call)}/>
  </Pressable>
}

view Swirl(way: Way) {
  <g class="swirl" transform="scale({if way == :clockwise { 1 } else { -1 }} 1)">
    <path class="shaft" d="M-37.6 13.7A40 40 0 1 1 39.4-7"/>
    <path class="tip" d="M39 12L28-9h23z"/>
  </g>
}

// An empty tag is only hidden, since a mouse's click is lost if what it came down on is removed.
view Tag(label: Str) {
  <g class={if label.is_empty() { "no-pull" } else { "pull" }}>
    <rect x="-41" y="22" width="82" height="27" rx="13"/>
    <text y="42">{label}</text>
  </g>
}
