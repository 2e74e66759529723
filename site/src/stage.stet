// The dance floor, with its rings and its dancers.
import ./aiming
import ./animation
import ./arrows { CallButton, RingArrows, RingTrack }
import ./evening
import ./figures { Figure, Token }
import ./forecast { Landing }
import ./guests { Couple }
import ./motion { Pose }
import ./words

// Guests are drawn this far below their spots, which centers them between the arrowheads.
const hat_room = 7.0

pub view Stage() {
  plan = evening.plan

  <svg
    class="floor {animation.shown_outcome.name}"
    viewBox={plan.view_box()}
    role="group"
    aria-label="The dance floor"
  >
    for ring in 0..plan.circles.size { <RingTrack ring={ring}/> }
    for couple in animation.joined_couples key couple.name { <Ribbon couple={couple}/> }
    for pose in animation.poses key pose.dancer.name() { <Guest pose={pose}/> }
    for ring in 0..plan.circles.size { <RingArrows ring={ring}/> }
    for ring in 0..plan.circles.size { <CallButton ring={ring}/> }
    <g class="markers">
      for landing in aiming.landings key landing.dancer.name() { <Marker landing={landing}/> }
    </g>
    for pose in animation.poses key pose.dancer.name() {
      if pose.is_stumbling {
        <text class="oops" x={pose.spot.x} y={pose.spot.y - 64.0}>"Oops!"</text>
      }
    }
  </svg>
}

// On a phone the card's message may be off the screen, so this repeats how the dance is going.
pub view Caption() {
  <p class="caption">
    if aiming.preview is some(ruling) {
      <span class.stumbles={ruling.pulled is not none}>{words.describe_ruling(ruling)}</span>
    } else if animation.is_still and not evening.is_watching and evening.advice is none {
      <span>{words.prompt(animation.shown_outcome)}</span>
    }
  </p>
}

pub view Forecast() {
  <p class="forecast">
    if aiming.preview is some(ruling) {
      <span>{words.describe_forecast(evening.game, ruling.called.ring)}</span>
    }
  </p>
}

// For a screen reader, a press that moves nobody would otherwise be met with silence.
pub view Announcement() {
  <p class="sr-only announcement" role="status">
    if aiming.pressed_ring is some(ring) and evening.game.can_call(ring) {
      "{words.describe_ruling(evening.game.ruling(ring))} {words.describe_forecast(evening.game, ring)}"
    }
  </p>
}

view Guest(pose: Pose) {
  is_happy = pose.dancer.couple() is some(couple) and animation.joined_couples.has(couple)

  <g class="guest" data-name={pose.dancer.name()} transform="translate({pose.spot.svg()})">
    <ellipse class="shadow" cy={36.0 + hat_room} rx="25" ry="7"/>
    <g transform="translate(0 {(hat_room - pose.hop).to_fixed(1)}) rotate({pose.lean.to_fixed(1)} 0 30)">
      <g class="body" class.happy={is_happy} class.wobbly={pose.dancer == :clumsy}>
        <Figure dancer={pose.dancer} is_happy={is_happy}/>
      </g>
    </g>
  </g>
}

view Marker(landing: Landing) {
  spot = evening.plan.marker_spot(landing.place)

  <g class="marker" data-name={landing.dancer.name()} transform="translate({spot.svg()})">
    <Token dancer={landing.dancer}/>
  </g>
}

// A couple who are side by side hold a ribbon between them.
view Ribbon(couple: Couple) {
  [one, other] = animation.poses.filter(pose => pose.dancer.couple() == couple) else return

  <g class="ribbon couple-{couple.name}">
    <path class="glow" d="M{one.spot.svg()} L{other.spot.svg()}"/>
    <path class="band" d="M{one.spot.svg()} L{other.spot.svg()}"/>
  </g>
}
