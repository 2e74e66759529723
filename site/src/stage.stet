// The dance floor, with its rings and its dancers.
import ./arrows { CallButton, RingArrows }
import ./evening
import ./figures { Figure }
import ./geometry { Point }
import ./guests { Couple, Dancer }
import ./words

pub view Stage() {
  plan = evening.plan

  <svg class="floor" viewBox={plan.view_box()} role="group" aria-label="The dance floor">
    for ring in 0..plan.circles.size { <RingArrows ring={ring}/> }
    for couple in evening.game.dance.couples() key couple.name {
      if evening.game.is_together(couple) { <Ribbon couple={couple}/> }
    }
    for place, dancer in evening.game.dancers() key dancer.name() {
      <Guest dancer={dancer} spot={plan.spots[place]}/>
    }
    for ring in 0..plan.circles.size { <CallButton ring={ring}/> }
  </svg>
}

pub view Caption() {
  <p class="caption">
    if evening.preview is some(ruling) {
      <span class.stumbles={ruling.pulled is not none}>{words.describe_ruling(ruling)}</span>
    } else if evening.is_dancing {
      <span>"Press a letter to call its ring."</span>
    }
  </p>
}

view Guest(dancer: Dancer, spot: Point) {
  is_happy = dancer.couple() is some(couple) and evening.game.is_together(couple)

  <g class="guest" data-name={dancer.name()} transform="translate({spot.svg()})">
    <ellipse class="shadow" cy="36" rx="25" ry="7"/>
    <Figure dancer={dancer} is_happy={is_happy}/>
  </g>
}

// A couple who are side by side hold a ribbon between them.
view Ribbon(couple: Couple) {
  dancers = evening.game.dancers()
  lead = evening.plan.spots[dancers.find(:lead(couple)) else return]
  follow = evening.plan.spots[dancers.find(:follow(couple)) else return]

  <g class="ribbon couple-{couple.name}">
    <path class="glow" d="M{lead.svg()} L{follow.svg()}"/>
    <path class="band" d="M{lead.svg()} L{follow.svg()}"/>
  </g>
}
