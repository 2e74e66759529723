// The dance floor, with its rings and its dancers.
import ./evening
import ./figures { Figure }
import ./geometry { Point }
import ./guests { Dancer }

pub view Stage() {
  plan = evening.plan

  <svg class="floor" viewBox={plan.view_box()} role="group" aria-label="The dance floor">
    for ring, circle in plan.circles key ring {
      <circle class="ring" cx={circle.center.x} cy={circle.center.y} r={circle.radius}/>
    }
    for place, dancer in evening.game.dancers() key dancer.name() {
      <Guest dancer={dancer} spot={plan.spots[place]}/>
    }
  </svg>
}

view Guest(dancer: Dancer, spot: Point) {
  is_happy = dancer.couple() is some(couple) and evening.game.is_together(couple)

  <g class="guest" data-name={dancer.name()} transform="translate({spot.svg()})">
    <ellipse class="shadow" cy="36" rx="25" ry="7"/>
    <Figure dancer={dancer} is_happy={is_happy}/>
  </g>
}
