// What surrounds the floor. None of it bears on the puzzle, and its pictures are in scenery.css.
import ./animation
import ./evening
import ./figures { Fiddler }

const petal_count = 36

pub view Scenery(children: view()) {
  <div class="stage venue-{evening.listing.venue.name}">
    <div class="backdrop">
      <svg class.playing={not animation.is_still} viewBox="-45 -52 100 92" aria-hidden="true">
        <Fiddler/>
      </svg>
    </div>
    children()
    if animation.shown_outcome == :reunited { <Petals/> }
  </div>
}

// Multiplying by numbers that share no factor with the divisor scatters them well enough.
view Petals() {
  <div class="petals" aria-hidden="true">
    for petal in 0..petal_count {
      <i
        style.left="{petal * 37 % 100}%"
        style.animation-delay="{petal * 173 % 1100}ms"
        style.animation-duration="{1900 + petal * 311 % 1300}ms"
        style.background-color="hsl({petal * 67 % 360} 90% 75%)"
      ></i>
    }
  </div>
}
