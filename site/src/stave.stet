// The tune, which has a bar for each call that may be made.
import ./band
import ./evening
import ./rating { Rating }
import ./tune { Bar }
import ./venues { ring_name }

pub view Stave() {
  game = evening.game
  title = if evening.tempo == :brisk { "The brisk tune" } else { "The tune" }

  <div class="tune">
    <h3>{title} <b>"{game.calls_left().with_noun("call", "calls")} left"</b></h3>
    <ol>
      for at, bar in band.melody key at {
        <li class.played={at < game.calls.size}>
          <DrawnBar bar={bar}/>
          if game.calls.get(at) is some(ring) { <span class="called">{ring_name(ring)}</span> }
        </li>
      }
    </ol>
    <p class="par"><Rating stars={3}/>"for {game.dance.par()} calls, without help"</p>
  </div>
}

// The stave's lines are two steps of the scale apart, and the second from the bottom is G.
fn height_of(note: Int) -> Int { 34 - 3 * note }

view DrawnBar(bar: Bar) {
  beam = height_of(bar.notes.max() else 0) - 12

  <svg viewBox="0 0 60 48" preserveAspectRatio="none" aria-hidden="true">
    <path class="lines" d="M0 16h60M0 22h60M0 28h60M0 34h60M0 40h60M59.5 16v24"/>
    <g class="notes">
      for at, note in bar.notes key at {
        x = 13 + 16 * at
        <ellipse cx={x} cy={height_of(note)} rx="3.6" ry="2.6"/>
        <path d="M{x + 3} {height_of(note)}V{beam}"/>
      }
      <path class="beam" d="M15.5 {beam}h33"/>
    </g>
  </svg>
}
