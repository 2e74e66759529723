// The tune, which has a bar for each call that may be made.
import ./evening
import ./venues { ring_name }

pub view Stave() {
  game = evening.game

  <div class="tune">
    <h3>"The tune" <b>"{game.calls_left().with_noun("call", "calls")} left"</b></h3>
    <ol>
      for bar in 0..game.dance.bars {
        <li class.played={bar < game.calls.size}>
          <span class="called">
            if game.calls.get(bar) is some(ring) { {ring_name(ring)} }
          </span>
        </li>
      }
    </ol>
  </div>
}
