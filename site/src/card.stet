// The dance card beside the floor, which says how the dance is going.
import icons { Icon }
import ./address
import ./animation
import ./controls
import ./evening
import ./figures { Figure }
import ./guests { Couple }
import ./help { Rules }
import ./rating { Rating }
import ./venues { ring_name }
import ./words

pub view Heading() {
  <hgroup class="heading">
    <p>{words.describe_listing(evening.listing)}</p>
    <h2>{evening.listing.title}</h2>
  </hgroup>
}

// This keeps its room when it's empty, so that the floor and the buttons stay where they are.
pub view FromHere() {
  <div class="from-here">
    if evening.is_dancing {
      <h3>"From here"</h3>
      <ul>
        for ring, verdict in evening.verdicts key ring {
          <li
            class.won={verdict is :won_in(_)}
            class.dead={verdict is :dead_end}
            class.untried={verdict is :untried}
          >
            <b>{ring_name(ring)}</b>" {words.describe_verdict(verdict)}"
          </li>
        }
      </ul>
    }
  </div>
}

pub view Couples() {
  couples = evening.game.dance.couples()

  <div class="couples">
    <h3>"Side by side" <b>"{animation.joined_couples.size} of {couples.size}"</b></h3>
    <ul>
      for couple in couples key couple.name {
        <Pair couple={couple} is_together={animation.joined_couples.has(couple)}/>
      }
    </ul>
  </div>
}

view Pair(couple: Couple, is_together: Bool) {
  <li class.together={is_together}>
    <svg viewBox="-76 -54 152 96" aria-hidden="true">
      <g class="left"><Figure dancer={:lead(couple)} is_happy={is_together}/></g>
      <g class="right"><Figure dancer={:follow(couple)} is_happy={is_together}/></g>
    </svg>
    "{couple.lead_name} & {couple.follow_name}"
    <span class="sr-only">
      if is_together { "together" } else { "apart" }
    </span>
  </li>
}

pub view Message() {
  <div class="message {animation.shown_outcome.name}" role="status">
    if evening.is_watching {
      <h3>"The recorded solution"</h3>
      <p>"{words.list_calls(evening.shown_solution)}. Start over to dance it yourself."</p>
    } else if evening.advice is some(advice) {
      <h3>"The fiddler whispers"</h3>
      <p>{words.describe_advice(advice)}</p>
    } else {
      match animation.shown_outcome {
        :dancing => <Rules/>
        :reunited => <Victory/>
        :out_of_tune => {
          <h3>"The tune is over"</h3>
          <p>"Somebody is still on their own. Undo a call or two, or start over."</p>
        }
      }
    }
  </div>
}

view Victory() {
  <h3>"Reunited!" <Rating stars={evening.stars}/></h3>
  <p>{words.describe_win(evening.game, evening.was_helped)}</p>
  if evening.listing.next() is some(next) {
    <a class="button primary" href={next.billing.address(evening.tempo)} autofocus>
      "Next dance"<Icon name={icons.arrow_right}/>
    </a>
  } else {
    // The Space that made the winning call may still be down when this takes the focus.
    <button
      class="button primary"
      autofocus
      on.keydown.space={if event.repeat { event.prevent_default() }}
      on.click={address.go_to_encore(evening.listing.number())}
    >
      "Encore!"<Icon name={icons.dices}/>
    </button>
  }
}

pub view Controls() {
  <div class="controls">
    <button disabled={not evening.can_undo} on.click={controls.undo()}>
      <Icon name={icons.undo_2}/>"Undo"
    </button>
    // Like a ring's button, this doesn't take the focus, which would end the preview that it goes
    // by.
    <button disabled={not evening.can_redo} on.mousedown.prevent={} on.click={controls.redo()}>
      <Icon name={icons.redo_2}/>"Redo"
    </button>
    <button disabled={not evening.can_start_over} on.click={controls.start_over()}>
      <Icon name={icons.skip_back}/>"Start over"
    </button>
    <button disabled={not evening.can_go_to_best_try} on.click={controls.go_to_best_try()}>
      <Icon name={icons.bookmark}/>"Best try"
    </button>
    <button disabled={not evening.can_hint} on.click={controls.ask_for_hint()}>
      <Icon name={icons.lightbulb}/>"Hint"
    </button>
    <button on.click={controls.show_solution()}><Icon name={icons.eye}/>"Show me"</button>
  </div>
}
