import icons { Icon }
import widgets/tooltips
import ./advice
import ./arrivals  // Its tasks start with the page.
import ./arrows
import ./band
import ./card
import ./chooser { Chooser }
import ./controls
import ./dance { Dance }
import ./encores
import ./evening
import ./help { Help }
import ./hints { Hint }
import ./keys
import ./presses
import ./scenery { Scenery }
import ./scorebook
import ./solver
import ./speaker { Speaker, WebAudio }
import ./stage { Announcement, Caption, Forecast, Stage }
import ./stave { Stave }
import ./visit { Visit }

with Speaker = WebAudio {}

// Only a call saves stars, and only a key, a ring's button or Redo makes one, so watching saves
// none.
claim never uses scorebook.award except [presses.press]
claim never uses Visit.press except [presses.press]
claim never uses presses.press except [keys.press, arrows.CallButton, controls.redo]
claim never uses controls.redo except [keys.press, card.Controls]

// Only Hint and Show me give away a call, since they count as help. An encore only asks the solver
// whether it has a short cut.
claim never uses Dance.solution except [advice.advise, Visit.shown_solution, Visit.watch_next_call]
claim never uses solver.shortest_way except [advice.advise, encores.encore]
claim never uses advice.advise except [Visit.ask_for_hint]

// They're asked of the player's own visit, and not of a copy that would keep the help to itself.
claim never uses Visit.ask_for_hint except [evening.ask_for_hint]
claim never uses Visit.start_watching except [evening.start_watching]
claim never uses evening.ask_for_hint except [controls.ask_for_hint]
claim never uses evening.start_watching except [controls.show_solution]

// A new visit forgets any help, so one is only made with the page or at a new address.
claim never uses Visit.new except [evening.visit, arrivals.follow_address]

type Sheet = program | help

var open_sheet: Sheet? = none

view Page() {
  <div class="page light" on.keydown={keys.press(event)}>
    <title>"{evening.listing.title} · Two Left Feet"</title>
    <Masthead/>
    <main>
      <Hint/>
      <Scenery><Stage/><Caption/><Forecast/><Announcement/></Scenery>
      <div id="card" class="dance-card">
        <card.Heading/>
        <Stave/>
        <card.FromHere/>
        <card.Couples/>
        <card.Controls/>
        <card.Message/>
      </div>
    </main>
    <tooltips.Tooltips/>
    if @open_sheet == :program { <Chooser on.close={@open_sheet = none}/> }
    if @open_sheet == :help { <Help on.close={@open_sheet = none}/> }
  </div>
}

view Masthead() {
  <header class="masthead">
    <h1>"Two Left Feet"</h1>
    <button class="ghost" on.click={@open_sheet = :program}>
      <Icon name={icons.scroll_text}/>"Program"
    </button>
    <button
      class="ghost icon"
      aria-label="How to play"
      data-tip="How to play"
      on.click={@open_sheet = :help}
    >
      <Icon name={icons.circle_question_mark}/>
    </button>
    <button
      class="ghost icon"
      aria-label="Music"
      aria-pressed={not band.is_muted}
      data-tip={if band.is_muted { "Turn the music on" } else { "Turn the music off" }}
      on.click={band.toggle_mute()}
    >
      <Icon name={if band.is_muted { icons.volume_x } else { icons.volume_2 }}/>
    </button>
  </header>
}
