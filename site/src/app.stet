import icons { Icon }
import widgets/tooltips
import ./band
import ./card
import ./chooser { Chooser }
import ./evening
import ./scenery { Scenery }
import ./speaker { Speaker, WebAudio }
import ./stage { Caption, Stage }
import ./stave { Stave }

with Speaker = WebAudio {}

view Page() {
  var is_choosing = false

  <div class="page light">
    <title>"{evening.listing.title} · Two Left Feet"</title>
    <header class="masthead">
      <h1>"Two Left Feet"</h1>
      <button class="ghost" on.click={@is_choosing = true}>
        <Icon name={icons.scroll_text}/>"Program"
      </button>
      <button
        class="ghost icon"
        aria-label="Music"
        aria-pressed={not band.is_muted}
        data-tip={if band.is_muted { "Turn the music on" } else { "Turn the music off" }}
        on.click={band.toggle_mute()}
      >
        <Icon name={if band.is_muted { icons.volume_x } else { icons.volume_2 }}/>
      </button>
    </header>
    <main>
      <Scenery><Stage/><Caption/></Scenery>
      <div class="dance-card">
        <card.Heading/>
        <Stave/>
        <card.Couples/>
        <card.Message/>
        <card.Controls/>
      </div>
    </main>
    <tooltips.Tooltips/>
    if @is_choosing { <Chooser on.close={@is_choosing = false}/> }
  </div>
}
