import icons { Icon }
import ./card
import ./chooser { Chooser }
import ./evening
import ./stage { Caption, Stage }
import ./stave { Stave }

view Page() {
  var is_choosing = false

  <div class="page light venue-{evening.listing.venue.name}">
    <title>"{evening.listing.title} · Two Left Feet"</title>
    <header class="masthead">
      <h1>"Two Left Feet"</h1>
      <button class="ghost" on.click={@is_choosing = true}>
        <Icon name={icons.scroll_text}/>"Program"
      </button>
    </header>
    <main>
      <div class="stage"><Stage/><Caption/></div>
      <div class="dance-card">
        <card.Heading/>
        <Stave/>
        <card.Couples/>
        <card.Message/>
        <card.Controls/>
      </div>
    </main>
    if @is_choosing { <Chooser on.close={@is_choosing = false}/> }
  </div>
}
