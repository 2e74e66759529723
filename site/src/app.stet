import ./card
import ./evening
import ./stage { Caption, Stage }
import ./stave { Stave }

view Page() {
  <div class="page light venue-{evening.listing.venue.name}">
    <header class="masthead"><h1>"Two Left Feet"</h1></header>
    <main>
      <div class="stage"><Stage/><Caption/></div>
      <div class="dance-card">
        <card.Heading/>
        <Stave/>
        <card.Couples/>
        <card.Message/>
        <card.Controls/>
      </div>
    </main>
  </div>
}
