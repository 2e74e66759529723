import ./evening
import ./stage { Caption, Stage }

view Page() {
  <div class="page light venue-{evening.listing.venue.name}">
    <header class="masthead"><h1>"Two Left Feet"</h1></header>
    <main>
      <div class="stage"><Stage/><Caption/></div>
    </main>
  </div>
}
