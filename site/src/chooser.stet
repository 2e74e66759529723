// The program, from which any dance can be chosen.
import icons { Icon }
import widgets/dialog
import ./address
import ./evening
import ./program { Listing, listings }
import ./rating { Rating }
import ./scorebook
import ./venues { Venue }

pub view Chooser(on.close) {
  <dialog.Dialog class="chooser" aria-label="The program" on.close={on.close()}>
    <header>
      <h2>"The program"</h2>
      <p>"{scorebook.total} of {listings.size * 3} stars"</p>
      <button class="ghost icon" aria-label="Close" on.click={on.close()}>
        <Icon name={icons.x}/>
      </button>
    </header>
    <BriskSwitch/>
    <div class="venues">
      for venue in Venue.all {
        <div>
          <h3><Sketch venue={venue}/>{venue.title}</h3>
          for listing in listings if listing.venue == venue key listing.number() {
            <DanceLink listing={listing} on.choose={on.close()}/>
          }
        </div>
      }
    </div>
    <footer>
      <p>"Still on your feet? The fiddler can make one up."</p>
      <button
        class="primary"
        on.click={
          address.go_to_encore(evening.listing.number())
          on.close()
        }
      >
        <Icon name={icons.dices}/>"Play an encore"
      </button>
    </footer>
  </dialog.Dialog>
}

// This only changes the address, which starts the dance afresh as any new address does.
view BriskSwitch() {
  <div class="brisk">
    <label>
      <input
        type="checkbox"
        role="switch"
        checked={evening.tempo == :brisk}
        on.change={address.change_tempo(
          evening.listing.billing,
          if checked { :brisk } else { :usual },
        )}
      />
      "Brisk tunes"
    </label>
  </div>
}

view DanceLink(listing: Listing, on.choose) {
  is_current = listing.billing == evening.listing.billing

  <a
    href={listing.billing.address(evening.tempo)}
    aria-current={if is_current { "page" }}
    autofocus={is_current}
    on.click={on.choose()}
  >
    <span class="place">{listing.number()}</span>
    <span class="title">{listing.title}</span>
    <Rating stars={scorebook.stars(listing)}/>
  </a>
}

view Sketch(venue: Venue) {
  plan = venue.plan()

  <svg viewBox={plan.view_box()} aria-hidden="true">
    for ring, circle in plan.circles key ring {
      <circle cx={circle.center.x} cy={circle.center.y} r={circle.radius}/>
    }
  </svg>
}
