// Keeps the player's stars in the browser.
import storage
import ./program { Listing, listings }
import ./progress { Progress, Stars, salvage }

const storage_key = "two-left-feet.progress"

// `saved` can't read text that has any damage, so it keeps that aside before replacing it. That's
// why it does all the saving, and `salvaged` is only read.
live saved = storage.slot(storage_key, Progress())
live salvaged = storage.slot(storage_key, Progress(), from_text: salvage)
live kept = @saved.found else @salvaged.value

pub live total = listings.sum(listing => stars(listing))

pub fn stars(listing: Listing) -> Stars {
  if listing.billing is :recorded(_, id) { @kept.stars(id) } else { 0 }
}

// An encore's stars aren't kept.
pub fn award(listing: Listing, earned: Stars) {
  :recorded(_, id) = listing.billing else return
  known = @kept
  @saved.change(it => {
    // Damaged text comes here as no stars at all.
    if it == Progress() { it = copy known }
    it.award(id, earned)
  })
}

// The first dance that hasn't been won, or else the first of all.
pub fn first_unfinished() -> Listing {
  listings.first_where(listing => stars(listing) == 0) else listings[0]
}
