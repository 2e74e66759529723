// Keeps the player's stars in the browser.
import storage
import ./program { Listing, listings }
import ./progress { Progress, Stars }

live saved = storage.slot("two-left-feet.progress", Progress())

pub live total = listings.sum(listing => stars(listing))

pub fn stars(listing: Listing) -> Stars {
  if listing.billing is :recorded(_, id) { @saved.value.stars(id) } else { 0 }
}

// An encore's stars aren't kept.
pub fn award(listing: Listing, earned: Stars) {
  if listing.billing is :recorded(_, id) { @saved.change(it => it.award(id, earned)) }
}

// The first dance that hasn't been won, or else the first of all.
pub fn first_unfinished() -> Listing {
  listings.first_where(listing => stars(listing) == 0) else listings[0]
}
