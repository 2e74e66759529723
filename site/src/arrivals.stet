// A dance begins afresh at each new address, however the player came to it.
import router
import ./address
import ./aiming
import ./evening
import ./takeover { take_over }

pub task follow_address {
  restart on router.url

  evening.begin(address.listing(), address.tempo())
  aiming.drop_missing_rings()
  take_over(:new_dance)
  router.replace(evening.listing.billing.address(evening.tempo))
}

// The dance's title and its calls left are at the top.
task scroll_to_top {
  restart on router.url

  // The router may put the page's old scroll back, as it does for Back, so this comes after it.
  _ = await Window.next_frame()
  for id in ["html", "card"] { Window.scroll(id, 0, 0) }
}
