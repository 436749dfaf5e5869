// A treasurer's first screen. Anyone else is sent on to theirs.
import router
import ../../src/account
import ../../src/district
import ../../src/offers
import ./layout { Shell }
import ./offer_form { OfferForm }

view HomeScreen() at "/" in Shell {
  live me = await Server.account.me()
  live overview = await Server.district.overview()
  live offer = await Server.offers.mine()

  task send_on {
    run while @me.parish_id is none

    if @me.is_secretary { router.replace("/parishes") } else { router.replace("/join") }
  }

  <title>"My reviews"</title>
  if @offer is some(offer) {
    <header><h1>"My reviews"</h1></header>
    <OfferForm offer={offer} year={@overview.year}/>
  }
}
