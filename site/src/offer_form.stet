// The form in which a treasurer offers to review.
import editing { Draft }
import widgets/toasts
import ../../src/offers { Offer }
import ./layout { Field }

pub view OfferForm(offer: Offer, year: Int) {
  var draft = Draft.of(offer)

  <form
    class="card"
    class.attention={offer.places == 0}
    edits={edit @draft}
    key={year}
    on.submit={
      await Server.offers.update(year, form)
      toasts.show("Your offer is saved.", kind: :success)
    }
  >
    <h2>"Your offer"</h2>
    if offer.places == 0 { <p>"Nobody can ask you to review until you offer to."</p> }
    <label>
      "How many parishes could you review?"
      <select value={edit @draft.places}>
        <option value="0">"None for now"</option>
        for count in 1..=4 { <option value="{count}">"Up to {count} a year"</option> }
      </select>
    </label>
    <label>
      <input type="checkbox" checked={edit @draft.is_stopping}/>
      "I'm stopping after the {year} accounts"
    </label>
    <Field label="Your phone number (optional)" type="tel" value={edit @draft.phone}/>
    <footer><button class.primary={offer.places == 0}>"Save my offer"</button></footer>
  </form>
}
