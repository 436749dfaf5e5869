// A treasurer's first screen. Anyone else is sent on to theirs.
import calls
import router
import ../../src/account
import ../../src/district
import ../../src/home { OwnParish }
import ../../src/offers
import ../../src/reviews
import ../../src/summaries { EarlierSummary, Summary }
import ./band_views { BandTag }
import ./earlier_views { EarlierBadges, EarlierQuestion }
import ./ladder { Ladder }
import ./layout { Shell }
import ./offer_form { OfferForm }
import ./review_views { ConfirmButton, DeclineButton, StageBadge, year_line }

view HomeScreen() at "/" in Shell {
  live me = await Server.account.me()
  live overview = await Server.district.overview()
  live mine = await Server.home.mine()
  live offer = await Server.offers.mine()
  live my_reviews = await Server.reviews.mine()

  task send_on {
    run while @me.parish_id is none

    if @me.is_secretary { router.replace("/parishes") } else { router.replace("/join") }
  }

  <title>"My reviews"</title>
  if @mine is some(mine) and @offer is some(offer) {
    <header><hgroup><h1>"My reviews"</h1><p>{year_line(@overview)}</p></hgroup></header>
    <div class="main-and-side">
      <div class="stack">
        for request in @my_reviews if request.assignment.stage is :asked {
          <Request review={request}/>
        }
        for review in mine.to_confirm { <EarlierQuestion review={review}/> }
        if mine.parish is some(parish) { <OwnParishCard parish={parish} year={@overview.year}/> }
        <ReviewList
          taken={@my_reviews.filter(it => it.assignment.stage is not :asked)}
          earlier={mine.earlier}
        />
      </div>
      <div class="stack">
        <Ladder rungs={mine.ladder}/>
        <OfferForm offer={offer} year={@overview.year}/>
      </div>
    </div>
  }
}

view Request(review: Summary) {
  live decision = calls.deciding_on(review.assignment)

  <div class="card stack request" class.attention={review.blocker is none}>
    <h2>"Would you review {review.parish_name}?"</h2>
    <p><BandTag band={review.assignment.band}/>" · {review.assignment.year} accounts"</p>
    if review.blocker is some(blocker) {
      <p class="alert warning">{blocker.to_reviewer}</p>
      <div>
        <button on.click={await Server.reviews.decline(@decision.seen, "")}>
          "Clear this request"
        </button>
      </div>
    } else {
      <div class="row">
        <button
          class="primary"
          aria-label="Accept {review.parish_name}"
          on.click={await Server.reviews.accept(@decision.seen)}
        >
          "Accept"
        </button>
        <DeclineButton review={review} label="Decline"/>
      </div>
    }
  </div>
}

view OwnParishCard(parish: OwnParish, year: Int) {
  <div
    class="card stack own-parish"
    class.attention={parish.reviews.any(it => it.assignment.stage is :reported)}
  >
    <h2>"Who checks " <a href="/parishes/{parish.id}">{parish.name}</a></h2>
    if parish.examiner is some(examiner) {
      <p>"{examiner} is examining your {year} accounts."</p>
    } else if not parish.reviews.any(it => it.assignment.year == year) {
      <p class="muted">"The secretary is finding someone for your {year} accounts."</p>
    }
    <ul class="list">
      for review in parish.reviews {
        <li>
          <div>
            <a href="/reviews/{review.assignment.year}/{parish.id}">{review.reviewer_name}</a>
            <small>"{review.assignment.year} accounts"</small>
          </div>
          <StageBadge review={review}/>
          match review.assignment.stage {
            :accepted => <ConfirmButton review={review}/>
            :reported => <a
              class="button primary"
              href="/reviews/{review.assignment.year}/{parish.id}"
            >
              "Read the report"
            </a>
            else => {}
          }
        </li>
      }
    </ul>
  </div>
}

view ReviewList(taken: List<Summary>, earlier: List<EarlierSummary>) {
  <div class="card stack taken">
    <h2>"Whose books you check"</h2>
    if taken.is_empty() and earlier.is_empty() {
      <p class="muted">"The reviews that you accept will be listed here."</p>
    }
    <ul class="list">
      for review in taken {
        assignment = review.assignment
        <li>
          <div>
            <a href="/reviews/{assignment.year}/{assignment.parish_id}">{review.parish_name}</a>
            <small><BandTag band={assignment.band}/>" · {assignment.year} accounts"</small>
          </div>
          <StageBadge review={review}/>
        </li>
      }
      for review in earlier {
        <li>
          <div>
            {review.parish_name}
            <small><BandTag band={review.band}/>" · {review.year} accounts"</small>
          </div>
          <EarlierBadges review={review}/>
        </li>
      }
    </ul>
  </div>
}
