// The parts of an earlier review that several screens show.
import calls
import widgets/dialog
import widgets/toasts
import ../../src/earlier
import ../../src/summaries { EarlierSummary }
import ./band_views { BandTag }

pub view EarlierBadges(review: EarlierSummary) {
  <span class="row badges">
    <span class="badge">"Before the app"</span>
    if review.is_confirmed {
      <span class="badge success">"Confirmed"</span>
    } else {
      <span class="badge hue-1">"Waiting"</span>
    }
  </span>
}

pub view RemoveButton(review: EarlierSummary) {
  live decision = calls.deciding_on(review)

  fn remove() {
    question = "Remove {review.checker_name}'s {review.year} review of {review.parish_name}?"
    if await dialog.confirm(question, accept: "Remove it", is_destructive: true) {
      await Server.earlier.remove(@decision.seen)
    }
  }

  <button class="small" aria-label="Remove the {review.year} review" on.click={await remove()}>
    "Remove"
  </button>
}

// Asks the parish to confirm an earlier review, or to say that it's wrong.
pub view EarlierQuestion(review: EarlierSummary) {
  live decision = calls.deciding_on(review)

  fn confirm() {
    question = "Confirm that {review.checker_name} reviewed your {review.year} accounts?"
    detail = "That includes the parish's band then, which is given as {review.band.label}. This can't be undone."
    if await dialog.confirm(question, detail: detail, accept: "Yes, that's right") {
      await Server.earlier.confirm(@decision.seen)
      toasts.show("Thank you. The review is confirmed.", kind: :success)
    }
  }

  fn dispute() {
    question = "Is the {review.year} review recorded wrongly?"
    detail = "It will be removed, and whoever recorded it will be told."
    if await dialog.confirm(
      question,
      detail: detail,
      accept: "Yes, it's wrong",
      is_destructive: true,
    ) {
      await Server.earlier.dispute(@decision.seen)
    }
  }

  <div class="card stack attention to-confirm">
    <h2>"Did {review.checker_name} review your {review.year} accounts?"</h2>
    <p>
      "Before the app · "
      if review.checker is :outside(_) { "Outside examiner · " }
      "{review.parish_name} was then "
      <BandTag band={review.band}/>
    </p>
    <div class="row">
      <button
        class="primary"
        aria-label="Confirm the {review.year} review"
        on.click={await confirm()}
      >
        "Confirm"
      </button>
      <button aria-label="That's wrong for {review.year}" on.click={await dispute()}>
        "That's wrong"
      </button>
    </div>
  </div>
}
