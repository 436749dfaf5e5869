// The parts of an earlier review that several screens show.
import calls
import widgets/dialog
import ../../src/earlier
import ../../src/summaries { EarlierSummary }

pub view EarlierBadges(review: EarlierSummary) {
  <span class="row badges">
    <span class="badge">"Before the app"</span>
    if review.is_confirmed {
      <span class="badge success">"Confirmed"</span>
    } else {
      <span class="badge hue-1">"Waiting"</span>
    }
  </span>
}

pub view RemoveButton(review: EarlierSummary) {
  live decision = calls.deciding_on(review)

  fn remove() {
    question = "Remove {review.checker_name}'s {review.year} review of {review.parish_name}?"
    if await dialog.confirm(question, accept: "Remove it", is_destructive: true) {
      await Server.earlier.remove(@decision.seen)
    }
  }

  <button class="small" aria-label="Remove the {review.year} review" on.click={await remove()}>"Remove"</button>
}
