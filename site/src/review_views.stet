// The parts of a review that several screens show.
import calls
import locale
import widgets/dialog
import widgets/toasts
import ../../src/state { Stage }
import ../../src/summaries { Summary }
import ../../src/district { Overview }
import ../../src/reviews

pub table stage_label(stage: Stage) -> Str {
  :asked     => "Asked"
  :accepted  => "Under way"
  :reported  => "Awaiting confirmation"
  :confirmed => "Confirmed"
}

pub view StageBadge(review: Summary) {
  <Badges stage={review.assignment.stage} is_overdue={review.is_overdue}/>
}

pub view Badges(stage: Stage, is_overdue: Bool) {
  <span class="row badges">
    <span
      class="badge"
      class.success={stage is :confirmed}
      class.hue-1={stage is :accepted | :reported}
    >
      {stage_label(stage)}
    </span>
    if is_overdue { <span class="badge danger">"Overdue"</span> }
  </span>
}

pub fn day_of(moment: Moment) -> Text {
  locale.local_date(moment).map(day => locale.date(day, :long)) else ""
}

// As in "Wensum Deanery · 2026 accounts · due by May 31, 2027".
pub fn year_line(overview: Overview) -> Text {
  deadline = overview.details.due.map(day => " · due by {locale.date(day, :long)}") else ""
  "{overview.details.name} · {overview.year} accounts{deadline}"
}

pub view ConfirmButton(review: Summary) {
  live decision = calls.deciding_on(review.assignment)

  fn confirm() {
    question =
      "Has {review.reviewer_name} finished reviewing your {review.assignment.year} accounts?"
    detail = "It goes on their record, and may open a larger band to them. This can't be undone."
    if await dialog.confirm(
      question,
      detail: detail,
      accept: "Yes, it's done",
      decline: "Not yet",
    ) {
      await Server.reviews.confirm(@decision.seen)
      toasts.show("Thank you. The review is confirmed.", kind: :success)
    }
  }

  <button class="primary" on.click={await confirm()}>"Confirm it's done"</button>
}

// Turns down a request, or gives back a review that was accepted.
pub view DeclineButton(review: Summary, label: Str, on.declined) {
  live decision = calls.deciding_on(review.assignment)
  var is_asking = false

  <button aria-label="{label} {review.parish_name}" on.click={@is_asking = true}>{label}</button>
  if @is_asking {
    <dialog.Dialog aria-label={label} on.close={@is_asking = false}>
      <form
        on.submit={
          await Server.reviews.decline(@decision.seen, form)
          await on.declined()
        }
      >
        <h2>"Not reviewing {review.parish_name}?"</h2>
        <label>
          "Reason (optional)"
          <input name="reason" autocomplete="off" autofocus/>
        </label>
        <p class="muted">"Only the secretary sees this. They'll look for someone else."</p>
        <footer>
          <button type="button" on.click={@is_asking = false}>"Cancel"</button>
          <button class="primary">"Tell the secretary"</button>
        </footer>
      </form>
    </dialog.Dialog>
  }
}
