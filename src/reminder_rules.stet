// The rules about reminders, which `State.rules` tests after every change.
import time
import ./rules { Actor }
import ./state { State }

// It's saved under their own name, and with the true time.
pub fn sent_by_a_secretary(before: State, after: State, actor: Actor, moment: Moment) -> Bool {
  after.reminders.all_changes(before.reminders, (_, _, now) => {
    reminder = now else return true
    actor.is_secretary and reminder.sender_id == actor.id and reminder.sent_at == moment
  })
}

pub fn one_a_day(before: State, after: State) -> Bool {
  after.reminders.all_changes(before.reminders, (_, was, now) => {
    (some(last), some(next)) = (was, now) else return true
    time.date(last.sent_at) < time.date(next.sent_at)
  })
}

pub fn leaves_review_alone(before: State, after: State) -> Bool {
  after.reminders.all_changes(before.reminders, (key, _, now) => {
    if now is none { return true }
    review = before.reviews.get(key) else return false
    review.stage is not :confirmed and after.reviews.get(key) == review
  })
}

// If it went sooner, a second could follow on the same day. If it stayed longer, the parish's next
// reviewer would inherit it.
pub fn lasts_with_review(before: State, after: State, moment: Moment) -> Bool {
  stays = after.reminders.all_changes(before.reminders, (key, _, now) => {
    review = after.reviews.get(key) else return true
    is_asked_afresh = review.stage is :asked and review.since == moment
    now is not none or is_asked_afresh
  })

  stays
    and after.reviews.all_changes(
      before.reviews,
      (key, was, now) => was?.reviewer_id == now?.reviewer_id or not after.reminders.has(key),
    )
}
