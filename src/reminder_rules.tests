// These tests break each rule on purpose, as a mutation with a bug might. Each change is made at
// midnight, UTC.
import ./state { Reminder, Review, broken_rule, force, sample_state, set_offer }

const midnight = Moment.epoch()
const by_sue = Reminder { sender_id: "sue", sent_at: midnight }

// Ann was asked for Box two days ago.
fn asked_state() -> State {
  var db = sample_state()
  request = Review {
    reviewer_id: "ann",
    asker_id: "sue",
    band: :small,
    stage: :asked,
    since: midnight - 48h,
  }

  db.reviews.put((2026, "box"), request)
  db
}

fn rule_against_sending(before: State, user_id: Str, reminder: Reminder) -> Text? {
  broken_rule(before, user_id, db => db.reminders.put((2026, "box"), reminder))
}

test "only a secretary sends a reminder, in their own name and with the true time" {
  expect rule_against_sending(asked_state(), "sue", by_sue) is none
  (user_id, sender_id, sent_at) = each(
    ("ann", "ann", midnight),
    ("bo", "sue", midnight),
    ("sue", "bo", midnight),
    ("sue", "sue", midnight - 24h),
  )
  expect rule_against_sending(asked_state(), user_id, Reminder { sender_id, sent_at })
    == "only a secretary sends a reminder"
}

test "a reminder has to be on a later day than the last, even if the clock was set back" {
  var db = asked_state()
  db.reminders.put((2026, "box"), Reminder { sender_id: "sam", sent_at: midnight - 1ms })
  expect rule_against_sending(db, "sue", by_sue) is none

  sent_at = midnight + each(0s, 23h, 48h)
  db.reminders.put((2026, "box"), Reminder { sender_id: "sam", sent_at })
  expect rule_against_sending(db, "sue", by_sue) == "a review gets one reminder a day"
}

test "a reminder needs a review that isn't confirmed, and leaves it as it was" {
  rule = "a reminder leaves an unconfirmed review as it was"
  var before = sample_state()
  expect rule_against_sending(before, "sue", by_sue) == rule
  force(edit before, 2026, "box", "ann", :confirmed)
  expect rule_against_sending(before, "sue", by_sue) == rule

  broken = broken_rule(asked_state(), "sue", db => {
    db.reminders.put((2026, "box"), by_sue)
    _ = db.reviews.update((2026, "box"), review => { review.since = midnight })
  })

  expect broken == rule
}

test "a reminder goes when its review does, and no sooner" {
  rule = "a reminder is remembered for as long as its review"
  var before = asked_state()
  set_offer(edit before, "cy", 1)
  before.reminders.put((2026, "box"), by_sue)
  expect broken_rule(before, "sue", db => db.reminders.remove((2026, "box"))) == rule
  expect broken_rule(before, "sue", db => db.reviews.remove((2026, "box"))) == rule
  expect broken_rule(before, "sue", db => force(edit db, 2026, "box", "cy", :asked)) == rule

  expect broken_rule(before, each("sue", "ann"), db => db.drop_review((2026, "box"))) is none
  broken = broken_rule(before, "sue", db => {
    db.drop_review((2026, "box"))
    force(edit db, 2026, "box", "cy", :asked)
  })

  expect broken is none
}
