// A secretary's reminder about a slow review, and the email that carries it.
import calls { Seen }
import json { Json }
import time
import zone
import server/backend { Staff, Tx }
import server/jobs
import server/members { Member }
import ./access
import ./account
import ./account_mail
import ./eligibility
import ./mail_settings { Mailer }
import ./notices { on_one_line }
import ./promises
import ./state { database, Contact, Reminder, Review, ReviewKey, Stage, State }
import ./summaries { Assignment }

// A reminder arranges nothing, so a secretary may send one for their own parish. Changes are saved
// one at a time, so if two people press at once, the second finds the first's and is refused.
export mutation send(staff: Staff, edit db: State, edit tx: Tx, seen: Seen<Assignment>) {
  spec shown = seen.value
  claim identical(db, State { ..old db, reminders: db.reminders })
  claim every other: ReviewKey {
    other == shown.key() or db.reminders.row(other) == (old db).reminders.row(other)
  }

  claim if succeeds {
    db.reminders.row(shown.key()) == Reminder { sender_id: old tx.user_id, sent_at: old tx.now }
      and not promises.is_blocked(old db, shown.key())
  }

  // `State.rules` can't tell a second reminder from the first if they're alike to the millisecond.
  claim if (old db).reminders.row(shown.key()) is some(last)
      and time.date(last.sent_at) == time.date(old tx.now) {
    fails
  }

  key = seen.value.key()
  review = access.review_for_secretary(staff, db, key)
  if review.stage is :confirmed {
    fail calls.invalid("That review has already been confirmed.")
  }

  seen.check_unchanged(summaries.assignment(db, key, review))

  name = account.name_of(db, review.reviewer_id)
  if eligibility.blocker(db, key, review) is some(obstacle) {
    fail calls.invalid(
      "That request is blocked, so {name} can't accept it. {obstacle.to_secretary}"
    )
  }

  // A disabled account gets no mail, even if it has been marked as serving again.
  recipients = next_to_act(db, key, review).filter(id => tx.members.get(id)?.disabled == false)
  if recipients.is_empty() {
    fail calls.invalid(
      if review.stage is :reported {
        "{db.parish(key.1).name} has no serving treasurer to remind."
      } else {
        "{name}'s account is disabled, so they can't be reminded."
      }
    )
  }

  if db.reminders.get(key) is some(last) and time.date(last.sent_at) >= time.date(tx.now) {
    sender = account.name_of(db, last.sender_id)
    fail calls.invalid(
      "{sender} has already sent a reminder today. Another can go after midnight, UTC."
    )
  }

  db.reminders.put(key, Reminder { sender_id: tx.user_id, sent_at: tx.now })
  for user_id in recipients {
    Reminders {}.add(edit tx, user_id, Queued {
      user_id,
      year: key.0,
      parish_id: key.1,
      sent_at: tx.now,
    })
  }
}

fn next_to_act(db: State, key: ReviewKey, review: Review) -> List<Text> {
  match review.stage {
    :asked | :accepted => [review.reviewer_id]
    :reported => db.serving_at(key.1)
    :confirmed => []
  }
}

// ## The email
// It's written at each try, since its reader may lose the right to someone's details while the
// relay is down.

data Queued { user_id: Text, year: Int, parish_id: Text, sent_at: Moment }

Queued is Json { is_saved = true }

data Reminders {}

Reminders is jobs.Queue {
  name = "reminders"
  Value = Queued
}

// Sends reminders until the server stops. `account_mail.send_links` logs any wrong setting.
pub fn mail_all() {
  (mailer, site_url) = account_mail.read_settings() catch _ { return }
  Reminders {}.run_calls(database, :one_peer, job => mail_one(mailer, site_url, job))
}

// If this fails, it's called again later.
fn mail_one(mailer: Mailer, site_url: Href, job: jobs.Job<Queued>) {
  Queued { user_id, year, parish_id, sent_at } = job.value
  reader = database.members().get(user_id) else return
  letter = letter_to(database.state(), reader, (year, parish_id), sent_at) else return
  link: Href = "{site_url}/reviews/{year}/{parish_id}"
  rest = "{letter.opening()}\n\n{letter.whom_to_ring()}\n\nSign in to see more: {link}"
  notices.deliver(mailer, reader, job.idempotency_key, letter.subject(), rest)
}

// `contact` is none if the reader hasn't accepted yet, unless they're a secretary.
pub data Person { name: Text, contact: Contact? }

// All that the email says. It's kept apart from the wording, so that secrecy.stet can follow it.
pub data Letter {
  year: Int,
  stage: Stage,
  parish_name: Text,
  reviewer_name: Text,
  sender_name: Text,
  due: time.Date?,
  other_side: List<Person>,
}

// Returns none if the reader no longer has the next step, or there has been a later reminder.
pub fn letter_to(db: State, reader: Member, key: ReviewKey, sent_at: Moment) -> Letter? {
  claim if result is not none {
    db.reviews.row(key) is some(review)
      and ((review.stage is :asked | :accepted and review.reviewer_id == reader.id)
        or (review.stage is :reported and promises.keeps_books(db, reader.id, key.1)))
  }

  (year, parish_id) = key
  (review, reminder) = (try db.reviews.get(key), try db.reminders.get(key))
  if reminder.sent_at != sent_at or not next_to_act(db, key, review).has(reader.id) { return none }

  others: List<Text> = if review.stage is :reported {
    [review.reviewer_id]
  } else {
    db.serving_at(parish_id)
  }

  Letter {
    year,
    stage: review.stage,
    parish_name: db.parish(parish_id).name,
    reviewer_name: account.name_of(db, review.reviewer_id),
    sender_name: account.name_of(db, reminder.sender_id),
    due: if year == db.year { db.district.due } else { none },
    other_side: others.map(id => Person {
      name: account.name_of(db, id),
      contact: access.contact_in_mail(db, reader, key, id),
    }),
  }
}

fn Letter.subject(self) -> Text {
  if @stage is :reported {
    "Reminder: please confirm {@reviewer_name}'s review of your {@year} accounts"
  } else {
    "Reminder: {@parish_name}'s {@year} accounts are waiting for you"
  }
}

fn Letter.opening(self) -> Text {
  origin = "{on_one_line(@sender_name)} sent you this reminder."
  due = @due else return origin
  "{origin} The review is due by {zone.format("%-d %B %Y", due.start_of_day())}."
}

fn Letter.whom_to_ring(self) -> Text {
  people = @other_side.map(person => person.line()).join("\n")
  if @stage is :reported { return "Your reviewer:\n{people}" }
  hosts = if @other_side.is_empty() {
    "The parish has no serving treasurer at the moment."
  } else {
    "The parish's books are kept by:\n{people}"
  }

  if @stage is not :asked { return hosts }
  "{hosts}\n\nPlease accept or decline. Once you accept, you can get in touch with each other."
}

fn Person.line(self) -> Text {
  contact = @contact else return on_one_line(@name)
  phone = if contact.phone.is_blank() { "" } else { ", {contact.phone}" }
  on_one_line("{@name}, {contact.email}{phone}")
}
