// Proves that a report, someone's contact details, a reason for declining or a reminder makes no
// difference to what an outsider's queries return, and that a reminder's email gives away neither
// of the first two. Nothing calls this code, and main.stet imports it only so that it's proved. Who
// counts as an outsider is said here without the help of access.stet.
import calls { CallError }
import error
import server/backend { Now, User }
import server/members { Member }
import server/private_rows { Private }
import ./access
import ./account
import ./applications
import ./district
import ./home
import ./offers
import ./parishes
import ./promises
import ./reminders
import ./reports
import ./reviews
import ./roles { Role }
import ./state { Contact, Note, Reminder, Report, ReviewKey, State }
import ./summaries

// Every query that doesn't take `Staff`. Add a case for each new one.
pub type Query =
  | me
  | joining
  | overview
  | home
  | offer
  | reviews
  | parish(id: Text)
  | review(year: Int, parish_id: Text)

type Reply =
  | me(account.Me)
  | joining(applications.Joining)
  | overview(district.Overview)
  | home(home.Home?)
  | offer(offers.Offer?)
  | reviews(List<summaries.Summary>)
  | parish(parishes.FullParish)
  | review(reports.FullReview)
  | refused(CallError)
  | failed(error.Error)

fn reply_to(user: User, db: State, now: Now, query: Query) -> Reply fails nothing {
  {
    match query {
      :me => Reply.me(account.me(user, db))
      :joining => Reply.joining(applications.joining(user, db))
      :overview => Reply.overview(district.overview(user, db))
      :home => Reply.home(home.mine(user, db, now))
      :offer => Reply.offer(offers.mine(user, db))
      :reviews => Reply.reviews(reviews.mine(user, db, now))
      :parish(id) => Reply.parish(parishes.one(user, db, now, id))
      :review(year, parish_id) => Reply.review(reports.one(user, db, now, year, parish_id))
    }
  } catch refusal {
    match refusal {
      CallError(why) => Reply.refused(why)
      error.Error(why) => Reply.failed(why)
    }
  }
}

pub fn reason_is_hidden(
  user: User,
  edit db: State,
  now: Now,
  query: Query,
  key: (Int, Text, Text),
  other: Note?,
) -> ProofOnly<Bool> fails nothing {
  claim result

  before = reply_to(user, db, now, query)
  if other is some(reason) { db.declines.put(key, reason) } else { db.declines.remove(key) }
  proof_only(identical(before, reply_to(user, db, now, query)))
}

pub fn report_is_hidden(
  user: User,
  edit db: State,
  now: Now,
  query: Query,
  key: ReviewKey,
  other: Private<Report>?,
) -> ProofOnly<Bool> fails nothing {
  claim result

  if is_secretary(user) or is_in_review(db, user.id, key) { return proof_only(true) }
  before = reply_to(user, db, now, query)
  if other is some(report) { db.reports.put(key, report) } else { db.reports.remove(key) }
  proof_only(identical(before, reply_to(user, db, now, query)))
}

pub fn contact_is_hidden(
  user: User,
  edit db: State,
  now: Now,
  query: Query,
  id: Text,
  other: Private<Contact>,
) -> ProofOnly<Bool> fails nothing {
  claim result

  if is_secretary(user) or user.id == id { return proof_only(true) }
  if query is :review(year, parish_id)
      and is_current(db, (year, parish_id))
      and is_in_review(db, user.id, (year, parish_id))
      and is_in_review(db, id, (year, parish_id)) {
    return proof_only(true)
  }

  before = reply_to(user, db, now, query)
  spec unchanged = db
  db.contacts.put(id, other)
  prove if query is :review(year, parish_id) {
    every person: Text {
      identical(
        access.contact_in_review(unchanged, user, (year, parish_id), person),
        access.contact_in_review(db, user, (year, parish_id), person),
      )
    }
  }

  proof_only(identical(before, reply_to(user, db, now, query)))
}

pub fn reminder_is_hidden(
  user: User,
  edit db: State,
  now: Now,
  query: Query,
  key: ReviewKey,
  other: Reminder?,
) -> ProofOnly<Bool> fails nothing {
  claim result

  if is_secretary(user) { return proof_only(true) }
  before = reply_to(user, db, now, query)
  if other is some(reminder) { db.reminders.put(key, reminder) } else { db.reminders.remove(key) }
  proof_only(identical(before, reply_to(user, db, now, query)))
}

pub fn letter_quotes_no_report(
  reader: Member,
  edit db: State,
  key: ReviewKey,
  sent_at: Moment,
  report_key: ReviewKey,
  other: Private<Report>,
) -> ProofOnly<Bool> fails nothing {
  claim result

  before = reminders.letter_to(db, reader, key, sent_at)
  db.reports.put(report_key, other)
  proof_only(identical(before, reminders.letter_to(db, reader, key, sent_at)))
}

pub fn letter_hides_contact(
  reader: Member,
  edit db: State,
  key: ReviewKey,
  sent_at: Moment,
  id: Text,
  other: Private<Contact>,
) -> ProofOnly<Bool> fails nothing {
  claim result

  if reader.role >= Role.secretary.rank()
      or (is_current(db, key) and is_in_review(db, reader.id, key) and is_in_review(db, id, key)) {
    return proof_only(true)
  }

  before = reminders.letter_to(db, reader, key, sent_at)
  db.contacts.put(id, other)
  proof_only(identical(before, reminders.letter_to(db, reader, key, sent_at)))
}

fn is_secretary(user: User) -> Bool { user.role >= Role.secretary.rank() }

// Whether a review is under way, or has been confirmed for the year that's still open.
fn is_current(db: State, key: ReviewKey) -> Bool {
  match db.reviews.get(key)?.stage {
    none | some(:asked) => false
    some(:accepted | :reported) => true
    some(:confirmed) => key.0 >= db.year
  }
}

// Whether someone is its reviewer, or keeps the books of its parish.
fn is_in_review(db: State, id: Str, key: ReviewKey) -> Bool {
  review = db.reviews.get(key) else return false
  review.reviewer_id == id
    or (db.treasurers.get(id) is some(row) and row.is_serving and row.parish_id == key.1)
}
