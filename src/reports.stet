// One review in full, and the report that its reviewer hands in.
import calls { Edit }
import time
import server/backend { Now, Tx, User }
import server/private_rows { Private }
import ../share/checklist { Check, Finding }
import ./access { Dropping }
import ./account
import ./notices
import ./state { LongNote, Report, Review, ReviewKey, State }
import ./summaries { Summary }

// `finding` is none until a report is handed in.
pub data ReportForm { checked: List<Check> = [], finding: Finding? = none, notes: LongNote = "" }

pub data ContactCard { key id: Text, name: Text, email: Text, phone: Text, is_reviewer: Bool }

pub data LastReminder { sender_name: Text, sent_at: Moment }

pub data FullReview {
  summary: Summary,
  due: time.Date?,
  contacts: List<ContactCard>,
  report: ReportForm,
  last_reminder: LastReminder?,
  may_report: Bool,
  may_confirm: Bool,
  may_remind: Bool,
  dropping: Dropping?,
}

export query one(user: User, db: State, now: Now, year: Int, parish_id: Text) -> FullReview {
  key: ReviewKey = (year, parish_id)
  review = access.review_to_read(db, user, key)
  hosts = db.serving_at(parish_id)

  // The proofs in secrecy.stet can follow a secret through `map`, but not through `filter_map`.
  cards = ([copy review.reviewer_id] + hosts).map(id => card_of(db, user, key, review, id))
  FullReview {
    summary: summaries.summary(db, key, review, now),
    due: if year == db.year { db.district.due } else { none },
    contacts: cards.filter_map(card => copy card),
    report: form_of(access.report(db, user, key)),
    last_reminder: access.last_reminder(db, user, key).map(it => LastReminder {
      sender_name: account.name_of(db, it.sender_id),
      sent_at: it.sent_at,
    }),
    may_report: access.may_report(db, user, key, review),
    may_confirm: access.may_confirm(db, user, key, review),
    may_remind: access.may_remind(user, review),
    dropping: access.may_drop(db, user, key, review),
  }
}

fn card_of(db: State, user: User, key: ReviewKey, review: Review, id: Str) -> ContactCard? {
  contact = try access.contact_in_review(db, user, key, id)
  ContactCard {
    id,
    name: account.name_of(db, id),
    email: contact.email,
    phone: contact.phone,
    is_reviewer: id == review.reviewer_id,
  }
}

fn form_of(saved: Report?) -> ReportForm {
  Report { checked, finding, notes } = saved else return ReportForm {}
  ReportForm { checked, finding, notes }
}

// The reviewer can correct their report until the parish confirms. A first one can come even after
// that, or a parish could keep concerns off the record by confirming at once.
export mutation hand_in(
  user: User,
  edit db: State,
  edit tx: Tx,
  year: Int,
  parish_id: Text,
  change: Edit<ReportForm>,
) -> ReportForm {
  key: ReviewKey = (year, parish_id)
  review = access.review_to_do(db, tx.user_id, key)
  if review.stage is :asked { fail calls.invalid("Accept the request first.") }
  is_first = not db.reports.has(key)
  if review.stage is :confirmed and not is_first {
    fail calls.invalid("The parish has confirmed this review, so its report can't be changed.")
  }

  report = checked_report(change.over(form_of(access.report(db, user, key))))
  db.reports.put(key, Private(parish_id, copy report))
  if review.stage is not :confirmed {
    db.reviews.put(key, Review { ..review, stage: :reported, since: tx.now })
  }

  if is_first {
    name = account.name_of(db, tx.user_id)
    notices.tell_parish(
      db,
      edit tx,
      parish_id,
      "Please read {name}'s report on your {year} accounts",
    )
  }

  form_of(report)
}

fn checked_report(typed: ReportForm) -> Report {
  finding = typed.finding else fail calls.invalid("Say what you found.", field: "finding")
  if finding is not :in_order and typed.notes.is_blank() {
    fail calls.invalid("Tell the parish what to look into.", field: "notes")
  }

  Report { checked: Check.all.filter(it => typed.checked.has(it)), finding, notes: typed.notes }
}
