// Who may see and do what. An export that takes `Staff` is for secretaries, who may see everything.
// It calls `check_oversees` before it arranges anything for a parish. The others get their rows
// from these functions, and don't test the user themselves. A `check_` function refuses a call, and
// a `may_` function tells a screen what to offer.
import calls
import server/backend { Staff, User }
import server/members { Member }
import server/private_rows
import ./promises
import ./roles { Role }
import ./state {
  Checker, Contact, EarlierReview, Parish, Reminder, Report, Review, ReviewKey, State, Treasurer,
}

pub fn is_secretary(user: User) -> Bool { user.role >= Role.secretary.rank() }
pub fn is_admin(user: User) -> Bool { user.role >= Role.admin.rank() }

pub fn treasurer(db: State, user: User) -> Treasurer {
  db.treasurers.get(user.id)
    else fail calls.forbidden("That's for treasurers whom the secretary has let in.")
}

// Whether someone keeps this parish's books now.
pub fn is_serving(db: State, user_id: Str, parish_id: Str) -> Bool {
  db.treasurers.get(user_id) is some(row) and row.is_serving and row.parish_id == parish_id
}

// Someone still belongs to their parish after handing over its books.
pub fn belongs_to(db: State, user_id: Str, parish_id: Str) -> Bool {
  db.home_of(user_id) == parish_id
}

// Whether the user is a secretary from outside this parish, and so may arrange its review or lower
// its band.
pub fn oversees(db: State, user: User, parish_id: Str) -> Bool {
  is_secretary(user) and not belongs_to(db, user.id, parish_id)
}

// The same test, for a mutation that takes `Staff`.
pub fn check_oversees(db: State, secretary_id: Str, parish_id: Str) {
  if belongs_to(db, secretary_id, parish_id) { fail own_parish_refusal(db, parish_id) }
}

fn own_parish_refusal(db: State, parish_id: Str) -> calls.CallError {
  name = db.parish(parish_id).name
  calls.forbidden("{name} is your own parish, so another secretary or admin has to do that.")
}

// For a mutation that takes `Staff`, since whoever is let in can confirm that parish's reviews.
pub fn check_may_let_in(secretary_id: Str, applicant_id: Str) {
  if applicant_id == secretary_id {
    fail calls.forbidden("Another secretary or admin has to let you in.")
  }
}

// Whether a secretary may record or undo a treasurer's handover. At their own parish, they may only
// record their own.
pub fn may_set_serving(db: State, secretary_id: Str, id: Str, is_serving: Bool) -> Bool {
  db.home_of(secretary_id) != db.home_of(id) or (id == secretary_id and not is_serving)
}

pub fn check_may_set_serving(db: State, secretary_id: Str, id: Str, is_serving: Bool) {
  if db.home_of(id) is some(parish_id) and not may_set_serving(db, secretary_id, id, is_serving) {
    fail own_parish_refusal(db, parish_id)
  }
}

// Returns a parish that the user may open and edit.
pub fn parish(db: State, user: User, id: Str) -> Parish {
  if not (is_secretary(user) or is_serving(db, user.id, id)) {
    fail calls.not_found("Only a parish's serving treasurers and the secretary can open it.")
  }

  db.parishes.get(id) else fail calls.not_found("There's no such parish.")
}

// ## Reviews
// Someone else's review gets the same answer as one that doesn't exist.

// A parish learns of its reviewer once they've accepted, so that anyone can decline discreetly.
pub fn may_read(db: State, user: User, key: ReviewKey, review: Review) -> Bool {
  is_secretary(user)
    or review.reviewer_id == user.id
    or (review.stage is not :asked and is_serving(db, user.id, key.1))
}

pub fn review_to_read(db: State, user: User, key: ReviewKey) -> Review {
  if db.reviews.get(key) is some(review) and may_read(db, user, key, review) { return review }
  fail calls.not_found("There's no such review. It may have been withdrawn.")
}

pub fn review_to_do(db: State, user_id: Str, key: ReviewKey) -> Review {
  if db.reviews.get(key) is some(review) and review.reviewer_id == user_id { return review }
  fail calls.not_found("That request has been withdrawn, or has lapsed.")
}

pub fn review_to_confirm(db: State, user_id: Str, key: ReviewKey) -> Review {
  if db.reviews.get(key) is some(review)
      and review.stage is not :asked
      and is_serving(db, user_id, key.1) {
    return review
  }

  fail calls.not_found("Your parish has no such review. It may have been withdrawn.")
}

pub fn review_for_secretary(_staff: Staff, db: State, key: ReviewKey) -> Review {
  db.reviews.get(key)
    else fail calls.not_found("That review has already been declined or withdrawn.")
}

// A reviewer can correct their report until the parish confirms, and hand in a first one after
// that.
pub fn may_report(db: State, user: User, key: ReviewKey, review: Review) -> Bool {
  review.reviewer_id == user.id and match review.stage {
    :asked => false
    :accepted | :reported => true
    :confirmed => not db.reports.has(key)
  }
}

pub fn may_confirm(db: State, user: User, key: ReviewKey, review: Review) -> Bool {
  review.stage is :accepted | :reported and is_serving(db, user.id, key.1)
}

pub fn may_remind(user: User, review: Review) -> Bool {
  review.stage is not :confirmed and is_secretary(user)
}

pub fn report(db: State, user: User, key: ReviewKey) -> Report? {
  claim if result is not none {
    db.reviews.row(key) is some(review)
      and (user.role >= Role.secretary.rank()
        or review.reviewer_id == user.id
        or promises.keeps_books(db, user.id, key.1))
  }

  if not may_read(db, user, key, try db.reviews.get(key)) { return none }
  stored = try db.reports.get(key)
  copy try stored.read(private_rows.read_as(key.1))
}

pub fn last_reminder(db: State, user: User, key: ReviewKey) -> Reminder? {
  if is_secretary(user) { db.reminders.get(key) } else { none }
}

// ## Dropping a review
// Its reviewer gives it back, or a secretary withdraws it. Either erases it, and then it counts for
// no rule.

// What a review's screen offers the user. The last two say why it's for another secretary to do.
pub type Dropping =
  | give_back
  | withdraw(is_past_year: Bool)
  | own_parish
  | own_past_review(why: Text)

// A reviewer declines a mere request from their first screen, so this doesn't offer that.
pub fn may_drop(db: State, user: User, key: ReviewKey, review: Review) -> Dropping? {
  if review.stage is :reported | :confirmed { return none }
  if is_own_past_review(db, user.id, key) { return :own_past_review(too_late_to_drop) }
  if review.stage is :accepted and review.reviewer_id == user.id { return :give_back }
  if oversees(db, user, key.1) { return :withdraw(key.0 < db.year) }
  if is_secretary(user) { :own_parish } else { none }
}

// For a mutation that has the review from `review_to_do`, or that also calls `check_oversees`.
pub fn check_may_drop(db: State, user_id: Str, key: ReviewKey, review: Review) {
  match review.stage {
    :asked | :accepted => {}
    :reported =>
      fail calls.invalid("That review's report has been handed in, so it stays on record.")
    :confirmed => fail calls.invalid("That review has been confirmed, so it stays on record.")
  }

  if is_own_past_review(db, user_id, key) { fail calls.forbidden(too_late_to_drop) }
}

// Whether someone accepted this review, for a year that's over. They can't drop it then, since that
// could win them a third year running.
fn is_own_past_review(db: State, user_id: Str, key: ReviewKey) -> Bool {
  key.0 < db.year and db.reviewer_of(key.0, key.1) == user_id
}

const too_late_to_drop = "A later year is open, so you can't give back or withdraw this review. Another secretary or admin has to."

// ## Earlier reviews

pub fn may_remove(db: State, user: User, parish_id: Str, review: EarlierReview) -> Bool {
  oversees(db, user, parish_id)
    and not review.is_confirmed
    and not db.is_checker(user.id, review.checker)
}

// For a mutation that takes `Staff`, before it records or removes one.
pub fn check_is_impartial(db: State, secretary_id: Str, parish_id: Str, checker: Checker) {
  check_oversees(db, secretary_id, parish_id)
  if db.is_checker(secretary_id, checker) {
    fail calls.forbidden("That review names you, so another secretary or admin has to do that.")
  }
}

// Anyone else gets the same answer whether or not there's anything to confirm.
pub fn check_answers_for(db: State, user_id: Str, parish_id: Str) {
  if not is_serving(db, user_id, parish_id) {
    fail calls.not_found("Only a parish's serving treasurers can answer for it.")
  }
}

// A secretary who was no treasurer may have joined the parish since they recorded its review.
pub fn check_recorder_is_outside(db: State, parish_id: Str, review: EarlierReview) {
  if review.checker is :treasurer(_) and belongs_to(db, review.recorder_id, parish_id) {
    fail calls.forbidden(
      "Whoever recorded this has since joined your parish, so another secretary or admin has to remove it and record it again."
    )
  }
}

// ## Contact details

pub fn contact_in_review(db: State, user: User, key: ReviewKey, id: Str) -> Contact? {
  claim if result is not none and user.role < Role.secretary.rank() {
    db.reviews.row(key) is some(review)
      and (review.stage is :accepted | :reported
        or (review.stage is :confirmed and key.0 >= db.year))
      and (review.reviewer_id == user.id or promises.keeps_books(db, user.id, key.1))
      and (review.reviewer_id == id or promises.keeps_books(db, id, key.1))
  }

  if shares_contact(db, user.id, user.role, key, id) { open_contact(db, id) } else { none }
}

// An email tells its reader no more than the review's screen would.
pub fn contact_in_mail(db: State, reader: Member, key: ReviewKey, id: Str) -> Contact? {
  if shares_contact(db, reader.id, reader.role, key, id) { open_contact(db, id) } else { none }
}

// The two sides of a review can reach each other once it has been accepted, until it's confirmed
// and a later year is open.
fn shares_contact(db: State, reader_id: Str, rank: Int, key: ReviewKey, id: Str) -> Bool {
  review = db.reviews.get(key) else return false
  if not (id == review.reviewer_id or is_serving(db, id, key.1)) { return false }
  if rank >= Role.secretary.rank() { return true }
  is_over = review.stage is :confirmed and key.0 < db.year
  review.stage is not :asked
    and not is_over
    and (reader_id == review.reviewer_id or is_serving(db, reader_id, key.1))
}

pub fn own_contact(db: State, user: User) -> Contact {
  open_contact(db, user.id) else panic("applying saves a treasurer's contact details")
}

pub fn contact_for_secretary(_staff: Staff, db: State, id: Str) -> Contact? { open_contact(db, id) }

fn open_contact(db: State, id: Str) -> Contact? {
  stored = try db.contacts.get(id)
  copy try stored.read(private_rows.read_as(stored.owner))
}
