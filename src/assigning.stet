// How a secretary asks people to review, and takes that back.
import calls { Seen }
import server/backend { Staff, Tx }
import ../share/bands { Band }
import ./access
import ./account
import ./district
import ./eligibility
import ./notices
import ./promises
import ./state { Parish, Review, ReviewKey, State }
import ./suggestions { Fit }
import ./summaries { Assignment }

pub data Candidate {
  key id: Text,
  name: Text,
  home_name: Text,
  ceiling: Band,
  load: Int,
  fit: Fit,
  may_ask: Bool,
}

pub data Choices { is_needed: Bool, candidates: List<Candidate> = [] }

// Lists everyone who has offered this year, with those who suit the parish best first.
export query candidates(_: Staff, db: State, parish_id: Text) -> Choices {
  if not db.parishes.has(parish_id) { fail calls.not_found("There's no such parish.") }
  if not eligibility.needs_reviewer(db, parish_id) { return Choices { is_needed: false } }
  pool = suggestions.volunteers(db)
  listed = suggestions.ranked(db, pool, parish_id).map(((at, fit)) => {
    who = pool[at]
    Candidate {
      id: who.reviewer.id,
      name: who.name,
      home_name: db.parish(who.reviewer.home_id).name,
      ceiling: who.reviewer.ceiling,
      load: who.load,
      fit,
      may_ask: fit is not :full | :barred(_),
    }
  })

  Choices { is_needed: true, candidates: listed }
}

pub data Reason { key id: Text, year: Int, name: Text, text: Text }

// What people said when they declined a parish or gave it back, with the latest year first.
export query reasons(_: Staff, db: State, parish_id: Text) -> List<Reason> {
  var found = List<Reason>()
  for row in db.declines.all().reversed() {
    ((year, declined_id, user_id), text) = (row.key(), row.value())
    if declined_id == parish_id and not text.is_blank() {
      found.push(Reason { id: "{year}/{user_id}", year, name: account.name_of(db, user_id), text })
    }
  }

  found
}

export mutation ask(
  _: Staff,
  edit db: State,
  edit tx: Tx,
  year: Int,
  parish_id: Text,
  reviewer_id: Text,
) {
  // The rules would all hold if every request were refused.
  claim if year == old db.year
      and not promises.is_from(old db, old tx.user_id, parish_id)
      and promises.can_be_asked(old db, reviewer_id, parish_id) {
    succeeds
  }

  claim if succeeds {
    db.reviews.row((year, parish_id)) is some(request)
      and request.reviewer_id == reviewer_id
      and request.stage is :asked
  }

  send_request(edit db, edit tx, year, parish_id, reviewer_id)
  proof promises.requests_leave_it_fair(old db, db)
}

pub data Pairing { parish_id: Text, reviewer_id: Text }

// If any of these is refused, none is sent.
export mutation ask_all(_: Staff, edit db: State, edit tx: Tx, year: Int, pairings: List<Pairing>) {
  for pairing in pairings {
    invariant promises.changes_only_requests(old db, db)
    invariant promises.asks_within_offers(old db, db)
    invariant promises.spares_own_parish(old db, db, tx.user_id)
    invariant promises.reminders_follow_reviews(old db, db, tx.now)

    proof promises.requests_block_nothing(old db, db)
    send_request(edit db, edit tx, year, pairing.parish_id, pairing.reviewer_id)
  }

  proof promises.requests_leave_it_fair(old db, db)
}

// Returns the parish if it still needs a reviewer for that year.
pub fn parish_in_need(db: State, year: Int, parish_id: Str) -> Parish {
  district.check_is_open(db, year)
  parish = db.parishes.get(parish_id) else fail calls.not_found("There's no such parish.")
  if parish.is_closed { fail calls.invalid("{parish.name} has closed.") }
  if db.outside.has((year, parish_id)) {
    fail calls.invalid("{parish.name} has an outside examiner this year.")
  }

  if eligibility.standing_review(db, parish_id) is some(standing) {
    holder = account.name_of(db, standing.reviewer_id)
    fail calls.invalid("{holder} has already been asked to review {parish.name}.")
  }

  parish
}

fn send_request(edit db: State, edit tx: Tx, year: Int, parish_id: Str, reviewer_id: Str) {
  claim promises.changes_only_requests(old db, db)
  claim promises.spares_own_parish(old db, db, old tx.user_id)
  claim promises.reminders_follow_reviews(old db, db, old tx.now)
  claim if succeeds {
    db.reviews.row((year, parish_id))?.reviewer_id == reviewer_id
      and db.treasurers.row(reviewer_id) is some(offer)
      and promises.places_held(db, reviewer_id, db.year) <= offer.places_in(db.year)
  }

  // Nobody else gains anything.
  claim every key: ReviewKey {
    db.reviews.row(key) is none
      or db.reviews.row(key) == (old db).reviews.row(key)
      or db.reviews.row(key)?.reviewer_id == reviewer_id
  }

  claim every id: Text {
    id == reviewer_id
      or promises.places_held(db, id, db.year) <= promises.places_held(old db, id, db.year)
  }

  access.check_oversees(db, tx.user_id, parish_id)
  parish = parish_in_need(db, year, parish_id)
  who = eligibility.reviewer(db, reviewer_id)
    else fail calls.not_found("There's no such treasurer.")
  name = account.name_of(db, reviewer_id)
  if eligibility.obstacle(db, who, year, parish_id, parish.band) is some(obstacle) {
    fail calls.invalid("{name} can't review {parish.name}. {obstacle.to_secretary}")
  }

  offered = db.treasurers.get(reviewer_id)?.places_in(year) else 0
  make_room(edit db, reviewer_id, offered)
  if db.places_held(reviewer_id, year) >= offered {
    fail calls.invalid("{name} hasn't offered to do any more reviews this year.")
  }

  request = Review {
    reviewer_id,
    asker_id: tx.user_id,
    band: parish.band,
    stage: :asked,
    since: tx.now,
  }

  db.drop_review((year, parish_id))  // There may be a request here that's blocked.
  prove every id: Text {
    promises.places_held(db, id, db.year) <= promises.places_held(old db, id, db.year)
  }

  db.reviews.put((year, parish_id), request)
  notices.tell(edit tx, reviewer_id, "Would you review the {year} accounts of {parish.name}?")
}

// A blocked request gives up its place when that's needed. If it stayed, it could come back to
// life, and leave them with more than they offered.
fn make_room(edit db: State, reviewer_id: Str, offered: Int) {
  claim promises.only_removes_requests(old db, db)
  claim every key: ReviewKey { promises.is_spared(old db, db, key) }
  claim every id: Text {
    promises.places_held(db, id, db.year) <= promises.places_held(old db, id, db.year)
  }

  for key in db.reviews.all_with_key(it => it.reviewer, reviewer_id).keys() {
    invariant promises.only_removes_requests(old db, db)
    invariant every other: ReviewKey { promises.is_spared(old db, db, other) }
    invariant every id: Text {
      promises.places_held(db, id, db.year) <= promises.places_held(old db, id, db.year)
    }

    if db.places_held(reviewer_id, db.year) < offered { return }
    review = db.reviews.get(key) else continue
    proof promises.requests_block_nothing(old db, db)
    if eligibility.blocker(db, key, review) is not none { db.drop_review(key) }
  }
}

// A past year's review can't be given to anyone else, and `was_warned` says that the caller's
// screen told them so. It won't have if the next year was opened after they began.
export mutation withdraw(
  staff: Staff,
  edit db: State,
  edit tx: Tx,
  seen: Seen<Assignment>,
  was_warned: Bool = false,
) {
  key = seen.value.key()
  review = access.review_for_secretary(staff, db, key)
  seen.check_unchanged(summaries.assignment(db, key, review))
  access.check_may_drop(db, tx.user_id, key, review)
  access.check_oversees(db, tx.user_id, key.1)
  if not was_warned { district.check_is_open(db, key.0) }

  db.drop_review(key)
  notices.tell(
    edit tx,
    review.reviewer_id,
    "You're no longer needed to review {db.parish(key.1).name}'s {key.0} accounts",
  )
  notices.tell_of_leaving(db, edit tx, key, review)
}
