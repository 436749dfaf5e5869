// The brief's rules, stated of the whole record for the prover. None of this runs, and it shares no
// code with the rules and mutations that it judges, apart from how two names are compared.
import ../share/bands { Band }
import ./names { name_key }
import ./state { Checker, EarlierReview, Name, ReviewKey, State }
import ./summaries { Assignment }

// Whether someone has accepted a parish's review for a year, whatever has happened since.
pub spec fn is_reviewing(db: State, person: Str, year: Int, parish: Str) -> Bool {
  Int.min_value() <= year <= Int.max_value()
    and db.reviews.row((year, parish)) is some(review)
    and review.reviewer_id == person
    and review.stage is not :asked
}

// Whether a parish's year has a review, a request or an outside examiner that was made in the app.
pub spec fn is_in_app(db: State, key: ReviewKey) -> Bool {
  db.reviews.row(key) is not none or db.outside.row(key) is not none
}

// The same, leaving out a mere request.
pub spec fn is_taken_in_app(db: State, key: ReviewKey) -> Bool {
  (db.reviews.row(key) is some(review) and review.stage is not :asked)
    or db.outside.row(key) is not none
}

pub spec fn is_from(db: State, person: Str, parish: Str) -> Bool {
  db.treasurers.row(person) is some(row) and row.parish_id == parish
}

pub spec fn keeps_books(db: State, person: Str, parish: Str) -> Bool {
  db.treasurers.row(person) is some(row) and row.parish_id == parish and row.is_serving
}

// Only treasurers review, and no two of them review each other. The two may be the same person, so
// this also says that nobody reviews their own parish.
pub spec fn has_no_swap(db: State) -> Bool {
  every key: ReviewKey {
    if db.reviews.row(key) is some(first) and first.stage is not :asked {
      db.treasurers.row(first.reviewer_id) is some(row)
        and not (db.reviews.row((key.0, row.parish_id)) is some(second)
          and second.stage is not :asked
          and is_from(db, second.reviewer_id, key.1))
    }
  }
}

// This also counts a review from before the app, whether or not it's confirmed.
spec fn has_reviewed(db: State, person: Str, year: Int, parish: Str) -> Bool {
  is_reviewing(db, person, year, parish)
    or (Int.min_value() <= year <= Int.max_value()
      and db.earlier.row((year, parish)) is some(review)
      and is_done_by(review, person))
}

spec fn is_done_by(review: EarlierReview, person: Str) -> Bool {
  review.checker is :treasurer(id) and id == person
}

pub spec fn has_no_third_year(db: State) -> Bool {
  every key: ReviewKey {
    if db.reviews.row(key) is some(review) and review.stage is not :asked {
      not (has_reviewed(db, review.reviewer_id, key.0 - 1, key.1)
        and has_reviewed(db, review.reviewer_id, key.0 - 2, key.1))
    }
  }
}

pub spec fn would_be_third_year(db: State, person: Str, year: Int, parish: Str) -> Bool {
  (is_reviewing(db, person, year - 2, parish) and is_reviewing(db, person, year - 1, parish))
    or (is_reviewing(db, person, year - 1, parish) and is_reviewing(db, person, year + 1, parish))
    or (is_reviewing(db, person, year + 1, parish) and is_reviewing(db, person, year + 2, parish))
}

spec fn is_examining(db: State, name: Name, year: Int, parish: Str) -> Bool {
  Int.min_value() <= year <= Int.max_value()
    and ((db.outside.row((year, parish)) is some(noted) and name_key(noted) == name_key(name))
      or (db.earlier.row((year, parish))?.checker is some(:outside(recorded))
        and name_key(recorded) == name_key(name)))
}

pub spec fn would_be_third_outside_year(db: State, name: Name, year: Int, parish: Str) -> Bool {
  (is_examining(db, name, year - 2, parish) and is_examining(db, name, year - 1, parish))
    or (is_examining(db, name, year - 1, parish) and is_examining(db, name, year + 1, parish))
    or (is_examining(db, name, year + 1, parish) and is_examining(db, name, year + 2, parish))
}

pub spec fn is_named(db: State, person: Str, name: Str) -> Bool {
  db.names.row(person) is some(theirs) and name_key(theirs) == name_key(name)
}

// Whether someone took on a parish for a year, as its reviewer or by name as its outside examiner.
pub spec fn has_checked(db: State, person: Str, year: Int, parish: Str) -> Bool {
  has_reviewed(db, person, year, parish)
    or (db.names.row(person) is some(name) and is_examining(db, name, year, parish))
}

pub spec fn is_checker(db: State, person: Str, checker: Checker) -> Bool {
  (checker is :treasurer(id) and id == person)
    or (checker is :outside(name) and is_named(db, person, name))
}

pub spec fn is_by(db: State, checker: Checker, year: Int, parish: Str) -> Bool {
  (checker is :treasurer(id) and has_checked(db, id, year, parish))
    or (checker is :outside(name) and is_examining(db, name, year, parish))
}

pub spec fn checked_last_two_years(db: State, person: Str, year: Int, parish: Str) -> Bool {
  has_checked(db, person, year - 1, parish) and has_checked(db, person, year - 2, parish)
}

// Whether someone has been confirmed as finishing a review at that level, for `year` or before.
spec fn has_finished(db: State, person: Str, level: Int, year: Int) -> Bool {
  any key: ReviewKey {
    db.reviews.row(key) is some(review)
      and review.reviewer_id == person
      and review.stage is :confirmed
      and review.band.level == level
      and key.0 <= year
  }
}

// The band of this earlier review, if it's that person's and its parish has confirmed it.
pub spec fn earned_before_app(db: State, person: Str, key: ReviewKey) -> Band? {
  if db.earlier.row(key) is some(review) and is_done_by(review, person) and review.is_confirmed {
    review.band
  } else {
    none
  }
}

spec fn was_opened_before_app(db: State, person: Str, band: Band) -> Bool {
  any key: ReviewKey {
    earned_before_app(db, person, key) is some(earned) and band.level <= earned.level + 1
  }
}

// In the app this asks for the band just below. If any larger one would do, a review could vouch
// for itself.
pub spec fn has_earned(db: State, person: Str, band: Band, year: Int) -> Bool {
  band is :small
    or has_finished(db, person, band.level - 1, year)
    or was_opened_before_app(db, person, band)
}

pub spec fn is_earned(db: State, key: ReviewKey) -> Bool {
  if db.reviews.row(key) is some(review) and review.stage is not :asked {
    has_earned(db, review.reviewer_id, review.band, key.0)
  } else {
    true
  }
}

pub spec fn skips_no_band(db: State) -> Bool {
  every key: ReviewKey { is_earned(db, key) }
}

// No review is for a year that hasn't been opened, and this year's are in their parishes' bands.
pub spec fn is_up_to_date(db: State) -> Bool {
  every key: ReviewKey {
    if db.reviews.row(key) is some(review) {
      key.0 < db.year
        or (key.0 == db.year
          and (review.stage is :asked or db.parishes.row(key.1)?.band == review.band))
    }
  }
}

// Whether none of the brief's rules stands between a treasurer and a parish that's in `band`.
pub spec fn is_eligible(db: State, person: Str, year: Int, parish: Str, band: Band) -> Bool {
  db.treasurers.row(person) is some(row)
    and row.parish_id != parish
    and has_reached(db, person, band)
    and not would_be_third_year(db, person, year, parish)
    and not checked_last_two_years(db, person, year, parish)
    and not (any other: Text {
      is_from(db, other, parish) and is_reviewing(db, other, year, row.parish_id)
    })
}

pub spec fn has_reached(db: State, person: Str, band: Band) -> Bool {
  band is :small
    or was_opened_before_app(db, person, band)
    or (any key: ReviewKey {
      db.reviews.row(key) is some(review)
        and review.reviewer_id == person
        and review.stage is :confirmed
        and band.level <= review.band.level + 1
    })
}

// Whether a treasurer has been asked for this review, and isn't eligible for it.
pub spec fn is_blocked(db: State, key: ReviewKey) -> Bool {
  db.reviews.row(key) is some(review)
    and review.stage is :asked
    and db.treasurers.row(review.reviewer_id) is not none
    and db.parishes.row(key.1) is some(parish)
    and not is_eligible(db, review.reviewer_id, key.0, key.1, parish.band)
}

// Whether a parish has nobody at all for this year, and a treasurer could take it and has room to.
pub spec fn can_be_asked(db: State, person: Str, parish: Str) -> Bool {
  db.parishes.row(parish) is some(listed)
    and not listed.is_closed
    and db.reviews.row((db.year, parish)) is none
    and db.outside.row((db.year, parish)) is none
    and is_eligible(db, person, db.year, parish, listed.band)
    and db.treasurers.row(person) is some(offer)
    and places_held(db, person, db.year) < offer.places
    and db.year <= (offer.last_year else db.year)
}

// Whether a screen shows a review as it's saved now, at that band.
pub spec fn is_shown(db: State, shown: Assignment, band: Band) -> Bool {
  db.reviews.row((shown.year, shown.parish_id)) is some(review)
    and shown.reviewer_id == review.reviewer_id
    and shown.stage == review.stage
    and shown.since == review.since
    and shown.band == band
}

// Whether a change has done nothing to the reviews but remove requests, or add some for this year.
pub spec fn changes_only_requests(before: State, after: State) -> Bool {
  every key: ReviewKey {
    (was, now) = (before.reviews.row(key), after.reviews.row(key))
    was == now
      or ((was is none or was?.stage == :asked)
        and (now is none or (now?.stage == :asked and key.0 == after.year)))
  }
}

// A request's reminder goes with it, and the others stay.
pub spec fn only_removes_requests(before: State, after: State) -> Bool {
  every key: ReviewKey {
    (was, now) = (before.reviews.row(key), after.reviews.row(key))
    (was == now and after.reminders.row(key) == before.reminders.row(key))
      or (was?.stage == :asked and now is none and after.reminders.row(key) is none)
  }
}

// Whether a change has left this review as it was, or else removed a request that was blocked.
pub spec fn is_spared(before: State, after: State, key: ReviewKey) -> Bool {
  after.reviews.row(key) == before.reviews.row(key)
    or (after.reviews.row(key) is none and is_blocked(before, key))
}

pub spec fn spares_own_parish(before: State, after: State, person: Str) -> Bool {
  every key: ReviewKey {
    if is_from(before, person, key.1) { is_spared(before, after, key) }
  }
}

// Whether each review's reminder is as it was, or has gone with a review that was dropped or was
// asked for afresh at `now`.
pub spec fn reminders_follow_reviews(before: State, after: State, now: Moment) -> Bool {
  every key: ReviewKey {
    review = after.reviews.row(key)
    (after.reminders.row(key) == before.reminders.row(key) and review == before.reviews.row(key))
      or (after.reminders.row(key) is none
        and (review is none or (review?.stage == :asked and review?.since == now)))
  }
}

pub spec fn places_held(db: State, person: Str, year: Int) -> Int {
  db.reviews.rows_with(it => it.year_and_reviewer, (year, Text(person))).size()
}

// Whoever has been newly asked holds no more places this year than they had offered.
pub spec fn asks_within_offers(before: State, after: State) -> Bool {
  every key: ReviewKey {
    if after.reviews.row(key) is some(review) and before.reviews.row(key) != review {
      before.treasurers.row(review.reviewer_id) is some(offer)
        and places_held(after, review.reviewer_id, after.year) <= offer.places_in(after.year)
    }
  }
}

pub spec fn is_fair(db: State) -> Bool {
  has_no_swap(db) and has_no_third_year(db) and skips_no_band(db) and is_up_to_date(db)
}

pub proof fn a_new_district_is_fair() { claim is_fair(State {}) }

pub proof fn requests_leave_it_fair(before: State, after: State) {
  require changes_only_requests(before, after) and after.year == before.year
  require identical(after.treasurers, before.treasurers)
  require identical(after.parishes, before.parishes) and identical(after.earlier, before.earlier)
  claim if is_fair(before) { is_fair(after) }
}

pub proof fn requests_block_nothing(before: State, after: State) {
  require changes_only_requests(before, after)
  require identical(after.treasurers, before.treasurers) and identical(after.names, before.names)
  require identical(after.parishes, before.parishes) and identical(after.outside, before.outside)
  require identical(after.earlier, before.earlier)
  claim every key: ReviewKey {
    if after.reviews.row(key) == before.reviews.row(key) and is_blocked(after, key) {
      is_blocked(before, key)
    }
  }
}
