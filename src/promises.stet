// The brief's rules, stated of the whole record for the prover. None of this runs, and it shares no
// code with the rules and mutations that it judges.
import ./state { ReviewKey, State }

// Whether someone has accepted a parish's review for a year, whatever has happened since.
pub spec fn is_reviewing(db: State, person: Str, year: Int, parish: Str) -> Bool {
  Int.min_value() <= year <= Int.max_value()
    and db.reviews.row((year, parish)) is some(review)
    and review.reviewer_id == person
    and review.stage is not :asked
}

pub spec fn is_from(db: State, person: Str, parish: Str) -> Bool {
  db.treasurers.row(person) is some(row) and row.parish_id == parish
}

pub spec fn keeps_books(db: State, person: Str, parish: Str) -> Bool {
  db.treasurers.row(person) is some(row) and row.parish_id == parish and row.is_serving
}

// Only treasurers review, and no two of them review each other. The two may be the same person, so
// this also says that nobody reviews their own parish.
pub spec fn has_no_swap(db: State) -> Bool {
  every key: ReviewKey {
    if db.reviews.row(key) is some(first) and first.stage is not :asked {
      db.treasurers.row(first.reviewer_id) is some(row)
        and not (db.reviews.row((key.0, row.parish_id)) is some(second)
          and second.stage is not :asked
          and is_from(db, second.reviewer_id, key.1))
    }
  }
}

pub spec fn has_no_third_year(db: State) -> Bool {
  every key: ReviewKey {
    if db.reviews.row(key) is some(review) and review.stage is not :asked {
      not (is_reviewing(db, review.reviewer_id, key.0 - 1, key.1)
        and is_reviewing(db, review.reviewer_id, key.0 - 2, key.1))
    }
  }
}

pub spec fn would_be_third_year(db: State, person: Str, year: Int, parish: Str) -> Bool {
  (is_reviewing(db, person, year - 2, parish) and is_reviewing(db, person, year - 1, parish))
    or (is_reviewing(db, person, year - 1, parish) and is_reviewing(db, person, year + 1, parish))
    or (is_reviewing(db, person, year + 1, parish) and is_reviewing(db, person, year + 2, parish))
}

// Whether a change has committed nobody to anything. It may have added or removed requests.
pub spec fn commits_nobody(before: State, after: State) -> Bool {
  every key: ReviewKey {
    if after.reviews.row(key) is some(review) and review.stage is not :asked {
      before.reviews.row(key) == review
    }
  }
}

pub spec fn is_fair(db: State) -> Bool { has_no_swap(db) and has_no_third_year(db) }

pub proof fn a_new_district_is_fair() { claim is_fair(State {}) }
