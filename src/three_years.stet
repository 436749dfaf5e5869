// How years running are counted. The mutations refuse a third by these functions, and
// three_years_rules.stet has the rules that each change then has to pass.
//
// Someone does a parish's year in one of two roles. A *reviewer* is a treasurer, known by their id,
// and counts from when they accept. An *examiner* is from outside the scheme, and is known only by
// name. Each function counts the years before the app too, unless its name ends in `in_app`.
import ./names { name_key }
import ./promises
import ./state { Checker, Name, State }

// ## Who did one year

pub fn did_as_reviewer(db: State, id: Str, year: Int, parish_id: Str) -> Bool {
  db.reviewer_of(year, parish_id) == id
    or (db.earlier.get((year, parish_id))?.checker is some(:treasurer(recorded)) and recorded == id)
}

fn did_as_examiner(db: State, name: Str, year: Int, parish_id: Str) -> Bool {
  (db.outside.get((year, parish_id)) is some(noted) and name_key(noted) == name_key(name))
    or (db.earlier.get((year, parish_id))?.checker is some(:outside(recorded))
      and name_key(recorded) == name_key(name))
}

// A treasurer may have been the parish's examiner before they joined.
pub fn did_in_either_role(db: State, id: Str, year: Int, parish_id: Str) -> Bool {
  claim result == promises.has_checked(db, id, year, parish_id)

  examiner = db.outside.get((year, parish_id))
  db.reviewer_of(year, parish_id) == id
    or (examiner is some(name) and db.is_named(id, name))
    or (db.earlier.get((year, parish_id)) is some(review) and db.is_checker(id, review.checker))
}

// For whoever an earlier review names. An examiner has no account, and so no years as a reviewer.
pub fn did_in_any_role_of(db: State, checker: Checker, year: Int, parish_id: Str) -> Bool {
  claim result == promises.is_by(db, checker, year, parish_id)

  match checker {
    :treasurer(id) => did_in_either_role(db, id, year, parish_id)
    :outside(name) => did_as_examiner(db, name, year, parish_id)
  }
}

// Whether anyone did it, in either role.
pub fn is_taken_in_app(db: State, year: Int, parish_id: Str) -> Bool {
  claim result == promises.is_taken_in_app(db, (year, parish_id))

  db.reviewer_of(year, parish_id) is not none or db.outside.has((year, parish_id))
}

// ## Whether one more year would make three

// In practice only the two years before can bar a treasurer. The other test adds the runs that go
// on after `year`, which nobody can have accepted yet. But a proof starts from any rows at all.
pub fn makes_three_in_either_role(db: State, id: Str, year: Int, parish_id: Str) -> Bool {
  makes_three_as_reviewer_in_app(db, id, year, parish_id)
    or (did_in_either_role(db, id, year - 1, parish_id)
      and did_in_either_role(db, id, year - 2, parish_id))
}

pub fn makes_three_as_reviewer_in_app(db: State, id: Str, year: Int, parish_id: Str) -> Bool {
  did_year_before = db.reviewer_of(year - 1, parish_id) == id
  does_year_after = db.reviewer_of(year + 1, parish_id) == id
  (did_year_before and db.reviewer_of(year - 2, parish_id) == id)
    or (did_year_before and does_year_after)
    or (does_year_after and db.reviewer_of(year + 2, parish_id) == id)
}

pub fn makes_three_as_examiner(db: State, name: Name, year: Int, parish_id: Str) -> Bool {
  claim result == promises.would_be_third_outside_year(db, name, year, parish_id)

  did_year_before = did_as_examiner(db, name, year - 1, parish_id)
  does_year_after = did_as_examiner(db, name, year + 1, parish_id)
  (did_year_before and did_as_examiner(db, name, year - 2, parish_id))
    or (did_year_before and does_year_after)
    or (does_year_after and did_as_examiner(db, name, year + 2, parish_id))
}

// Returns the year in the app that recording an earlier review for `year` would make a third one.
pub fn app_year_made_third(db: State, checker: Checker, year: Int, parish_id: Str) -> Int? {
  if not did_in_any_role_of(db, checker, year + 1, parish_id) { return none }
  if is_taken_in_app(db, year + 1, parish_id)
      and did_in_any_role_of(db, checker, year - 1, parish_id) {
    return year + 1
  }

  if is_taken_in_app(db, year + 2, parish_id)
      and did_in_any_role_of(db, checker, year + 2, parish_id) {
    return year + 2
  }

  none
}
