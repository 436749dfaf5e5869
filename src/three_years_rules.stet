// The rules which together say that no year in the app is anyone's third running at a parish. A run
// that ended before the app may be as long as it really was. three_years.stet explains the roles.
//
// Three kinds of change could complete a run, and the rules are split by those:
// - A treasurer accepts a review. `as_reviewer` counts their years as a reviewer, and
//   `in_either_role` the runs that have a year as an examiner in them.
// - An examiner is noted. `as_examiner` counts their years, and `as_examiner_spelled_alike` is a
//   part of that.
// - An earlier review is recorded. `by_earlier_review` looks at the years in the app after it.
//
// The first two kinds each take two rules, because one is an invariant, which a release also tests
// on the rows that it starts with. The other compares names, so it can't be one. People rename
// themselves, and fewer spellings once counted as one name, so older rows might break it. Nobody
// can change those rows, and they would keep the release from starting.
//
// What keeps a year on record, so that it can be counted, is in review_rules.stet.
import ./review_rules { newly_taken_on }
import ./state { Checker, ReviewKey, State }
import ./three_years {
  did_as_reviewer, did_in_any_role_of, did_in_either_role, is_taken_in_app, makes_three_as_examiner,
  makes_three_as_reviewer_in_app,
}

// ## A treasurer accepts a review

pub fn as_reviewer(before: State, after: State) -> Bool {
  after.reviews.all_changes(
    before.reviews,
    (key, was, now) => newly_taken_on(was, now) is none or is_short_run(after, key),
  )
}

pub fn is_short_run(db: State, key: ReviewKey) -> Bool {
  (year, parish_id) = key
  reviewer_id = db.reviewer_of(year, parish_id) else return true
  not makes_three_as_reviewer_in_app(db, reviewer_id, year, parish_id)
    and not (did_as_reviewer(db, reviewer_id, year - 1, parish_id)
      and did_as_reviewer(db, reviewer_id, year - 2, parish_id))
}

pub fn in_either_role(before: State, after: State) -> Bool {
  after.reviews.all_changes(before.reviews, (key, was, now) => {
    (year, parish_id) = key
    id = newly_taken_on(was, now)?.reviewer_id else return true
    had_examiner =
      has_examiner(after, (year - 1, parish_id)) or has_examiner(after, (year - 2, parish_id))
    not (had_examiner
      and did_in_either_role(after, id, year - 1, parish_id)
      and did_in_either_role(after, id, year - 2, parish_id))
  })
}

fn has_examiner(db: State, key: ReviewKey) -> Bool {
  db.outside.has(key) or db.earlier.get(key)?.checker is some(:outside(_))
}

// ## An examiner is noted
// They have no years as a reviewer, since `review_rules.examiners_are_outsiders` refuses a
// treasurer's name.

pub fn as_examiner(before: State, after: State) -> Bool {
  after.outside.all_changes(before.outside, (key, _, now) => {
    name = now else return true
    not makes_three_as_examiner(after, name, key.0, key.1)
  })
}

// Saved rows have always obeyed this much, however names were compared.
pub fn as_examiner_spelled_alike(before: State, after: State) -> Bool {
  after.outside.all_changes(before.outside, (key, _, now) => {
    (year, parish_id) = key
    now is none
      or after.outside.get((year - 1, parish_id)) != now
      or after.outside.get((year - 2, parish_id)) != now
  })
}

// ## An earlier review is recorded

pub fn by_earlier_review(before: State, after: State) -> Bool {
  after.earlier.all_changes(before.earlier, (key, was, now) => {
    (year, parish_id) = key
    checker = now?.checker else return true
    was is not none
      or not (ends_run_in_app(after, checker, year + 1, parish_id)
        or ends_run_in_app(after, checker, year + 2, parish_id))
  })
}

fn ends_run_in_app(db: State, checker: Checker, year: Int, parish_id: Str) -> Bool {
  is_taken_in_app(db, year, parish_id)
    and did_in_any_role_of(db, checker, year, parish_id)
    and did_in_any_role_of(db, checker, year - 1, parish_id)
    and did_in_any_role_of(db, checker, year - 2, parish_id)
}
