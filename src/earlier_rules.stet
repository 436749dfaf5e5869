// The rules about reviews from before the app, which `State.rules` tests after every change.
import ./rules { Actor }
import ./state { Checker, EarlierReview, State }

pub fn from_before_the_app(before: State, after: State) -> Bool {
  after.earlier.all_changes(before.earlier, (key, was, _) => {
    was is not none or before.first_year() - 5 <= key.0 < before.first_year()
  })
}

pub fn done_from_outside(before: State, after: State) -> Bool {
  after.earlier.all_changes(before.earlier, (key, was, now) => {
    review = now else return true
    if was is not none { return true }
    match review.checker {
      :treasurer(id) => after.home_of(id) is some(home_id) and home_id != key.1
      :outside(name) => not after.has_treasurer_named(name)
    }
  })
}

// A run may be as long as it really was, so long as it doesn't end in the app.
pub fn no_third_year_in_app(before: State, after: State) -> Bool {
  after.earlier.all_changes(before.earlier, (key, was, now) => {
    (year, parish_id) = key
    checker = now?.checker else return true
    was is not none
      or not (ends_run(after, checker, year + 1, parish_id)
        or ends_run(after, checker, year + 2, parish_id))
  })
}

fn ends_run(db: State, checker: Checker, year: Int, parish_id: Str) -> Bool {
  db.is_taken_in_app(year, parish_id)
    and db.is_by(checker, year, parish_id)
    and db.is_by(checker, year - 1, parish_id)
    and db.is_by(checker, year - 2, parish_id)
}

pub fn each_step_by_its_person(before: State, after: State, actor: Actor) -> Bool {
  after.earlier.all_changes(before.earlier, (key, was, now) => match (was, now) {
    (none, some(review)) => is_impartial_secretary(before, actor, key.1, review)
      and review.recorder_id == actor.id
      and not review.is_confirmed
    (some(review), none) =>
      is_impartial_secretary(before, actor, key.1, review) or rules.serves(before, actor, key.1)
    (some(review), some(changed)) => changed == EarlierReview { ..review, is_confirmed: true }
      and rules.serves(before, actor, key.1)
      and (review.checker is :outside(_) or before.home_of(review.recorder_id) != key.1)
    (none, none) => true
  })
}

pub fn confirmed_is_final(before: State, after: State) -> Bool {
  after.earlier.all_old_rows(before.earlier, review => not review.is_confirmed)
}

fn is_impartial_secretary(db: State, actor: Actor, parish_id: Str, review: EarlierReview) -> Bool {
  actor.is_secretary
    and db.home_of(actor.id) != parish_id
    and not db.is_checker(actor.id, review.checker)
}
