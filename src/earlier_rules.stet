// The rules about reviews from before the app, which `State.rules` tests after every change.
// The one on three years running is in three_years_rules.stet.
import ./rules { Actor }
import ./state { EarlierReview, State }

pub fn from_before_the_app(before: State, after: State) -> Bool {
  after.earlier.all_changes(before.earlier, (key, was, _) => {
    was is not none or before.first_year() - 5 <= key.0 < before.first_year()
  })
}

pub fn done_from_outside(before: State, after: State) -> Bool {
  after.earlier.all_changes(before.earlier, (key, was, now) => {
    review = now else return true
    if was is not none { return true }
    match review.checker {
      :treasurer(id) => after.home_of(id) is some(home_id) and home_id != key.1
      :outside(name) => not after.has_treasurer_named(name)
    }
  })
}

pub fn each_step_by_its_person(before: State, after: State, actor: Actor) -> Bool {
  after.earlier.all_changes(before.earlier, (key, was, now) => match (was, now) {
    (none, some(review)) => is_impartial_secretary(before, actor, key.1, review)
      and review.recorder_id == actor.id
      and not review.is_confirmed
    (some(review), none) =>
      is_impartial_secretary(before, actor, key.1, review) or rules.serves(before, actor, key.1)
    (some(review), some(changed)) => changed == EarlierReview { ..review, is_confirmed: true }
      and rules.serves(before, actor, key.1)
      and (review.checker is :outside(_) or before.home_of(review.recorder_id) != key.1)
    (none, none) => true
  })
}

pub fn confirmed_is_final(before: State, after: State) -> Bool {
  after.earlier.all_old_rows(before.earlier, review => not review.is_confirmed)
}

fn is_impartial_secretary(db: State, actor: Actor, parish_id: Str, review: EarlierReview) -> Bool {
  actor.is_secretary
    and db.home_of(actor.id) != parish_id
    and not db.is_checker(actor.id, review.checker)
}
