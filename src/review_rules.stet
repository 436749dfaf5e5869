// The rules about reviews, which `State.rules` and `State.invariants` test after every change.
// Those on three years running are in three_years_rules.stet.
import ../share/bands { Band }
import ./eligibility
import ./promises
import ./rules { Actor }
import ./state { Review, ReviewKey, State }
import ./three_years_rules

// ## Who reviews whom

pub fn no_swaps(before: State, after: State) -> Bool {
  after.reviews.all_changes(
    before.reviews,
    (key, was, now) => newly_taken_on(was, now) is none or is_one_way(after, key),
  )
}

// A treasurer who was noted as an outside examiner would escape every rule about reviewers.
pub fn examiners_are_outsiders(before: State, after: State) -> Bool {
  after.outside.all_changes(before.outside, (_, _, now) => {
    name = now else return true
    not after.has_treasurer_named(name)
  })
}

// Without this, an examiner could go on for good, if their past years were erased or renamed.
pub fn past_examiners_stay(before: State, after: State) -> Bool {
  after.outside.all_changes(before.outside, (key, _, _) => key.0 == after.year)
}

// The brief's three rules for the rows that a release starts with, in a form that a proof can
// follow.
pub fn is_all_fair(db: State) -> Bool {
  claim result == promises.is_fair(db)

  db.reviews.all().keys().all(key => {
    is_one_way(db, key)
      and three_years_rules.is_short_run(db, key)
      and is_earned(db, key)
      and is_up_to_date(db, key)
  })
}

// Nobody reviews their own parish, or the parish of someone who reviews theirs in the same year.
fn is_one_way(db: State, key: ReviewKey) -> Bool {
  (year, parish_id) = key
  reviewer_id = db.reviewer_of(year, parish_id) else return true
  home_id = db.home_of(reviewer_id) else return false
  counterpart = db.reviewer_of(year, home_id) else return true
  db.home_of(counterpart) != parish_id
}

// Its reviewer has been confirmed as finishing the band just below, for that year or one before
// it. From before the app, any larger band will do too.
fn is_earned(db: State, key: ReviewKey) -> Bool {
  claim result == promises.is_earned(db, key)

  review = db.reviews.get(key) else return true
  if review.stage is :asked or review.band is :small { return true }
  if was_opened_before_app(db, review.reviewer_id, review.band) { return true }
  db.reviews.all_with_key(it => it.reviewer, review.reviewer_id).keys().any(other => {
    other.0 <= key.0
      and db.reviews.get(other) is some(done)
      and done.stage is :confirmed
      and done.band.level == review.band.level - 1
  })
}

fn was_opened_before_app(db: State, reviewer_id: Str, band: Band) -> Bool {
  claim result == any key: ReviewKey {
    promises.earned_before_app(db, reviewer_id, key) is some(earned)
      and band.level <= earned.level + 1
  }

  db.earlier.all_with_key(it => it.reviewer, reviewer_id).keys().any(key => {
    db.earlier.get(key) is some(done) and done.is_confirmed and band.level <= done.band.level + 1
  })
}

// A parish's band in a past year is on record only in its review.
fn is_up_to_date(db: State, key: ReviewKey) -> Bool {
  (year, parish_id) = key
  review = db.reviews.get(key) else return true
  if year != db.year { return year < db.year }
  review.stage is :asked or db.parishes.get(parish_id)?.band == review.band
}

pub fn one_band_at_a_time(before: State, after: State) -> Bool {
  after.reviews.all_new_values(
    before.reviews,
    review => (review.stage is :asked, review.reviewer_id, review.band),
    ((is_asked, id, band)) => is_asked
      or band.level <= (before.largest_finished(id)?.level else 0) + 1,
  )
}

// A review is taken on in the year that's open, at the band that the parish is really in.
pub fn band_is_true(before: State, after: State) -> Bool {
  after.reviews.all_changes(before.reviews, (key, was, now) => {
    (year, parish_id) = key
    review = newly_taken_on(was, now) else return true
    year == after.year and after.parishes.get(parish_id)?.band == review.band
  })
}

// Without this, a parish could grow past its reviewer after they had accepted.
pub fn band_is_settled(before: State, after: State) -> Bool {
  after.parishes.all_changes(before.parishes, (id, was, now) => {
    was is none or was?.band == now?.band or after.reviewer_of(after.year, id) is none
  })
}

// This counts blocked requests too, since they can come back to life. It tests only new requests,
// because lowering an offer cancels nothing.
pub fn within_offer(before: State, after: State) -> Bool {
  after.reviews.all_changes(before.reviews, (key, was, now) => {
    review = now else return true
    if was?.reviewer_id == review.reviewer_id { return true }
    offer = before.treasurers.get(review.reviewer_id) else return false
    after.places_held(review.reviewer_id, key.0) <= offer.places_in(key.0)
  })
}

// The table's key allows only one review, so this is about examiners from outside the scheme.
pub fn one_reviewer(before: State, after: State) -> Bool {
  after.reviews.all_changes(
    before.reviews,
    (key, was, now) => was is not none or now is none or not after.outside.has(key),
  )
    and after.outside.all_changes(
      before.outside,
      (key, _, now) => now is none or not after.reviews.has(key),
    )
}

// Returns the review if this change commits someone to it, or alters who or at what band.
pub fn newly_taken_on(was: Review?, now: Review?) -> Review? {
  review = try now
  if review.stage is :asked { return none }
  previous = was else return review
  is_same = previous.stage is not :asked
    and previous.reviewer_id == review.reviewer_id
    and previous.band == review.band
  if is_same { none } else { review }
}

// ## Who decides

pub fn each_step_by_its_person(before: State, after: State, actor: Actor) -> Bool {
  after.reviews.all_changes(before.reviews, (key, was, now) => {
    review = now else return actor.is_secretary or was?.reviewer_id == actor.id
    is_same_reviewer = was?.reviewer_id == review.reviewer_id
    match review.stage {
      :asked => actor.is_secretary
      :accepted | :reported => is_same_reviewer and actor.id == review.reviewer_id
      :confirmed => is_same_reviewer and was?.stage != :asked and rules.serves(before, actor, key.1)
    }
  })
}

// Someone who has handed over the books still belongs to their parish. They may end a request for
// it only if nobody could accept that, since its year is over or it's blocked.
pub fn not_arranged_from_within(before: State, after: State, actor: Actor) -> Bool {
  home_id = before.home_of(actor.id) else return true
  leaves_reviewer = after.reviews.all_changes(before.reviews, (key, was, now) => {
    if key.1 != home_id { return true }
    if now is some(review) { return review.stage is not :asked }
    dropped = was else return true

    // Nobody is really their own parish's reviewer, but a proof starts from any rows at all.
    dropped.reviewer_id == actor.id
      or (dropped.stage is :asked and key.0 < after.year)
      or eligibility.blocker(before, key, dropped) is not none
  })

  leaves_reviewer
    and after.outside.all_changes(before.outside, (key, _, _) => key.1 != home_id)
    and after.parishes.all_changes(
      before.parishes,
      (id, was, now) => id != home_id or was is none or was?.is_closed == now?.is_closed,
    )
}

pub fn confirmed_is_final(before: State, after: State) -> Bool {
  after.reviews.all_old_rows(before.reviews, review => review.stage is not :confirmed)
}

// It can't go back a stage either, or it could be given back from there. So the rules about who
// reviews whom always count it.
pub fn reported_stays(before: State, after: State) -> Bool {
  keeps_reviews = after.reviews.all_changes(before.reviews, (_, was, now) => {
    was?.stage != :reported
      or (now?.stage is some(:reported | :confirmed) and now?.reviewer_id == was?.reviewer_id)
  })

  keeps_reviews
    and after.reports.all_changes(
      before.reports,
      (key, _, now) => now is not none or before.reviews.get(key)?.stage != :reported,
    )
}

// A review that's erased counts for no rule, so its reviewer could win a third year running by it.
pub fn own_past_review_stays(before: State, after: State, actor: Actor) -> Bool {
  after.reviews.all_changes(before.reviews, (key, _, _) => {
    (year, parish_id) = key
    year >= before.year
      or before.reviewer_of(year, parish_id) != actor.id
      or after.reviewer_of(year, parish_id) == actor.id
  })
}

// A confirmed review can only be given its first report. No report is left without its review, or
// the parish's next reviewer would find it.
pub fn reports(before: State, after: State, actor: Actor) -> Bool {
  is_by_reviewer = after.reports.all_changes(before.reports, (key, was, report) => {
    review = after.reviews.get(key) else return report is none
    if review.stage is :asked { return report is none }
    review.reviewer_id == actor.id
      and (review.stage is :reported or (review.stage is :confirmed and was is none))
  })

  is_by_reviewer
    and after.reviews.all_changes(
      before.reviews,
      (key, _, now) => (now is some(review) and review.stage is not :asked)
        or not after.reports.has(key),
    )
}
