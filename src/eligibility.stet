// Who may review whom. Asking, accepting, the suggestions and the outlook all go by `obstacle`.
import ../share/bands { Band }
import ./promises
import ./state { Review, ReviewKey, State }
import ./three_years

pub table Obstacle | to_reviewer: Str                                        | to_secretary: Str {
  own_parish       | "You can't review your own parish."                     | "It's their own parish."
  too_large        | "That parish is more than one band above the largest that you've finished." | "They haven't reached this band."
  third_year       | "You can't review the same parish three years running." | "It would be their third year running."
  swap             | "That parish's treasurer is reviewing yours this year, so you can't review theirs." | "This parish's treasurer is reviewing theirs."
}

// `ceiling` is the largest band that's open to them.
pub data Reviewer { id: Text, home_id: Text, ceiling: Band }

pub fn reviewer(db: State, id: Str) -> Reviewer? {
  // They've earned every band up to their ceiling.
  claim if result is some(who) and promises.skips_no_band(db) and promises.is_up_to_date(db) {
    (who.ceiling.level <= 3 or promises.has_earned(db, id, :largest, db.year))
      and (who.ceiling.level <= 2 or promises.has_earned(db, id, :large, db.year))
      and (who.ceiling.level <= 1 or promises.has_earned(db, id, :medium, db.year))
  }

  Reviewer { id, home_id: try db.home_of(id), ceiling: bands.ceiling(db.largest_finished(id)) }
}

// Returns why someone can't review a parish that's in `band`, or none if they can.
pub fn obstacle(db: State, who: Reviewer, year: Int, parish_id: Str, band: Band) -> Obstacle? {
  // The rules would all hold if everyone were refused, so this says that nobody is without cause.
  claim if result is not none {
    who.home_id == parish_id
      or band.level > who.ceiling.level
      or promises.would_be_third_year(db, who.id, year, parish_id)
      or promises.checked_last_two_years(db, who.id, year, parish_id)
      or (any other: Text {
        promises.is_from(db, other, parish_id)
          and promises.is_reviewing(db, other, year, who.home_id)
      })
  }

  if who.home_id == parish_id { return :own_parish }
  if band.level > who.ceiling.level { return :too_large }
  if three_years.makes_three_in_either_role(db, who.id, year, parish_id) { return :third_year }
  if db.reviewer_of(year, who.home_id) is some(theirs) and db.home_of(theirs) == parish_id {
    return :swap
  }

  none
}

// Returns why a request can't be accepted any more. That happens if the parish has changed band
// since, or if two treasurers were asked to review each other and the other one accepted first.
pub fn blocker(db: State, key: ReviewKey, review: Review) -> Obstacle? {
  claim if db.reviews.row(key) == review { (result is not none) == promises.is_blocked(db, key) }

  if review.stage is not :asked { return none }
  (year, parish_id) = key
  obstacle(db, try reviewer(db, review.reviewer_id), year, parish_id, db.parish(parish_id).band)
}

// Returns this year's review of a parish, unless it's only a request that's blocked.
pub fn standing_review(db: State, parish_id: Str) -> Review? {
  key: ReviewKey = (db.year, parish_id)
  review = try db.reviews.get(key)
  if blocker(db, key, review) is none { review } else { none }
}

pub fn needs_reviewer(db: State, parish_id: Str) -> Bool {
  not db.parish(parish_id).is_closed
    and not db.outside.has((db.year, parish_id))
    and standing_review(db, parish_id) is none
}

// Returns the parishes that someone has taken on this year, or could still accept.
pub fn workload(db: State, reviewer_id: Str) -> List<Text> {
  theirs = db.reviews.all_with_key(it => it.reviewer, reviewer_id).keys()
  theirs
    .filter(key => key.0 == db.year and standing_review(db, key.1) is not none)
    .map(key => key.1)
}

pub fn places_left(db: State, reviewer_id: Str) -> Int {
  offered = db.treasurers.get(reviewer_id)?.places_in(db.year) else 0
  max(0, offered - workload(db, reviewer_id).size)
}
