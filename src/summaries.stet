// A review as the screens show it.
import time
import ../share/bands { Band }
import ./account
import ./eligibility { Obstacle }
import ./state { Review, ReviewKey, Stage, State }

// All that a decision about a review depends on. The page sends back the one that it showed, and
// the decision is refused if any of it has changed since.
pub data Assignment {
  year: Int,
  parish_id: Text,
  reviewer_id: Text,
  band: Band,
  stage: Stage,
  since: Moment,
}

pub fn Assignment.key(self) -> ReviewKey { (@year, @parish_id) }

pub data Summary {
  key id: Text,
  assignment: Assignment,
  parish_name: Text,
  reviewer_name: Text,
  blocker: Obstacle?,
  is_overdue: Bool,
}

pub fn assignment(db: State, key: ReviewKey, review: Review) -> Assignment {
  (year, parish_id) = key
  Review { reviewer_id, stage, since, .. } = review

  // Until it's accepted, a review follows its parish's band.
  band = if stage is :asked { db.parish(parish_id).band } else { review.band }
  Assignment { year, parish_id, reviewer_id, band, stage, since }
}

pub fn summary(db: State, key: ReviewKey, review: Review, now: Moment) -> Summary {
  (year, parish_id) = key
  is_past_due = year < db.year or (db.district.due is some(due) and due < time.date(now))
  Summary {
    id: "{year}/{parish_id}",
    assignment: assignment(db, key, review),
    parish_name: db.parish(parish_id).name,
    reviewer_name: account.name_of(db, review.reviewer_id),
    blocker: eligibility.blocker(db, key, review),
    is_overdue: is_past_due and review.stage is not :confirmed,
  }
}
