// A review as the screens show it.
import time
import ../share/bands { Band }
import ./account
import ./eligibility { Obstacle }
import ./state { Checker, EarlierReview, Review, ReviewKey, Stage, State }

// All that a decision about a review depends on. The page sends back the one that it showed, and
// the decision is refused if any of it has changed since.
pub data Assignment {
  year: Int,
  parish_id: Text,
  reviewer_id: Text,
  band: Band,
  stage: Stage,
  since: Moment,
}

pub fn Assignment.key(self) -> ReviewKey { (@year, @parish_id) }

pub data Summary {
  key id: Text,
  assignment: Assignment,
  parish_name: Text,
  reviewer_name: Text,
  blocker: Obstacle?,
  is_overdue: Bool,
}

pub fn assignment(db: State, key: ReviewKey, review: Review) -> Assignment {
  (year, parish_id) = key
  Review { reviewer_id, stage, since, .. } = review

  // Until it's accepted, a review follows its parish's band.
  band = if stage is :asked { db.parish(parish_id).band } else { review.band }
  Assignment { year, parish_id, reviewer_id, band, stage, since }
}

pub fn summary(db: State, key: ReviewKey, review: Review, now: Moment) -> Summary {
  (year, parish_id) = key
  is_past_due = year < db.year or (db.district.due is some(due) and due < time.date(now))
  Summary {
    id: "{year}/{parish_id}",
    assignment: assignment(db, key, review),
    parish_name: db.parish(parish_id).name,
    reviewer_name: account.name_of(db, review.reviewer_id),
    blocker: eligibility.blocker(db, key, review),
    is_overdue: is_past_due and review.stage is not :confirmed,
  }
}

// A review from before the app. As with an Assignment, a decision sends back the one that it
// showed.
pub data EarlierSummary {
  key id: Text,
  year: Int,
  parish_id: Text,
  parish_name: Text,
  checker: Checker,
  checker_name: Text,
  band: Band,
  is_confirmed: Bool,
}

pub fn EarlierSummary.key(self) -> ReviewKey { (@year, @parish_id) }

pub fn earlier(db: State, key: ReviewKey, review: EarlierReview) -> EarlierSummary {
  (year, parish_id) = key
  EarlierReview { checker, band, is_confirmed, .. } = review
  EarlierSummary {
    id: "{year}/{parish_id}",
    year,
    parish_id,
    parish_name: db.parish(parish_id).name,
    checker,
    checker_name: checker_name(db, checker),
    band,
    is_confirmed,
  }
}

pub fn checker_name(db: State, checker: Checker) -> Text {
  match checker {
    :treasurer(id) => account.name_of(db, id)
    :outside(name) => name
  }
}
