// The secretary's view of the year, with a row for each parish.
import fields
import server/backend { Now, Staff }
import ../share/bands { Band }
import ./access
import ./eligibility
import ./parishes
import ./state { Stage, State }
import ./suggestions { Suggestion }
import ./summaries { EarlierSummary, Summary }

pub type Status = needs_reviewer | asked | accepted | reported | confirmed | outside | closed

// `reviewer` is whoever has been asked, or else the person who is suggested. `is_own` marks the
// secretary's own parish, for which they can't ask anyone.
pub data Row {
  key id: Text,
  name: Text,
  treasurers: Text,
  band: Band,
  status: Status,
  is_overdue: Bool,
  reviewer: Text,
  suggested_id: Text?,
  is_step_up: Bool,
  is_own: Bool,
}

pub Row is fields.Fields

// `left_over` has the reviews from past years that were never confirmed, and `waiting` has the
// unconfirmed ones from before the app.
pub data Board { rows: List<Row>, left_over: List<Summary>, waiting: List<EarlierSummary> }

export query this_year(staff: Staff, db: State, now: Now) -> Board {
  suggested = suggestions.suggest(db)
  var board = Board {
    rows: db.parishes.all().keys().map(id => row(staff, db, id, suggested.get(id), now)),
    left_over: [],
    waiting: [],
  }

  for saved in db.reviews.all() {
    (key, review) = (saved.key(), saved.value())
    if key.0 < db.year and review.stage is not :confirmed {
      board.left_over.push(summaries.summary(db, key, review, now))
    }
  }

  for saved in db.earlier.all() {
    (key, review) = (saved.key(), saved.value())
    if not review.is_confirmed { board.waiting.push(summaries.earlier(db, key, review)) }
  }

  board
}

fn row(staff: Staff, db: State, id: Str, suggestion: read Suggestion?, now: Moment) -> Row {
  parish = db.parish(id)
  review =
    eligibility.standing_review(db, id).map(it => summaries.summary(db, (db.year, id), it, now))
  examiner = db.outside.get((db.year, id))
  Row {
    id,
    name: parish.name,
    treasurers: parishes.treasurer_names(db, id).join(" and "),
    band: parish.band,
    status: if examiner is none {
      status(parish.is_closed, review?.assignment.stage)
    } else {
      :outside
    },
    is_overdue: review?.is_overdue == true,
    reviewer: review?.reviewer_name else suggestion?.name else examiner else "",
    suggested_id: suggestion?.reviewer_id,
    is_step_up: suggestion?.is_step_up == true,
    is_own: access.belongs_to(db, staff.id, id),
  }
}

fn status(is_closed: Bool, stage: Stage?) -> Status {
  match stage {
    none => if is_closed { :closed } else { :needs_reviewer }
    some(:asked) => :asked
    some(:accepted) => :accepted
    some(:reported) => :reported
    some(:confirmed) => :confirmed
  }
}
