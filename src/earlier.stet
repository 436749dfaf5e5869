// Reviews that were done before the district used the app. A secretary records each as it happened,
// even if the app wouldn't have allowed it, unless that makes a year in the app unfair.
import calls { Seen }
import extra/text_order
import server/backend { Staff, Tx }
import ../share/bands { Band }
import ./access
import ./account
import ./notices
import ./outside
import ./promises
import ./state { Checker, EarlierReview, State }
import ./summaries { EarlierSummary }
import ./three_years

const years_before_the_app = 5

pub data Choice { id: Text, label: Text }

// What the form offers. `years` has the latest first, and `treasurers` those of other parishes.
pub data Choices { years: List<Int>, treasurers: List<Choice> }

export query choices(staff: Staff, db: State, parish_id: Text) -> Choices {
  var treasurers = List<Choice>()
  for row in db.treasurers.all() {
    (id, home_id) = (row.key(), row.value().parish_id)
    if home_id != parish_id and id != staff.id {
      treasurers.push(Choice {
        id,
        label: "{account.name_of(db, id)}, of {db.parish(home_id).name}",
      })
    }
  }

  text_order.sort_by(edit treasurers, it => it.label)
  first = db.first_year()
  Choices { years: List.filled_by(years_before_the_app, at => first - 1 - at), treasurers }
}

export mutation record(
  _: Staff,
  edit db: State,
  edit tx: Tx,
  year: Int,
  parish_id: Text,
  checker: Checker,
  band: Band,
) {
  access.check_is_impartial(db, tx.user_id, parish_id, checker)
  parish = db.parishes.get(parish_id) else fail calls.not_found("There's no such parish.")
  check_year(db, year)
  if db.earlier.has((year, parish_id)) {
    fail calls.invalid("{parish.name} already has an earlier review for {year}.", field: "year")
  }

  check_is_from_outside(db, checker, parish_id)
  name = summaries.checker_name(db, checker)
  if three_years.app_year_made_third(db, checker, year, parish_id) is some(third) {
    job = if db.outside.has((third, parish_id)) { "outside examination" } else { "review" }
    fail calls.invalid(
      "That would make {name}'s {third} {job} of {parish.name} a third year running."
    )
  }

  review = EarlierReview { checker, band, recorder_id: tx.user_id, is_confirmed: false }
  db.earlier.put((year, parish_id), review)
  question = "Did {name} review your {year} accounts? Please confirm it, or say that it's wrong"
  notices.tell_parish(db, edit tx, parish_id, question)
}

fn check_year(db: State, year: Int) {
  first = db.first_year()
  oldest = first - years_before_the_app
  if not (oldest <= year < first) {
    fail calls.invalid("Choose a year from {oldest} to {first - 1}.", field: "year")
  }
}

fn check_is_from_outside(db: State, checker: Checker, parish_id: Str) {
  match checker {
    :treasurer(id) => {
      home_id = db.home_of(id) else fail calls.not_found("There's no such treasurer.")
      if home_id == parish_id {
        fail calls.invalid("Choose a treasurer of another parish.", field: "reviewer_id")
      }
    }
    :outside(name) => outside.check_is_no_treasurer(db, name)
  }
}

export mutation remove(_: Staff, edit db: State, edit tx: Tx, seen: Seen<EarlierSummary>) {
  key = seen.value.key()
  review = still_waiting(db, seen)
  access.check_is_impartial(db, tx.user_id, key.1, review.checker)
  db.earlier.remove(key)
}

export mutation confirm(edit db: State, edit tx: Tx, seen: Seen<EarlierSummary>) {
  // It opens every band up to one above the one that the parish was shown.
  claim if succeeds and seen.value.checker is :treasurer(id) {
    every band: Band {
      if band.level <= seen.value.band.level + 1 { promises.has_reached(db, id, band) }
    }
  }

  (year, parish_id) = seen.value.key()
  access.check_answers_for(db, tx.user_id, parish_id)
  review = still_waiting(db, seen)
  access.check_recorder_is_outside(db, parish_id, review)
  db.earlier.put((year, parish_id), EarlierReview { ..review, is_confirmed: true })
  if review.checker is :treasurer(id) {
    news = "{db.parish(parish_id).name} has confirmed your review of its {year} accounts"
    notices.tell(edit tx, id, news)
  }
}

// The parish says that it's wrong.
export mutation dispute(edit db: State, edit tx: Tx, seen: Seen<EarlierSummary>) {
  (year, parish_id) = seen.value.key()
  access.check_answers_for(db, tx.user_id, parish_id)
  review = still_waiting(db, seen)
  db.earlier.remove((year, parish_id))
  news = "{db.parish(parish_id).name} says that the review you recorded for {year} is wrong"
  notices.tell(edit tx, review.recorder_id, news)
}

// Returns the review, if it's unconfirmed and still as the caller saw it.
fn still_waiting(db: State, seen: Seen<EarlierSummary>) -> EarlierReview {
  key = seen.value.key()
  review = db.earlier.get(key) else fail calls.not_found("That earlier review has been removed.")
  if review.is_confirmed {
    fail calls.invalid("That review has been confirmed, so it stays on record.")
  }

  seen.check_unchanged(summaries.earlier(db, key, review))
  review
}
