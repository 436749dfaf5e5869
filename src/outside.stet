// A parish for which no treasurer is eligible may bring in an examiner from outside the scheme. The
// secretary notes that here, so that the parish stops being offered reviewers. It earns nobody a
// band.
import calls
import server/backend { Staff, Tx }
import ./access
import ./assigning
import ./state { Name, State }
import ./three_years

export mutation arrange(
  _: Staff,
  edit db: State,
  edit tx: Tx,
  year: Int,
  parish_id: Text,
  examiner: Name,
) {
  access.check_oversees(db, tx.user_id, parish_id)
  _ = assigning.parish_in_need(db, year, parish_id)
  check_is_no_treasurer(db, examiner)
  if three_years.makes_three_as_examiner(db, examiner, year, parish_id) {
    fail calls.invalid("That would be their third year running at this parish.", field: "examiner")
  }

  // There may be a request here that's blocked, and it mustn't come back to life.
  if db.reviews.get((year, parish_id))?.stage == :asked { db.drop_review((year, parish_id)) }
  db.outside.put((year, parish_id), examiner)
}

pub fn check_is_no_treasurer(db: State, examiner: Str) {
  if db.has_treasurer_named(examiner) {
    fail calls.invalid(
      "A treasurer here has that name. If this is someone else, add their firm or town.",
      field: "examiner",
    )
  }
}

export mutation cancel(_: Staff, edit db: State, edit tx: Tx, year: Int, parish_id: Text) {
  access.check_oversees(db, tx.user_id, parish_id)
  if year != db.year {
    fail calls.invalid("An earlier year's examiner stays on record.")
  }

  db.outside.remove((year, parish_id))
}
