// The district's list of parishes.
import calls { Edit }
import server/backend { Now, Staff, Tx, User }
import ../share/bands { Band }
import ./access
import ./account
import ./district
import ./names { name_key }
import ./state { Name, Parish, State }
import ./summaries { EarlierSummary, Summary }

// A secretary adds a parish whose treasurer hasn't joined, so that it isn't forgotten.
export mutation add(_: Staff, edit db: State, edit tx: Tx, name: Name, band: Band) -> Text {
  check_name_is_free(db, name)
  enter(edit db, edit tx, name, band)
}

// Lists a new parish, and ties anyone who has already applied for it to its id.
pub fn enter(edit db: State, edit tx: Tx, name: Name, band: Band) -> Text {
  id = tx.new_id()
  db.parishes.insert(id, Parish { name, band })
  for user_id in db.applications.all().keys() {
    _ = db.applications.update(user_id, waiting => {
      if waiting.parish_id is none and name_key(waiting.parish_name) == name_key(name) {
        waiting.parish_id = id
      }
    })
  }

  id
}

pub data Details { name: Name, band: Band, next_band: Band? }

// Who has a parish's year. An `examiner` is someone from outside the scheme who was noted in the
// app.
pub type Record =
  | review(Summary)
  | examiner(name: Text)
  | earlier(review: EarlierSummary, may_remove: Bool)

// No year has two records. The rules keep a review and an examiner apart, and an earlier review is
// from before either.
pub data HistoryEntry { key year: Int, record: Record }

// `history` has the newest first.
pub data FullParish {
  id: Text,
  details: Details,
  is_closed: Bool,
  is_band_settled: Bool,
  may_arrange: Bool,
  treasurers: List<Text>,
  history: List<HistoryEntry>,
}

export query one(user: User, db: State, now: Now, id: Text) -> FullParish {
  parish = access.parish(db, user, id)
  FullParish {
    id,
    details: details_of(parish),
    is_closed: parish.is_closed,
    is_band_settled: db.reviewer_of(db.year, id) is not none,
    may_arrange: access.oversees(db, user, id),
    treasurers: treasurer_names(db, id),
    history: history_of(db, user, id, now),
  }
}

fn history_of(db: State, user: User, parish_id: Str, now: Moment) -> List<HistoryEntry> {
  var history = List<HistoryEntry>()
  for row in db.reviews.all_with_key(it => it.parish, parish_id) {
    (key, review) = (row.key(), row.value())
    if access.may_read(db, user, key, review) {
      history.push(HistoryEntry {
        year: key.0,
        record: :review(summaries.summary(db, key, review, now)),
      })
    }
  }

  for row in db.outside.all() {
    (year, examined_id) = row.key()
    if examined_id == parish_id {
      history.push(HistoryEntry { year, record: :examiner(row.value()) })
    }
  }

  for row in db.earlier.all_with_key(it => it.parish, parish_id) {
    (key, review) = (row.key(), row.value())
    may_remove = access.may_remove(db, user, parish_id, review)
    history.push(HistoryEntry {
      year: key.0,
      record: :earlier(summaries.earlier(db, key, review), may_remove),
    })
  }

  history.sort_by(it => -it.year)
  history
}

fn details_of(parish: Parish) -> Details {
  Details { name: parish.name, band: parish.band, next_band: parish.next_band }
}

export mutation update(
  user: User,
  edit db: State,
  year: Int,
  id: Text,
  change: Edit<Details>,
) -> Details {
  saved = access.parish(db, user, id)
  district.check_is_open(db, year)
  Details { name, band, next_band } = change.over(details_of(saved))
  if name_key(name) != name_key(saved.name) { check_name_is_free(db, name) }
  if band != saved.band and db.reviewer_of(db.year, id) is not none {
    fail calls.invalid("A reviewer has accepted, so this year's band is settled.", field: "band")
  }

  changed = Parish { ..saved, name, band, next_band }
  if not access.oversees(db, user, id) { check_is_no_lower(saved, changed) }
  db.parishes.put(id, changed)
  Details { name, band, next_band }
}

// A parish that could call itself smaller would get a less experienced reviewer.
fn check_is_no_lower(saved: Parish, changed: Parish) {
  why = "Only a secretary or admin from outside this parish can lower its band."
  if changed.band.level < saved.band.level { fail calls.invalid(why, field: "band") }
  if changed.band_next_year().level < saved.band_next_year().level {
    fail calls.invalid(why, field: "next_band")
  }
}

export mutation set_closed(_: Staff, edit db: State, edit tx: Tx, id: Text, is_closed: Bool) {
  access.check_oversees(db, tx.user_id, id)
  saved = db.parishes.get(id) else fail calls.not_found("There's no such parish.")
  if is_closed and db.reviews.get((db.year, id))?.stage is some(:asked | :accepted) {
    fail calls.invalid(
      "Withdraw this year's reviewer first, or wait until the review is reported or confirmed."
    )
  }

  db.parishes.put(id, Parish { ..saved, is_closed })
}

pub fn treasurer_names(db: State, parish_id: Str) -> List<Text> {
  db.serving_at(parish_id).map(id => account.name_of(db, id))
}

// Returns the id of the parish with that name. An older list may have two that differ only in their
// punctuation, so an exact match comes first.
pub fn named(db: State, name: Str) -> Text? {
  wanted = name_key(name)
  alike = db.parishes.all().keys().filter(id => name_key(db.parish(id).name) == wanted)
  alike.first_where(id => db.parish(id).name == name) else alike.first()
}

fn check_name_is_free(db: State, name: Str) {
  if named(db, name) is not none {
    fail calls.invalid("There's already a parish with that name.", field: "name")
  }
}
