// The district's own details, and which year's accounts are being reviewed.
import calls { Edit }
import time
import server/backend { Now, Staff, User }
import server/rules
import ../share/bands { Band }
import ./promises
import ./state { database, Name, Note, ReviewKey, State }

// Each band's field says in the district's own words which parishes belong in it.
pub data Details {
  name: Name,
  due: time.Date?,
  small: Note,
  medium: Note,
  large: Note,
  largest: Note,
}

pub data BandMeaning { key band: Band, meaning: Text }

pub data Overview { year: Int, details: Details, bands: List<BandMeaning> }

// `first_years` are those that a new district may choose to start from. `uncovered` counts the
// parishes that would go without a review if the year ended now.
pub data Calendar { year: Int, may_open_next: Bool, first_years: List<Int>, uncovered: Int }

// A new district starts with last year's accounts.
pub fn start_once() {
  if database.state().year != state.no_year { return }
  last_year = time.date(Clock.now()).year - 1
  database.change(rules.no_caller(), (db, _) => {
    if db.year == state.no_year and not has_reviews(db) { db.year = last_year }
  })
}

// Newcomers read this too, since they need it to choose a band.
export query overview(_: User, db: State) -> Overview {
  details = details_of(db.district)
  bands = Band.all.map(band => BandMeaning { band, meaning: meaning_of(details, band) })
  Overview { year: db.year, details, bands }
}

fn details_of(saved: state.District) -> Details {
  state.District { name, due, small, medium, large, largest } = saved
  Details { name, due, small, medium, large, largest }
}

fn meaning_of(details: Details, band: Band) -> Text {
  match band {
    :small => details.small
    :medium => details.medium
    :large => details.large
    :largest => details.largest
  }
}

export mutation update(_: Staff, edit db: State, change: Edit<Details>) -> Details {
  Details { name, due, small, medium, large, largest } = change.over(details_of(db.district))
  db.district = state.District { name, due, small, medium, large, largest }
  details_of(db.district)
}

// `year` is the one on the caller's screen, which a secretary may have closed since.
pub fn check_is_open(db: State, year: Int) {
  if year != db.year {
    fail calls.invalid("The district is now reviewing the {db.year} accounts.")
  }
}

export query calendar(_: Staff, db: State, now: Now) -> Calendar {
  Calendar {
    year: db.year,
    may_open_next: has_begun(db.year + 1, now),
    first_years: if has_reviews(db) { [] } else { first_years(now) },
    uncovered: db.parishes.all().keys().count(id => is_uncovered(db, id)),
  }
}

fn is_uncovered(db: State, parish_id: Str) -> Bool {
  not db.parish(parish_id).is_closed
    and db.reviewer_of(db.year, parish_id) is none
    and not db.outside.has((db.year, parish_id))
}

fn has_reviews(db: State) -> Bool {
  db.reviews.size() > 0 or db.outside.size() > 0 or db.earlier.size() > 0
}

fn has_begun(year: Int, now: Moment) -> Bool { year <= time.date(now).year }

fn first_years(now: Moment) -> List<Int> {
  List.filled_by(4, years_ago => time.date(now).year - years_ago)
}

export mutation start_from(_: Staff, edit db: State, now: Now, year: Int) {
  if db.earlier.size() > 0 {
    fail calls.invalid("Earlier reviews are on record, so the first year can't be changed.")
  }

  if has_reviews(db) {
    fail calls.invalid("Reviews have begun, so the year can't be changed.")
  }

  if not first_years(now).has(year) { fail calls.invalid("Choose one of the last four years.") }
  db.year = year
}

// This takes the year to open, so that two secretaries who both press the button can't skip one.
export mutation open_year(_: Staff, edit db: State, now: Now, year: Int) {
  if year <= db.year {
    fail calls.invalid("The {year} accounts have already been opened.")
  }

  if year != db.year + 1 { fail calls.invalid("The {db.year + 1} accounts come first.") }
  if not has_begun(year, now) { fail calls.invalid("You can open {year} once it has begun.") }

  db.year = year
  db.district.due = db.district.due?.plus_months(12)
  move_to_next_bands(edit db)
  drop_requests(edit db, year - 1)
}

fn move_to_next_bands(edit db: State) {
  for id in db.parishes.all().keys() {
    if db.reviewer_of(db.year, id) is not none { panic("a year has no reviews before it opens") }
    _ = db.parishes.update(id, parish => {
      parish.band = parish.band_next_year()
      parish.next_band = none
    })
  }
}

fn drop_requests(edit db: State, year: Int) {
  for key in db.reviews.all().under(year).keys() {
    invariant promises.only_removes_requests(old db, db)
    invariant every other: ReviewKey {
      other.0 == year or db.reviews.row(other) == (old db).reviews.row(other)
    }

    if db.reviews.get(key)?.stage == :asked { db.drop_review(key) }
  }
}
