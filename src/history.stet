// The reviews on record, and what follows from them.
part of state

// For an id that came from a saved row. Parishes are never removed.
pub fn State.parish(self, id: Str) -> Parish { @parishes.get(id) else panic("no such parish") }

pub fn State.drop_review(edit self, key: ReviewKey) {
  @reviews.remove(key)
  @reports.remove(key)
  @reminders.remove(key)
}

// Returns the earliest year that has a review, a request or an outside examiner that was made in
// the app, or else the year that's open.
pub fn State.first_year(self) -> Int {
  claim result <= @year
  claim every key: ReviewKey {
    if promises.is_in_app(self, key) { result <= key.0 }
  }

  claim result == @year or any key: ReviewKey { promises.is_in_app(self, key) and key.0 == result }

  first_review = @reviews.all().limit(1).keys().first()?.0 else @year
  first_examiner = @outside.all().limit(1).keys().first()?.0 else @year
  min(@year, min(first_review, first_examiner))
}

// Returns who has taken on a parish's review. A request that hasn't been accepted doesn't count.
pub fn State.reviewer_of(self, year: Int, parish_id: Str) -> Text? {
  review = try @reviews.get((year, parish_id))
  if review.stage is :asked { none } else { review.reviewer_id }
}

// Counts someone's reviews and requests for a year, including any request that's blocked.
pub fn State.places_held(self, reviewer_id: Str, year: Int) -> Int {
  claim result == min(promises.places_held(self, reviewer_id, year), 1 << 50)

  @reviews.count_by(it => it.year_and_reviewer, (year, Text(reviewer_id)))
}

pub fn State.home_of(self, treasurer_id: Str) -> Text? { @treasurers.get(treasurer_id)?.parish_id }

// Returns the band of each review that someone has been confirmed as finishing, in the app or
// before it.
pub fn State.finished_bands(self, reviewer_id: Str) -> List<Band> {
  in_app = @reviews.all_with_key(it => it.reviewer, reviewer_id).values()
  before_app = @earlier.all_with_key(it => it.reviewer, reviewer_id).values()
  in_app.filter(it => it.stage is :confirmed).map(it => it.band)
    + before_app.filter(it => it.is_confirmed).map(it => it.band)
}

// Returns the largest of those bands.
pub fn State.largest_finished(self, reviewer_id: Str) -> Band? {
  claim every band: Band {
    promises.has_reached(self, reviewer_id, band) == (band.level <= (result?.level else 0) + 1)
  }

  (in_app, before_app) = (@largest_in_app(reviewer_id), @largest_before_app(reviewer_id))
  if (before_app?.level else 0) > (in_app?.level else 0) { before_app } else { in_app }
}

fn State.largest_in_app(self, reviewer_id: Str) -> Band? {
  claim if result is some(band) {
    any key: ReviewKey {
      @reviews.row(key) is some(review)
        and review.reviewer_id == reviewer_id
        and review.stage is :confirmed
        and review.band == band
    }
  }

  claim every key: ReviewKey {
    if @reviews.row(key) is some(review)
        and review.reviewer_id == reviewer_id
        and review.stage is :confirmed {
      result is some(band) and review.band.level <= band.level
    }
  }

  theirs = @reviews.all_with_key(it => it.reviewer, reviewer_id).keys()
  best = try theirs.max_by(key => @finished_band(key)?.level else 0)
  @finished_band(best)
}

fn State.finished_band(self, key: ReviewKey) -> Band? {
  review = try @reviews.get(key)
  if review.stage is :confirmed { review.band } else { none }
}

pub fn State.largest_before_app(self, reviewer_id: Str) -> Band? {
  claim if result is some(band) {
    any key: ReviewKey { promises.earned_before_app(self, reviewer_id, key) == band }
  }

  claim every key: ReviewKey {
    if promises.earned_before_app(self, reviewer_id, key) is some(earned) {
      result is some(band) and earned.level <= band.level
    }
  }

  theirs = @earlier.all_with_key(it => it.reviewer, reviewer_id).keys()
  best = try theirs.max_by(key => @confirmed_earlier_band(key)?.level else 0)
  @confirmed_earlier_band(best)
}

fn State.confirmed_earlier_band(self, key: ReviewKey) -> Band? {
  review = try @earlier.get(key)
  if review.is_confirmed { review.band } else { none }
}

// Returns whether reviewing the parish in `year` would give someone three years in a row there, by
// the reviews in the app alone.
pub fn State.would_run_three_years(self, reviewer_id: Str, year: Int, parish_id: Str) -> Bool {
  did_year_before = @reviewer_of(year - 1, parish_id) == reviewer_id
  does_year_after = @reviewer_of(year + 1, parish_id) == reviewer_id
  (did_year_before and @reviewer_of(year - 2, parish_id) == reviewer_id)
    or (did_year_before and does_year_after)
    or (does_year_after and @reviewer_of(year + 2, parish_id) == reviewer_id)
}

// The same for an examiner from outside the scheme, who is known only by name. This counts the
// years before the app too.
pub fn State.would_examine_three_years(self, name: Name, year: Int, parish_id: Str) -> Bool {
  claim result == promises.would_be_third_outside_year(self, name, year, parish_id)

  did_year_before = @is_examiner(name, year - 1, parish_id)
  does_year_after = @is_examiner(name, year + 1, parish_id)
  (did_year_before and @is_examiner(name, year - 2, parish_id))
    or (did_year_before and does_year_after)
    or (does_year_after and @is_examiner(name, year + 2, parish_id))
}

// Returns the year in the app that an earlier review for `year` would make a third one running.
pub fn State.third_year_after(self, checker: Checker, year: Int, parish_id: Str) -> Int? {
  if not @is_by(checker, year + 1, parish_id) { return none }
  if @is_taken_in_app(year + 1, parish_id) and @is_by(checker, year - 1, parish_id) {
    return year + 1
  }

  if @is_taken_in_app(year + 2, parish_id) and @is_by(checker, year + 2, parish_id) {
    return year + 2
  }

  none
}

pub fn State.is_taken_in_app(self, year: Int, parish_id: Str) -> Bool {
  claim result == promises.is_taken_in_app(self, (year, parish_id))

  @reviewer_of(year, parish_id) is not none or @outside.has((year, parish_id))
}

pub fn State.is_by(self, checker: Checker, year: Int, parish_id: Str) -> Bool {
  claim result == promises.is_by(self, checker, year, parish_id)

  match checker {
    :treasurer(id) => @has_checked(id, year, parish_id)
    :outside(name) => @is_examiner(name, year, parish_id)
  }
}

// Returns whether someone was a parish's reviewer as a treasurer, in the app or before it.
pub fn State.has_reviewed(self, id: Str, year: Int, parish_id: Str) -> Bool {
  @reviewer_of(year, parish_id) == id
    or (@earlier.get((year, parish_id))?.checker is some(:treasurer(recorded)) and recorded == id)
}

// Returns whether a treasurer took on a parish's accounts for a year, in any way. They may have
// been its outside examiner before they joined.
pub fn State.has_checked(self, id: Str, year: Int, parish_id: Str) -> Bool {
  claim result == promises.has_checked(self, id, year, parish_id)

  examiner = @outside.get((year, parish_id))
  @reviewer_of(year, parish_id) == id
    or (examiner is some(name) and @is_named(id, name))
    or (@earlier.get((year, parish_id)) is some(review) and @is_checker(id, review.checker))
}

pub fn State.is_checker(self, user_id: Str, checker: Checker) -> Bool {
  claim result == promises.is_checker(self, user_id, checker)

  match checker {
    :treasurer(id) => id == user_id
    :outside(name) => @is_named(user_id, name)
  }
}

pub fn State.has_treasurer_named(self, name: Str) -> Bool {
  claim result == any id: Text {
    @treasurers.row(id) is not none and promises.is_named(self, id, name)
  }

  @treasurers.all().keys().any(id => @is_named(id, name))
}

fn State.is_named(self, id: Str, name: Str) -> Bool {
  @names.get(id) is some(theirs) and name_key(theirs) == name_key(name)
}

fn State.is_examiner(self, name: Str, year: Int, parish_id: Str) -> Bool {
  (@outside.get((year, parish_id)) is some(noted) and name_key(noted) == name_key(name))
    or (@earlier.get((year, parish_id))?.checker is some(:outside(recorded))
      and name_key(recorded) == name_key(name))
}
