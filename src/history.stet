// The reviews on record, and what follows from them.
part of state

// For an id that came from a saved row. Parishes are never removed.
pub fn State.parish(self, id: Str) -> Parish { @parishes.get(id) else panic("no such parish") }

pub fn State.drop_review(edit self, key: ReviewKey) {
  @reviews.remove(key)
  @reports.remove(key)
  @reminders.remove(key)
}

// Returns the earliest year that has a review, a request or an outside examiner that was made in
// the app, or else the year that's open.
pub fn State.first_year(self) -> Int {
  claim result <= @year
  claim every key: ReviewKey {
    if promises.is_in_app(self, key) { result <= key.0 }
  }

  claim result == @year or any key: ReviewKey { promises.is_in_app(self, key) and key.0 == result }

  first_review = @reviews.all().limit(1).keys().first()?.0 else @year
  first_examiner = @outside.all().limit(1).keys().first()?.0 else @year
  min(@year, min(first_review, first_examiner))
}

// Returns who has taken on a parish's review. A request that hasn't been accepted doesn't count.
pub fn State.reviewer_of(self, year: Int, parish_id: Str) -> Text? {
  review = try @reviews.get((year, parish_id))
  if review.stage is :asked { none } else { review.reviewer_id }
}

// Counts someone's reviews and requests for a year, including any request that's blocked.
pub fn State.places_held(self, reviewer_id: Str, year: Int) -> Int {
  claim result == min(promises.places_held(self, reviewer_id, year), 1 << 50)

  @reviews.count_by(it => it.year_and_reviewer, (year, Text(reviewer_id)))
}

pub fn State.home_of(self, treasurer_id: Str) -> Text? { @treasurers.get(treasurer_id)?.parish_id }

// Returns the ids of the treasurers who keep a parish's books now.
pub fn State.serving_at(self, parish_id: Str) -> List<Text> {
  @treasurers.all_with_key(it => it.serving, parish_id).keys()
}

// Returns the band of each review that someone has been confirmed as finishing, in the app or
// before it.
pub fn State.finished_bands(self, reviewer_id: Str) -> List<Band> {
  claim every band in result {
    any key: ReviewKey {
      (@reviews.row(key) is some(review)
          and review.reviewer_id == reviewer_id
          and review.stage is :confirmed
          and review.band == band)
        or promises.earned_before_app(self, reviewer_id, key) == band
    }
  }

  claim every key: ReviewKey {
    if @reviews.row(key) is some(review)
        and review.reviewer_id == reviewer_id
        and review.stage is :confirmed {
      result.has(review.band)
    }
  }

  claim every key: ReviewKey {
    if promises.earned_before_app(self, reviewer_id, key) is some(band) { result.has(band) }
  }

  in_app = @reviews.all_with_key(it => it.reviewer, reviewer_id).values()
  before_app = @earlier.all_with_key(it => it.reviewer, reviewer_id).values()

  // These give the first claim its keys.
  prove every review in in_app {
    any key: ReviewKey {
      @reviews.row(key) == review and review.reviewer_id == reviewer_id
    }
  }

  prove every review in before_app {
    any key: ReviewKey {
      @earlier.row(key) == review and review.checker == :treasurer(reviewer_id)
    }
  }

  in_app.filter(it => it.stage is :confirmed).map(it => it.band)
    + before_app.filter(it => it.is_confirmed).map(it => it.band)
}

// Returns the largest of those bands.
pub fn State.largest_finished(self, reviewer_id: Str) -> Band? {
  claim every band: Band {
    promises.has_reached(self, reviewer_id, band) == (band.level <= (result?.level else 0) + 1)
  }

  @finished_bands(reviewer_id).max_by(it => it.level)
}

// Whether an earlier review names this user, by their account or as an outside examiner.
pub fn State.is_checker(self, user_id: Str, checker: Checker) -> Bool {
  claim result == promises.is_checker(self, user_id, checker)

  match checker {
    :treasurer(id) => id == user_id
    :outside(name) => @is_named(user_id, name)
  }
}

pub fn State.has_treasurer_named(self, name: Str) -> Bool {
  claim result == any id: Text {
    @treasurers.row(id) is not none and promises.is_named(self, id, name)
  }

  @treasurers.all().keys().any(id => @is_named(id, name))
}

pub fn State.is_named(self, id: Str, name: Str) -> Bool {
  @names.get(id) is some(theirs) and name_key(theirs) == name_key(name)
}
