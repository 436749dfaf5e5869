import ./state { Stage, add_parish, force, sample_state }

// The sample district, in which the named treasurers each offer one review.
fn offering(names: [Str]) -> State {
  var db = sample_state()
  for name in names {
    _ = db.treasurers.update(name, row => { row.places = 1 })
  }

  db
}

fn pairs(db: State) -> List<Text> {
  suggest(db).map((parish_id, it) => "{parish_id}: {it.name}").sorted()
}

test "an empty district gets no suggestions, and nor does one where nobody has offered" {
  expect pairs(State {}).is_empty() and pairs(sample_state()).is_empty()
}

test "the only experienced reviewer is kept for the larger parish" {
  var db = offering(["ann", "cy"])
  force(edit db, 2025, "box", "ann", :confirmed)
  expect pairs(db) == ["box: cy", "cedar: ann"]
}

test "someone who would move up is preferred to someone who already has" {
  var db = offering(["cy", "di"])
  force(edit db, 2025, "box", "cy", :confirmed)
  _ = db.parishes.update("box", box => { box.is_closed = true })
  expect pairs(db) == ["ash: di"]
  expect suggest(db).get("ash")?.is_step_up == true
}

test "nobody is suggested where they've declined, or where a request would cross another" {
  var db = offering(["ann"])
  expect pairs(db) == ["box: ann"]
  force(edit db, 2026, "ash", "bo", :asked)
  expect pairs(db).is_empty()
  db.drop_review((2026, "ash"))
  db.declines.put((2026, "box", "ann"), "")
  expect pairs(db).is_empty()
}

test "a parish whose request is blocked gets a new suggestion" {
  var db = offering(["ann", "bo", "cy"])
  force(edit db, 2026, "ash", "bo", :asked)
  force(edit db, 2026, "box", "ann", :accepted)
  expect pairs(db) == ["ash: cy"]
}

test "a request that's blocked doesn't keep anyone from being suggested" {
  var db = offering(["ann"])
  force(edit db, 2026, "ash", "bo", :asked)
  _ = db.parishes.update("ash", ash => { ash.band = :large })
  expect pairs(db) == ["box: ann"]
}

type Person = ann | bo | cy | di | old
type Place = ash | box | cedar | dale
type Year = Int where 2023 <= it <= 2026

test "every suggestion can be accepted, on top of all the others" (
  history: List<(Year, Place, Person, Stage)>,
) {
  var db = offering(Person.all.map(it => it.name))
  for (year, place, person, stage) in history {
    force(edit db, year, place.name, person.name, stage)
  }

  for parish_id, suggestion in suggest(db) {
    who = eligibility.reviewer(db, suggestion.reviewer_id)
      else panic("only treasurers are suggested")
    expect eligibility.obstacle(db, who, 2026, parish_id, db.parish(parish_id).band) is none
    expect db.reviewer_of(2026, parish_id) is none
    force(edit db, 2026, parish_id, who.id, :accepted)
  }
}

test "a blocked request makes no difference to the suggestions, or to how anyone fits" (
  requests: [Person?; 4],
  history: List<(Year, Place, Person, Stage)>,
) {
  var db = offering(Person.all.map(it => it.name))
  for (year, place, person, stage) in history {
    force(edit db, year, place.name, person.name, stage)
  }

  for at, asked in requests {
    if asked is some(person) {
      force(edit db, 2026, Place.all[at].name, person.name, :asked)
    }
  }

  var cleared = copy db
  for place in Place.all {
    if eligibility.needs_reviewer(db, place.name) { cleared.drop_review((2026, place.name)) }
  }

  expect pairs(db) == pairs(cleared)
  for place in Place.all {
    expect ranked(db, volunteers(db), place.name)
      == ranked(cleared, volunteers(cleared), place.name)
  }
}

test "a district of 300 small parishes is covered in full" {
  var db = State { year: 2026 }
  for number in 0..300 {
    add_parish(edit db, "parish {number}", :small, "treasurer {number}")
    _ = db.treasurers.update("treasurer {number}", row => { row.places = 1 })
  }

  expect suggest(db).size == 300
}
