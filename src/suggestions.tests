import ./state { Stage, add_parish, force, sample_state, set_offer }

// The sample district, in which the named treasurers each offer one review.
fn with_offers_from(names: [Str]) -> State {
  var db = sample_state()
  for name in names { set_offer(edit db, name, 1) }

  db
}

fn pairs(db: State) -> List<Text> {
  suggest(db).map((parish_id, it) => "{parish_id}: {it.name}").sorted()
}

test "an empty district gets no suggestions, and nor does one where nobody has offered" {
  expect pairs(State {}).is_empty() and pairs(sample_state()).is_empty()
}

test "the only experienced reviewer is kept for the larger parish" {
  var db = with_offers_from(["ann", "cy"])
  force(edit db, 2025, "box", "ann", :confirmed)
  expect pairs(db) == ["box: cy", "cedar: ann"]
}

test "someone who would move up is preferred to someone who already has" {
  var db = with_offers_from(["cy", "di"])
  force(edit db, 2025, "box", "cy", :confirmed)
  _ = db.parishes.update("box", box => { box.is_closed = true })
  expect pairs(db) == ["ash: di"]
  expect suggest(db).get("ash")?.is_step_up == true
}

test "nobody is suggested where they've declined, or where a request would cross another" {
  var db = with_offers_from(["ann"])
  expect pairs(db) == ["box: ann"]
  force(edit db, 2026, "ash", "bo", :asked)
  expect pairs(db).is_empty()
  db.drop_review((2026, "ash"))
  db.declines.put((2026, "box", "ann"), "")
  expect pairs(db).is_empty()
}

test "a parish whose request is blocked gets a new suggestion" {
  var db = with_offers_from(["ann", "bo", "cy"])
  force(edit db, 2026, "ash", "bo", :asked)
  force(edit db, 2026, "box", "ann", :accepted)
  expect pairs(db) == ["ash: cy"]
}

test "a request that's blocked doesn't keep anyone from being suggested" {
  var db = with_offers_from(["ann"])
  force(edit db, 2026, "ash", "bo", :asked)
  _ = db.parishes.update("ash", ash => { ash.band = :large })
  expect pairs(db) == ["box: ann"]
}

// Ann and Bo keep large parishes, and each offers four reviews. The small parishes are P1, P2 and
// so on, and `asked` names whoever has been asked for the first few.
fn two_treasurers(small_parishes: Int, asked: [Str]) -> State {
  var db = State { year: 2026 }
  for (parish_id, name) in [("ash", "ann"), ("box", "bo")] {
    add_parish(edit db, parish_id, :large, name)
    set_offer(edit db, name, 4)
  }

  for number in 1..=small_parishes {
    db.parishes.put("P{number}", state.Parish { name: "P{number}", band: :small })
  }

  for at, name in asked { force(edit db, 2026, "P{at + 1}", name, :asked) }
  db
}

fn shares(db: State) -> List<Text> { suggest(db).map((_, it) => copy it.name).sorted() }

test "what someone already holds counts in spreading the work" {
  expect pairs(two_treasurers(5, ["ann", "ann", "ann"])) == ["P4: bo", "P5: bo"]
  expect pairs(two_treasurers(6, ["ann", "ann", "ann", "bo"])) == ["P5: bo", "P6: bo"]
  expect shares(two_treasurers(4, [])) == ["ann", "ann", "bo", "bo"]
  expect shares(two_treasurers(4, ["ann"])) == ["ann", "bo", "bo"]
}

test "blocked requests count for nothing in spreading the work" {
  var db = two_treasurers(5, ["ann", "ann", "ann"])
  for id in ["P1", "P2", "P3"] {
    _ = db.parishes.update(id, parish => { parish.band = :large })
  }

  expect shares(db) == ["ann", "bo"]
}

test "someone busier is still preferred for the one review that moves them up, and no other" {
  // Both have reached the medium band, but only Ann has a review in it.
  var db = two_treasurers(7, ["ann", "bo", "bo"])
  force(edit db, 2025, "P6", "ann", :confirmed)
  force(edit db, 2025, "P7", "bo", :confirmed)
  for id in ["P1", "P4", "P5"] {
    _ = db.parishes.update(id, parish => { parish.band = :medium })
  }

  for id in ["P6", "P7"] {
    _ = db.parishes.update(id, parish => { parish.is_closed = true })
  }

  expect pairs(db) == ["P4: bo", "P5: ann"]
}

test "someone who alone can do one parish is spared another" {
  var db = two_treasurers(4, ["bo"])
  db.declines.put((2026, "P4", "bo"), "")
  expect shares(db) == ["ann", "ann", "bo"]
}

type Person = ann | bo | cy | di | old
type Place = ash | box | cedar | dale
type Year = Int where 2023 <= it <= 2026

test "every suggestion can be accepted, on top of all the others" (
  history: List<(Year, Place, Person, Stage)>,
) {
  var db = with_offers_from(Person.all.map(it => it.name))
  for (year, place, person, stage) in history {
    force(edit db, year, place.name, person.name, stage)
  }

  for parish_id, suggestion in suggest(db) {
    who = eligibility.reviewer(db, suggestion.reviewer_id)
      else panic("only treasurers are suggested")
    expect eligibility.obstacle(db, who, 2026, parish_id, db.parish(parish_id).band) is none
    expect db.reviewer_of(2026, parish_id) is none
    force(edit db, 2026, parish_id, who.id, :accepted)
  }
}

test "a blocked request makes no difference to the suggestions, or to how anyone fits" (
  requests: [Person?; 4],
  history: List<(Year, Place, Person, Stage)>,
) {
  var db = with_offers_from(Person.all.map(it => it.name))
  for (year, place, person, stage) in history {
    force(edit db, year, place.name, person.name, stage)
  }

  for at, asked in requests {
    if asked is some(person) {
      force(edit db, 2026, Place.all[at].name, person.name, :asked)
    }
  }

  var cleared = copy db
  for place in Place.all {
    if eligibility.needs_reviewer(db, place.name) { cleared.drop_review((2026, place.name)) }
  }

  expect pairs(db) == pairs(cleared)
  for place in Place.all {
    expect ranked(db, volunteers(db), place.name)
      == ranked(cleared, volunteers(cleared), place.name)
  }
}

type Number = Int where 0 <= it <= 11

// The first five parishes each have a treasurer. `reviews` are last year's and this year's.
data District {
  bands: [Band; 12],
  offers: [state.Places; 5],
  reviews: List<(Bool, Number, Person, Stage)>,
}

fn state_of(drawn: District) -> State {
  var db = State { year: 2026 }
  for number, band in drawn.bands {
    db.parishes.put("P{number}", state.Parish { name: "P{number}", band })
  }

  for at, person in Person.all {
    add_parish(edit db, "P{at}", drawn.bands[at], person.name)
    set_offer(edit db, person.name, drawn.offers[at])
  }

  for (is_this_years, number, person, stage) in drawn.reviews {
    force(edit db, if is_this_years { 2026 } else { 2025 }, "P{number}", person.name, stage)
  }

  db
}

// A parish's own list goes by who would move up, and then by the reviews that each really holds.
test "once all the other suggestions are asked for, nobody suits a parish better than its own" (
  drawn: District,
) {
  var db = state_of(drawn)
  suggested = suggest(db)
  for id, it in suggested { force(edit db, 2026, id, it.reviewer_id, :asked) }
  for id, suggestion in suggested {
    var others_asked = copy db
    others_asked.drop_review((2026, id))
    pool = volunteers(others_asked)
    listed = ranked(others_asked, pool, id)
    scores = listed.map(((at, how)) => (how.rank(), pool[at].load))
    theirs = listed.find_where(((at, _)) => pool[at].reviewer.id == suggestion.reviewer_id)
      else panic("only volunteers are suggested")
    expect scores[theirs] == scores[0]
  }
}

test "a district of 300 small parishes is covered in full" {
  var db = State { year: 2026 }
  for number in 0..300 {
    add_parish(edit db, "parish {number}", :small, "treasurer {number}")
    set_offer(edit db, "treasurer {number}", 1)
  }

  expect suggest(db).size == 300
}
