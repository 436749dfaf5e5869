// These tests break each rule in `State.rules` on purpose. The mutations never do, so nothing else
// would notice if a rule were weakened or removed.

// It's 2026. Ann serves Ash, where Old used to. Bo serves Box, Cy serves Cedar, and Di serves Dale.
// Those are all small, but for Cedar, which is medium, and Dale, which is large.
pub fn sample_state() -> State {
  var db = State { year: 2026 }
  add_parish(edit db, "ash", :small, "ann")
  add_parish(edit db, "box", :small, "bo")
  add_parish(edit db, "cedar", :medium, "cy")
  add_parish(edit db, "dale", :large, "di")
  db.treasurers.put("old", Treasurer { parish_id: "ash", is_serving: false })
  db
}

pub fn add_parish(edit db: State, id: Str, band: Band, treasurer_id: Str) {
  db.parishes.put(id, Parish { name: id, band })
  db.names.put(treasurer_id, treasurer_id)
  db.treasurers.put(treasurer_id, Treasurer { parish_id: id })
}

pub fn set_offer(edit db: State, treasurer_id: Str, places: Places, last_year: Int? = none) {
  saved = db.treasurers.get(treasurer_id) else panic("no such treasurer")
  db.treasurers.put(treasurer_id, Treasurer { ..saved, places, last_year })
}

// Saves a review without any of the mutations' checks.
pub fn force(edit db: State, year: Int, parish_id: Str, reviewer_id: Str, stage: Stage) {
  band = db.parishes.get(parish_id)?.band else panic("no such parish")
  review = Review { reviewer_id, asker_id: "sue", band, stage, since: Moment.epoch() }
  db.reviews.put((year, parish_id), review)
}

// The same for a review from before the app, which Sue recorded.
pub fn force_earlier(
  edit db: State,
  year: Int,
  parish_id: Str,
  checker: Checker,
  is_confirmed: Bool = false,
) {
  review = EarlierReview {
    checker,
    band: db.parish(parish_id).band,
    recorder_id: "sue",
    is_confirmed,
  }

  db.earlier.put((year, parish_id), review)
}

// Returns the name of the rule that stops this user's edit, if any does. Sue is the secretary.
pub fn broken_rule(before: State, user_id: Str, make_edit: fn(edit State)) -> Text? {
  role = if user_id == "sue" { Role.secretary } else { Role.member }
  var after = copy before, tx = saved_state.fake_tx(user_id, Moment.epoch(), role.rank())
  make_edit(edit after)
  saved_state.run_rules(before, after, edit tx)
  tx.broken_rule.map(error => "{error.text()}")
}

fn is_allowed(user_id: Str, make_edit: fn(edit State)) -> Bool {
  broken_rule(sample_state(), user_id, make_edit) is none
}

test "people keep their own details" {
  application = Application { parish_name: "Fir", band: :small }
  expect is_allowed(each("fay", "sue"), db => db.applications.put("fay", application))
  expect not is_allowed("ann", db => db.applications.put("fay", application))

  expect is_allowed("ann", db => db.declines.put((2026, "box", "ann"), "Too far"))
  expect not is_allowed("bo", db => db.declines.put((2026, "box", "ann"), "Too far"))

  contact = Contact { email: "ann@example.com", phone: "" }
  expect is_allowed("ann", db => db.contacts.put("ann", Private("ann", contact)))
  expect not is_allowed("bo", db => db.contacts.put("ann", Private(each("ann", "bo"), contact)))

  expect is_allowed(each("ann", "sue"), db => db.names.put("ann", "Ann"))
  expect not is_allowed("bo", db => db.names.put("ann", "Ann"))
}

test "only a secretary adds a parish, and nobody removes one" {
  parish = Parish { name: "Fir", band: :small }
  expect is_allowed("sue", db => db.parishes.put("fir", parish))
  expect not is_allowed("ann", db => db.parishes.put("fir", parish))
  expect not is_allowed("sue", db => db.parishes.remove("ash"))
}

test "a parish is edited only by its serving treasurers or a secretary" {
  larger = Parish { name: "ash", band: :large }
  expect is_allowed(each("ann", "sue"), db => db.parishes.put("ash", larger))
  expect not is_allowed(each("bo", "old"), db => db.parishes.put("ash", larger))
  expect not is_allowed("ann", db => db.parishes.put("ash", Parish { ..larger, is_closed: true }))
}

test "nobody lowers their own parish's band, for this year or next" (
  bands: (Band, Band),
  next_bands: (Band?, Band?),
) {
  var before = sample_state()
  before.parishes.put("ash", Parish { name: "ash", band: bands.0, next_band: next_bands.0 })
  changed = Parish { name: "ash", band: bands.1, next_band: next_bands.1 }
  is_lower = bands.1.level < bands.0.level
    or (next_bands.1 else bands.1).level < (next_bands.0 else bands.0).level
  broken: Text? = if is_lower { "nobody lowers their own parish's band" } else { none }
  expect broken_rule(before, "ann", db => db.parishes.put("ash", changed)) == broken

  before.treasurers.put("sue", Treasurer { parish_id: "box" })
  expect broken_rule(before, "sue", db => db.parishes.put("ash", changed)) is none
  before.treasurers.put("sue", Treasurer { parish_id: "ash", is_serving: each(true, false) })
  expect broken_rule(before, "sue", db => db.parishes.put("ash", changed)) == broken
}

test "opening a year takes a secretary's own parish down only as far as was expected" {
  var before = sample_state()
  before.treasurers.put("sue", Treasurer { parish_id: "dale" })
  before.parishes.put("dale", Parish { name: "dale", band: :large, next_band: :medium })
  band = each(Band.small, Band.medium)
  broken = broken_rule(before, "sue", db => {
    db.year = 2027
    db.parishes.put("dale", Parish { name: "dale", band, next_band: :medium })
  })

  expect (broken is none) == (band is :medium)
}

test "only a secretary runs the district" {
  expect is_allowed("sue", db => { db.year = 2027 })
  expect not is_allowed(each("ann", ""), db => { db.year = 2027 })
  expect not is_allowed("ann", db => db.outside.put((2026, "ash"), "A Friend"))
  expect not is_allowed("ann", db => { db.district.name = "Mine" })
}

test "only a secretary lets a treasurer in, and their parish never changes" {
  at_ash = Treasurer { parish_id: "ash" }
  expect is_allowed("sue", db => db.treasurers.put(each("fay", "old"), at_ash))
  expect not is_allowed("fay", db => db.treasurers.put("fay", at_ash))
  expect not is_allowed("old", db => db.treasurers.put("old", at_ash))
  expect not is_allowed(each("ann", "sue"), db => db.treasurers.put("ann", Treasurer {
    parish_id: "box",
  }))

  expect not is_allowed(each("ann", "sue"), db => db.treasurers.remove("ann"))
}

test "not even a secretary lets themselves in, or undoes their own handover" {
  rule = "nobody makes themselves a serving treasurer"
  serving = Treasurer { parish_id: "ash" }
  var before = sample_state()
  expect broken_rule(before, "sue", db => db.treasurers.put("sue", serving)) == rule
  before.treasurers.put("sue", Treasurer { ..serving, is_serving: false })
  expect broken_rule(before, "sue", db => db.treasurers.put("sue", serving)) == rule
}

test "a secretary records their own handover, and nobody else's at their own parish" {
  rule = "at their own parish, nobody records or undoes any handover but their own"
  (id, broken) = each<(Text, Text?)>(("ann", rule), ("old", rule), ("bo", none), ("sue", none))
  var before = sample_state()
  is_serving = id == "sue" or each(true, false)
  before.treasurers.put("sue", Treasurer { parish_id: "ash", is_serving })
  expect broken_rule(before, "sue", db => {
    _ = db.treasurers.update(id, row => { row.is_serving = not row.is_serving })
  }) == broken
}

test "nobody applies for a closed parish or is let in to it, but those who are there stay" {
  rule = "nobody joins a closed parish"
  var before = sample_state()
  before.parishes.put("ash", Parish { name: "ash", band: :small, is_closed: true })
  waiting = Application { parish_name: "Ash", band: :small, parish_id: "ash" }
  expect broken_rule(before, "fay", db => db.applications.put("fay", waiting)) == rule

  before.applications.put("fay", waiting)
  expect broken_rule(before, "sue", db => db.treasurers.put("fay", Treasurer { parish_id: "ash" }))
    == rule
  refused = Application { ..waiting, is_turned_down: true }
  expect broken_rule(before, "sue", db => db.applications.put("fay", refused)) is none
  expect broken_rule(before, "ann", db => set_offer(edit db, "ann", 2)) is none
}

test "only a treasurer makes their offer, though a secretary can end it" {
  var before = sample_state()
  set_offer(edit before, "ann", 2, last_year: 2026)
  expect broken_rule(before, "ann", db => set_offer(edit db, "ann", 4)) is none
  expect broken_rule(before, "sue", db => set_offer(edit db, "ann", 0)) is none
  expect broken_rule(before, "bo", db => set_offer(edit db, "ann", 0)) is not none

  (places, last_year) = each((Places(3), 2026), (Places(2), 2027))
  expect broken_rule(before, "sue", db => set_offer(edit db, "ann", places, last_year: last_year))
    == "only a treasurer makes their offer"
}

test "the years go forward one at a time, once there's a review" {
  var before = sample_state()
  expect broken_rule(before, "sue", db => { db.year = 2024 }) is none
  match each(0..3) {
    0 => force(edit before, 2026, "box", "ann", :accepted)
    1 => before.outside.put((2026, "box"), "Finch")
    else => force_earlier(edit before, 2021, "box", :treasurer("ann"))
  }

  expect broken_rule(before, "sue", db => { db.year = 2027 }) is none
  expect broken_rule(before, "sue", db => { db.year = each(2025, 2028) })
    == "the years go forward one at a time"
}
