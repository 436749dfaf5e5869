// These tests break each rule in `State.rules` on purpose. The mutations never do, so nothing else
// would notice if a rule were weakened or removed.

fn sample_state() -> State {
  var sample = State { year: 2026 }
  sample.parishes.put("ash", Parish { name: "Ash", band: :small, next_band: :small })
  sample.treasurers.put("ann", Treasurer { parish_id: "ash" })
  sample.treasurers.put("old", Treasurer { parish_id: "ash", is_serving: false })
  sample
}

// Returns whether the rules let this user make the edit. Sue is the secretary.
fn is_allowed(user_id: Str, make_edit: fn(edit State)) -> Bool {
  before = sample_state()
  role = if user_id == "sue" { Role.secretary } else { Role.member }
  var after = copy before, tx = saved_state.fake_tx(user_id, Moment.epoch(), role.rank())
  make_edit(edit after)
  saved_state.run_rules(before, after, edit tx)
  tx.broken_rule is none
}

test "people keep their own details" {
  application = Application { parish_name: "Fir", band: :small }
  expect is_allowed(each("fay", "sue"), db => db.applications.put("fay", application))
  expect not is_allowed("ann", db => db.applications.put("fay", application))

  contact = Contact { email: "ann@example.com", phone: "" }
  expect is_allowed("ann", db => db.contacts.put("ann", Private("ann", contact)))
  expect not is_allowed("bo", db => db.contacts.put("ann", Private(each("ann", "bo"), contact)))

  expect is_allowed(each("ann", "sue"), db => db.names.put("ann", "Ann"))
  expect not is_allowed("bo", db => db.names.put("ann", "Ann"))
}

test "only a secretary adds a parish, and nobody removes one" {
  parish = Parish { name: "Fir", band: :small, next_band: :small }
  expect is_allowed("sue", db => db.parishes.put("fir", parish))
  expect not is_allowed("ann", db => db.parishes.put("fir", parish))
  expect not is_allowed("sue", db => db.parishes.remove("ash"))
}

test "only a secretary runs the district" {
  expect is_allowed("sue", db => { db.year = 2027 })
  expect not is_allowed(each("ann", ""), db => { db.year = 2027 })
  expect not is_allowed("ann", db => { db.district.name = "Mine" })
}

test "only a secretary lets a treasurer in, and their parish never changes" {
  at_ash = Treasurer { parish_id: "ash" }
  expect is_allowed("sue", db => db.treasurers.put(each("fay", "old"), at_ash))
  expect not is_allowed("fay", db => db.treasurers.put("fay", at_ash))
  expect not is_allowed("old", db => db.treasurers.put("old", at_ash))
  expect not is_allowed(each("ann", "sue"), db => db.treasurers.put("ann", Treasurer {
    parish_id: "box",
  }))

  expect not is_allowed(each("ann", "sue"), db => db.treasurers.remove("ann"))
}
