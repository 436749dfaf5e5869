// These tests break each rule in `State.rules` on purpose. The mutations never do, so nothing else
// would notice if a rule were weakened or removed.

fn sample_state() -> State {
  var sample = State { year: 2026 }
  sample.parishes.put("ash", Parish { name: "Ash", band: :small, next_band: :small })
  sample
}

// Returns whether the rules let this user make the edit. Sue is the secretary.
fn is_allowed(user_id: Str, make_edit: fn(edit State)) -> Bool {
  before = sample_state()
  role = if user_id == "sue" { Role.secretary } else { Role.member }
  var after = copy before, tx = saved_state.fake_tx(user_id, Moment.epoch(), role.rank())
  make_edit(edit after)
  saved_state.run_rules(before, after, edit tx)
  tx.broken_rule is none
}

test "only a secretary sets another's name" {
  expect is_allowed(each("ann", "sue"), db => db.names.put("ann", "Ann"))
  expect not is_allowed("bo", db => db.names.put("ann", "Ann"))
}

test "only a secretary adds a parish, and nobody removes one" {
  parish = Parish { name: "Fir", band: :small, next_band: :small }
  expect is_allowed("sue", db => db.parishes.put("fir", parish))
  expect not is_allowed("ann", db => db.parishes.put("fir", parish))
  expect not is_allowed("sue", db => db.parishes.remove("ash"))
}

test "only a secretary runs the district" {
  expect is_allowed("sue", db => { db.year = 2027 })
  expect not is_allowed(each("ann", ""), db => { db.year = 2027 })
  expect not is_allowed("ann", db => { db.district.name = "Mine" })
}
