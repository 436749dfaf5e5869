// These tests break each rule on purpose, as a mutation with a bug might.
import ../share/bands { Band }
import ./review_rules { rule_against_accepting, is_all_fair }
import ./state { Checker, Treasurer, broken_rule, force, force_earlier, sample_state }

const wrong_person = "each step of an earlier review is taken by the right person"
pub const by_ann = Checker.treasurer("ann")

// Returns the rule that stops Sue, the secretary, from recording a review of Box.
pub fn rule_against_recording(before: State, year: Int, checker: Checker) -> Text? {
  broken_rule(before, "sue", db => force_earlier(edit db, year, "box", checker))
}

test "an earlier review is from the five years before the first that the app has anything for" {
  var db = sample_state()
  match each(0..3) {
    0 => db.year = 2025
    1 => force(edit db, 2025, "ash", "cy", each(:asked, :accepted))
    else => db.outside.put((2025, "dale"), "Finch")
  }

  expect rule_against_recording(db, each(2020, 2024), by_ann) is none
  expect rule_against_recording(db, each(2019, 2025), by_ann)
    == "an earlier review is from the five years before the app"
}

test "an earlier review is by another parish's treasurer or an outsider" {
  expect rule_against_recording(
    sample_state(),
    2025,
    each(Checker.treasurer("old"), Checker.outside("Finch")),
  ) is none
  insider = each(Checker.treasurer("bo"), Checker.treasurer("nobody"), Checker.outside("CY"))
  expect rule_against_recording(sample_state(), 2025, insider)
    == "an earlier review is by another parish's treasurer or an outsider"
}

test "a secretary records an earlier review in their own name, and as waiting" {
  (user_id, recorder_id, is_confirmed) =
    each(("cy", "cy", false), ("sue", "cy", false), ("sue", "sue", true))
  review = EarlierReview { checker: by_ann, band: :small, recorder_id, is_confirmed }
  expect broken_rule(sample_state(), user_id, db => db.earlier.put((2025, "box"), review))
    == wrong_person
}

test "nobody records or removes one for their own parish, or one that names them" {
  var before = sample_state()
  before.names.put("sue", "Sue Finch")
  (home_id, checker) = each<(Text?, Checker)>(
    ("box", by_ann),
    ("ash", :treasurer("sue")),
    (none, :outside("sue finch")),
  )
  if home_id is some(parish_id) {
    before.treasurers.put("sue", Treasurer { parish_id, is_serving: false })
  }

  expect rule_against_recording(before, 2025, checker) == wrong_person
  force_earlier(edit before, 2025, "box", checker)
  force_earlier(edit before, 2025, "dale", by_ann)
  expect broken_rule(before, each("sue", "ann", "cy"), db => db.earlier.remove((2025, "box")))
    == wrong_person
  expect broken_rule(before, "sue", db => db.earlier.remove((2025, "dale"))) is none
}

fn rule_against_confirming(before: State, user_id: Str) -> Text? {
  broken_rule(
    before,
    user_id,
    db => force_earlier(edit db, 2025, "box", by_ann, is_confirmed: true),
  )
}

test "only the parish's serving treasurers answer, and they confirm just what was recorded" {
  var before = sample_state()
  before.treasurers.put("flo", Treasurer { parish_id: "box", is_serving: false })
  force_earlier(edit before, 2025, "box", by_ann)
  expect rule_against_confirming(before, "bo") is none
  expect rule_against_confirming(before, each("ann", "cy", "flo", "sue")) == wrong_person
  expect broken_rule(before, "bo", db => db.earlier.remove((2025, "box"))) is none
  expect broken_rule(before, "flo", db => db.earlier.remove((2025, "box"))) == wrong_person
  larger = EarlierReview { checker: by_ann, band: :large, recorder_id: "sue", is_confirmed: true }
  expect broken_rule(before, "bo", db => db.earlier.put((2025, "box"), larger)) == wrong_person

  before.treasurers.put("sue", Treasurer { parish_id: "box" })
  expect rule_against_confirming(before, each("bo", "sue")) == wrong_person
}

test "a confirmed earlier review is never changed or removed" {
  var before = sample_state()
  force_earlier(edit before, 2025, "box", by_ann, is_confirmed: true)
  user_id = each("bo", "sue")
  expect broken_rule(before, user_id, db => db.earlier.remove((2025, "box")))
    == "a confirmed earlier review is final"
  expect broken_rule(before, user_id, db => force_earlier(edit db, 2025, "box", by_ann))
    == wrong_person
}

test "only a confirmed earlier review opens bands, for its treasurer, up to one above its own" {
  (band, wanted) = (each(Band.all), each(Band.all))
  var db = sample_state()
  db.parishes.put("box", state.Parish { name: "box", band })
  db.parishes.put("dale", state.Parish { name: "dale", band: wanted })
  (checker, is_confirmed) =
    (each(by_ann, Checker.treasurer("cy"), Checker.outside("ann")), each(true, false))
  force_earlier(edit db, 2025, "box", checker, is_confirmed: is_confirmed)
  is_open =
    wanted is :small or (checker == by_ann and is_confirmed and wanted.level <= band.level + 1)
  broken: Text? = if is_open { none } else { "a reviewer goes up one band at a time" }
  expect rule_against_accepting(db, "dale", "ann") == broken

  force(edit db, 2026, "dale", "ann", :accepted)
  expect is_all_fair(db) == is_open
}
