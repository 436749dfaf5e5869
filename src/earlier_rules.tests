// These tests break each rule on purpose, as a mutation with a bug might.
import ./state { Checker, Treasurer, broken_rule, force, force_earlier, sample_state }

const wrong_person = "each step of an earlier review is taken by the right person"
const by_ann = Checker.treasurer("ann")

// Returns the rule that stops Sue, the secretary, from recording a review of Box.
fn recording(before: State, year: Int, checker: Checker) -> Text? {
  broken_rule(before, "sue", db => force_earlier(edit db, year, "box", checker))
}

test "an earlier review is from the five years before the first that the app has anything for" {
  var db = sample_state()
  match each(0..3) {
    0 => db.year = 2025
    1 => force(edit db, 2025, "ash", "cy", each(:asked, :accepted))
    else => db.outside.put((2025, "dale"), "Finch")
  }

  expect recording(db, each(2020, 2024), by_ann) is none
  expect recording(db, each(2019, 2025), by_ann)
    == "an earlier review is from the five years before the app"
}

test "an earlier review is by another parish's treasurer or an outsider" {
  expect recording(sample_state(), 2025, each(Checker.treasurer("old"), Checker.outside("Finch")))
    is none
  insider = each(Checker.treasurer("bo"), Checker.treasurer("nobody"), Checker.outside("CY"))
  expect recording(sample_state(), 2025, insider)
    == "an earlier review is by another parish's treasurer or an outsider"
}

test "a secretary records an earlier review in their own name, and as waiting" {
  (user_id, recorder_id, is_confirmed) =
    each(("cy", "cy", false), ("sue", "cy", false), ("sue", "sue", true))
  review = EarlierReview { checker: by_ann, band: :small, recorder_id, is_confirmed }
  expect broken_rule(sample_state(), user_id, db => db.earlier.put((2025, "box"), review))
    == wrong_person
}

test "nobody records or removes one for their own parish, or one that names them" {
  var before = sample_state()
  before.names.put("sue", "Sue Finch")
  (home_id, checker) = each<(Text?, Checker)>(
    ("box", by_ann),
    ("ash", :treasurer("sue")),
    (none, :outside("sue finch")),
  )
  if home_id is some(parish_id) {
    before.treasurers.put("sue", Treasurer { parish_id, is_serving: false })
  }

  expect recording(before, 2025, checker) == wrong_person
  force_earlier(edit before, 2025, "box", checker)
  force_earlier(edit before, 2025, "dale", by_ann)
  expect broken_rule(before, each("sue", "ann", "cy"), db => db.earlier.remove((2025, "box")))
    == wrong_person
  expect broken_rule(before, "sue", db => db.earlier.remove((2025, "dale"))) is none
}
