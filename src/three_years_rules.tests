// These tests break each rule on purpose, as a mutation with a bug might. test/releases.stet tries
// `as_examiner_spelled_alike`, which only refuses something by itself when a release starts.
import ./earlier_rules { by_ann, rule_against_recording }
import ./review_rules { is_all_fair, rule_against_accepting, with_review }
import ./state { Stage, broken_rule, force, force_earlier, sample_state }

test "nobody reviews one parish three years running" {
  var db = with_review(2025, "box", "ann", each(Stage.accepted, Stage.confirmed))
  force(edit db, 2023, "box", "ann", :confirmed)
  expect rule_against_accepting(db, "box", "ann") is none
  force(edit db, 2024, "box", "ann", :confirmed)
  expect rule_against_accepting(db, "box", "ann") == "nobody reviews one parish three years running"
  expect rule_against_accepting(db, "box", "cy") is none
  force(edit db, 2025, "box", "cy", :confirmed)
  expect rule_against_accepting(db, "box", "ann") is none
}

test "years as a parish's outside examiner count toward three running" {
  rule = "years as an outside examiner count toward three running"
  (first, second) = each((2024, 2025), (2025, 2024))
  var db = sample_state()
  db.outside.put((first, "box"), "ANN")
  expect rule_against_accepting(db, "box", "ann") is none
  if each(true, false) {
    db.outside.put((second, "box"), "Ann")
  } else {
    force(edit db, second, "box", "ann", :confirmed)
  }

  expect rule_against_accepting(db, "box", "ann") == rule
  expect rule_against_accepting(db, "box", "cy") is none
}

test "no outside examiner does one parish three years running, however their name is typed" {
  var before = sample_state()
  before.outside.put((2023, "dale"), "J. Finch")
  before.outside.put((2025, "dale"), "J Finch")
  expect broken_rule(before, "sue", db => db.outside.put((2026, "dale"), "J. Finch")) is none

  before.outside.remove((2023, "dale"))
  before.outside.put((2024, "dale"), "J.FINCH")
  name: Text = each("J. Finch", " j  finch ")
  expect broken_rule(before, "sue", db => db.outside.put((2026, "dale"), name))
    == "no outside examiner does one parish three years running"
  expect broken_rule(before, "sue", db => db.outside.put((2026, "cedar"), name)) is none
  expect broken_rule(before, "sue", db => db.outside.put((2026, "dale"), "K. Finch")) is none
}

test "no run of three ends in the app, whichever of its years is saved last" {
  rule = "an earlier review makes no third year running in the app"
  (first, second) = each((2024, 2025), (2025, 2024))
  var db = sample_state()
  force_earlier(edit db, 2023, "box", by_ann)
  force_earlier(edit db, first, "box", by_ann)
  expect rule_against_accepting(db, "box", "ann") is none
    and rule_against_recording(db, second, by_ann) is none

  var accepted = copy db
  force(edit accepted, 2026, "box", "ann", :accepted)
  expect rule_against_recording(accepted, second, by_ann) == rule
  force_earlier(edit db, second, "box", by_ann)
  expect rule_against_accepting(db, "box", "ann") == "nobody reviews one parish three years running"

  expect is_all_fair(db) and is_all_fair(accepted)
  force(edit db, 2026, "box", "ann", :accepted)
  expect not is_all_fair(db)
}

test "the same goes for an outside examiner, and for one who has become a treasurer" {
  var db = sample_state()
  force_earlier(edit db, 2025, "box", :outside("J. Finch"))
  var noted = copy db
  noted.outside.put((2026, "box"), "J Finch")
  expect rule_against_recording(noted, 2024, :outside("j finch"))
    == "an earlier review makes no third year running in the app"

  force_earlier(edit db, 2024, "box", :outside("j finch"))
  expect broken_rule(db, "sue", after => after.outside.put((2026, "box"), "J Finch"))
    == "no outside examiner does one parish three years running"
  db.names.put("ann", "J Finch")
  expect rule_against_accepting(db, "box", "ann")
    == "years as an outside examiner count toward three running"
}
