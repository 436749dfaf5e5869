// These tests break each rule on purpose, as a mutation with a bug might.
import server/private_rows { Private }
import ./state { Report, Stage, Treasurer, broken_rule, force, sample_state, set_offer }

const swap = "two treasurers never review each other in one year"
const ladder = "a reviewer goes up one band at a time"
const wrong_person = "each step of a review is taken by the right person"

// Returns the rule that stops someone from accepting a request for 2026.
pub fn rule_against_accepting(start: State, parish_id: Str, reviewer_id: Str) -> Text? {
  var db = copy start
  force(edit db, 2026, parish_id, reviewer_id, :asked)
  broken_rule(db, reviewer_id, after => force(edit after, 2026, parish_id, reviewer_id, :accepted))
}

pub fn with_review(year: Int, parish_id: Str, reviewer_id: Str, stage: Stage) -> State {
  var db = sample_state()
  force(edit db, year, parish_id, reviewer_id, stage)
  db
}

test "nobody reviews their own parish, even after handing over its books" {
  expect rule_against_accepting(sample_state(), "ash", each("ann", "old")) == swap
  expect rule_against_accepting(sample_state(), "box", each("ann", "old")) is none
}

test "two treasurers never review each other in one year" {
  stage = each(Stage.accepted, Stage.reported, Stage.confirmed)
  expect rule_against_accepting(with_review(2026, "ash", "bo", stage), "box", each("ann", "old"))
    == swap
  expect rule_against_accepting(with_review(2026, "ash", "bo", :asked), "box", "ann") is none
  expect rule_against_accepting(with_review(2025, "ash", "bo", stage), "box", "ann") is none
  expect rule_against_accepting(with_review(2026, "ash", "cy", stage), "box", "ann") is none
}

test "a release's test of the saved reviews finds a swap or a third year" {
  var db = with_review(2025, "box", "ann", :confirmed)
  force(edit db, 2024, "box", "ann", :confirmed)
  expect is_all_fair(db)
  (year, parish_id, reviewer_id) = each((2025, "ash", "bo"), (2026, "box", "ann"))
  force(edit db, year, parish_id, reviewer_id, :accepted)
  expect not is_all_fair(db)
}

test "a release's test of the saved reviews finds a band that wasn't earned" {
  stage = each(Stage.accepted, Stage.reported, Stage.confirmed)
  expect is_all_fair(with_review(2026, "dale", "ann", :asked))
  var db = with_review(2025, "cedar", "ann", stage)
  expect not is_all_fair(db)

  // None of these will do: one that's unconfirmed, someone else's, a later year's or a larger one.
  force(edit db, 2022, "box", "ann", :reported)
  force(edit db, 2023, "box", "di", :confirmed)
  force(edit db, 2026, "box", "ann", :confirmed)
  expect not is_all_fair(db)
  force(edit db, 2025, "dale", "ann", :confirmed)
  expect not is_all_fair(db)

  db.drop_review((2025, "dale"))
  force(edit db, each(2024, 2025), "box", "ann", :confirmed)
  expect is_all_fair(db)
}

test "a release's test of the saved reviews finds one that skips a band, or hides its parish's" {
  var db = with_review(2025, "box", "ann", :confirmed)
  force(edit db, 2026, "dale", "ann", :accepted)
  expect not is_all_fair(db)
  _ = db.reviews.update((2026, "dale"), review => { review.band = :medium })
  expect not is_all_fair(db)
  db.year = 2027  // The parish may have grown since.
  expect is_all_fair(db)
}

test "a release's test of the saved reviews finds one for a year that isn't open yet" {
  expect not is_all_fair(with_review(2027, "box", "ann", each(Stage.asked, Stage.accepted)))
}

test "only a confirmed review opens a band, and only the next one" {
  expect rule_against_accepting(sample_state(), "cedar", "ann") == ladder
  unconfirmed = with_review(2025, "box", "ann", each(Stage.accepted, Stage.reported))
  expect rule_against_accepting(unconfirmed, "cedar", "ann") == ladder
  confirmed = with_review(2025, "box", "ann", :confirmed)
  expect rule_against_accepting(confirmed, "cedar", "ann") is none
  expect rule_against_accepting(confirmed, "cedar", "bo") == ladder
  expect rule_against_accepting(confirmed, "dale", "ann") == ladder
}

test "a review can't be saved under another band than its parish's" {
  expect broken_rule(with_review(2026, "dale", "ann", :asked), "ann", db => {
    _ = db.reviews.update((2026, "dale"), review => {
      review.stage = :accepted
      review.band = :small
    })
  }) == "a review has its parish's band"

  before = with_review(2026, "box", "ann", :accepted)
  expect broken_rule(before, "bo", db => {
    _ = db.reviews.update((2026, "box"), review => {
      review.stage = :confirmed
      review.band = :large
    })
  }) == ladder

  expect broken_rule(before, "sue", db => {
    _ = db.parishes.update("box", box => { box.band = :large })
  }) == "an accepted review settles the band"
}

// Returns the rule that stops a user from moving Bo's review of Ash from one stage to another.
fn rule_against_moving(user_id: Str, from: Stage, to: Stage) -> Text? {
  broken_rule(
    with_review(2026, "ash", "bo", from),
    user_id,
    db => force(edit db, 2026, "ash", "bo", to),
  )
}

test "a secretary asks, the reviewer accepts, and the parish confirms" {
  var offering = sample_state()
  set_offer(edit offering, "bo", 1)
  expect broken_rule(offering, "sue", db => force(edit db, 2026, "ash", "bo", :asked)) is none
  expect broken_rule(
    sample_state(),
    "bo",
    db => force(edit db, 2026, "ash", "bo", each(Stage.asked, Stage.accepted)),
  ) == wrong_person
  expect rule_against_moving(each("sue", "ann"), :asked, :accepted) == wrong_person
  expect rule_against_moving("ann", :accepted, :confirmed) is none
  expect rule_against_moving("ann", :asked, :confirmed) == wrong_person
  expect rule_against_moving(each("sue", "bo", "cy", "old"), :accepted, :confirmed) == wrong_person
}

test "a review is dropped only by its reviewer or a secretary, and never once it's confirmed" {
  accepted = with_review(2026, "ash", "bo", :accepted)
  expect broken_rule(accepted, each("bo", "sue"), db => db.reviews.remove((2026, "ash"))) is none
  expect broken_rule(accepted, "ann", db => db.reviews.remove((2026, "ash"))) == wrong_person
  confirmed = with_review(2026, "ash", "bo", :confirmed)
  expect broken_rule(confirmed, each("bo", "sue"), db => db.reviews.remove((2026, "ash")))
    == "a confirmed review is final"
}

test "once a later year is open, a review is dropped only by a secretary who isn't its reviewer" {
  rule = "once a later year is open, nobody removes a review that they accepted"
  key: ReviewKey = (each(2024, 2025), "ash")
  reviewer_id = each("bo", "sue")
  var before = with_review(key.0, "ash", reviewer_id, :accepted)
  before.treasurers.put("sue", Treasurer { parish_id: "box" })
  expect broken_rule(before, reviewer_id, db => db.drop_review(key)) == rule
  expect broken_rule(
    before,
    reviewer_id,
    db => force(edit db, key.0, "ash", reviewer_id, :reported),
  ) is none

  by_sue: Text? = if reviewer_id == "sue" { rule } else { none }
  expect broken_rule(before, "sue", db => db.drop_review(key)) == by_sue
  expect broken_rule(before, "sue", db => force(edit db, key.0, "ash", reviewer_id, :asked))
    == by_sue
}

const from_within = "nobody arranges their own parish's review"

// Sue, the secretary, belongs to Ash. Cy offers a review.
fn with_sue_at_ash() -> State {
  var db = sample_state()
  db.treasurers.put("sue", Treasurer { parish_id: "ash", is_serving: each(true, false) })
  set_offer(edit db, "cy", 1)
  db
}

test "a secretary asks, withdraws, names an examiner and closes anywhere but their own parish" {
  (parish_id, broken) = each<(Text, Text?)>(("ash", from_within), ("box", none))
  key: ReviewKey = (2026, parish_id)
  var before = with_sue_at_ash()
  expect broken_rule(before, "sue", db => force(edit db, 2026, parish_id, "cy", :asked)) == broken
  expect broken_rule(before, "sue", db => db.outside.put(key, "Finch")) == broken

  is_closed = each(false, true)
  _ = before.parishes.update(parish_id, parish => { parish.is_closed = is_closed })
  expect broken_rule(before, "sue", db => {
    _ = db.parishes.update(parish_id, parish => { parish.is_closed = not is_closed })
  }) == broken

  before.outside.put(key, "Finch")
  expect broken_rule(before, "sue", db => db.outside.remove(key)) == broken
  before.outside.remove(key)
  force(edit before, 2026, parish_id, "di", each(Stage.asked, Stage.accepted))
  expect broken_rule(before, "sue", db => db.drop_review(key)) == broken
  expect broken_rule(before, "sue", db => force(edit db, 2026, parish_id, "cy", :asked)) == broken
}

test "a secretary ends a request for their own parish only once it has lapsed or is blocked" {
  var before = with_sue_at_ash()
  stage = each(Stage.asked, Stage.accepted)
  force(edit before, 2026, "ash", "bo", stage)
  expect broken_rule(before, "sue", db => {
    db.year = 2027
    db.drop_review((2026, "ash"))
  }) == if stage is :asked { none } else { some(Text(from_within)) }

  force(edit before, 2026, "ash", "bo", :asked)
  force(edit before, 2026, "box", "ann", :accepted)
  expect broken_rule(before, "sue", db => db.drop_review((2026, "ash"))) is none
}

test "a report is its reviewer's, until it's confirmed" {
  rule = "a report is its reviewer's, until it's confirmed"
  report = Private("ash", Report { checked: [], finding: :in_order, notes: "" })
  var before = with_review(2026, "ash", "bo", :reported)
  expect broken_rule(before, "bo", db => db.reports.put((2026, "ash"), report)) is none
  expect broken_rule(before, each("ann", "sue"), db => db.reports.put((2026, "ash"), report))
    == rule

  before.reports.put((2026, "ash"), report)
  expect broken_rule(before, "sue", db => db.reviews.remove((2026, "ash"))) == rule
  expect broken_rule(before, "sue", db => force(edit db, 2026, "ash", "cy", :asked)) == rule
  force(edit before, 2026, "ash", "bo", :confirmed)
  expect broken_rule(before, "bo", db => db.reports.remove((2026, "ash"))) == rule
}

test "a confirmed review takes one report, from its reviewer, which then never changes" {
  rule = "a report is its reviewer's, until it's confirmed"
  key: ReviewKey = (each(2025, 2026), "ash")
  first = Private("ash", Report { checked: [], finding: :concerns, notes: "Cash" })
  var before = with_review(key.0, "ash", "bo", :confirmed)
  expect broken_rule(before, "bo", db => db.reports.put(key, first)) is none
  expect broken_rule(before, each("ann", "sue"), db => db.reports.put(key, first)) == rule

  before.reports.put(key, first)
  corrected = Private("ash", Report { checked: [], finding: :in_order, notes: "" })
  expect broken_rule(before, "bo", db => db.reports.put(key, corrected)) == rule
}

test "once its report is in, a review isn't removed or put back a stage, and nor is the report" {
  rule = "a review stays once its report is in"
  key: ReviewKey = (each(2025, 2026), "ash")
  var before = with_review(key.0, "ash", "bo", :reported)
  before.reports.put(key, Private("ash", Report { checked: [], finding: :concerns, notes: "Cash" }))
  expect broken_rule(before, each("bo", "sue"), db => db.drop_review(key)) == rule
  expect broken_rule(before, "bo", db => db.reports.remove(key)) == rule
  expect broken_rule(before, "bo", db => force(edit db, key.0, "ash", "bo", :accepted)) == rule
  expect broken_rule(before, "sue", db => {
    db.drop_review(key)
    force(edit db, key.0, "ash", each("bo", "cy"), :asked)
  }) == rule

  corrected = Private("ash", Report { checked: [], finding: :in_order, notes: "" })
  expect broken_rule(before, "bo", db => db.reports.put(key, corrected)) is none
  expect broken_rule(before, "ann", db => force(edit db, key.0, "ash", "bo", :confirmed)) is none
}

test "a parish doesn't have both a reviewer and an outside examiner" {
  rule = "a parish has one reviewer a year"
  expect broken_rule(
    with_review(2026, "ash", "bo", :asked),
    "sue",
    db => db.outside.put((2026, "ash"), "Finch"),
  ) == rule
  var before = sample_state()
  set_offer(edit before, "bo", 1)
  before.outside.put((2026, "ash"), "Finch")
  expect broken_rule(before, "sue", db => force(edit db, 2026, "ash", "bo", :asked)) == rule
}

test "nobody is asked for more than they offered, though they may keep what they have" {
  rule = "nobody is asked for more than they offered"
  var before = with_review(2026, "ash", "di", each(Stage.asked, Stage.accepted, Stage.confirmed))
  force(edit before, 2025, "box", "di", :confirmed)
  set_offer(edit before, "di", 2, last_year: 2026)
  expect broken_rule(before, "sue", db => force(edit db, 2026, "box", "di", :asked)) is none
  expect broken_rule(before, "sue", db => {
    force(edit db, 2026, "box", "di", :asked)
    force(edit db, 2026, "cedar", "di", :asked)
  }) == rule

  set_offer(edit before, "di", 1)
  expect broken_rule(before, "sue", db => force(edit db, 2026, "box", "di", :asked)) == rule
  expect rule_against_accepting(before, "box", "di") is none

  force(edit before, 2026, "box", "ann", :asked)
  set_offer(edit before, "di", 4, last_year: 2025)
  expect broken_rule(before, "sue", db => force(edit db, 2026, "box", "di", :asked)) == rule
}

test "a past year's outside examiner isn't added, renamed or erased" {
  rule = "only this year's outside examiner can change"
  var before = sample_state()
  before.outside.put((2025, "dale"), "Finch")
  before.outside.put((2026, "dale"), "Finch")
  expect broken_rule(before, "sue", db => db.outside.remove((2026, "dale"))) is none
  expect broken_rule(before, "sue", db => db.outside.remove((2025, "dale"))) == rule
  year = each(2024, 2025, 2027)
  expect broken_rule(before, "sue", db => db.outside.put((year, "dale"), "Wren")) == rule
}

test "no treasurer is noted as an outside examiner, at any parish" {
  key = (2026, each("ash", "dale"))
  expect broken_rule(sample_state(), "sue", db => db.outside.put(key, each("Ann", " di ")))
    == "an outside examiner isn't a treasurer"
  expect broken_rule(sample_state(), "sue", db => db.outside.put(key, "Ann Finch")) is none
}
