import ./state { Stage, force, sample_state, set_offer }

type Person = ann | bo | cy | di | old
type Place = ash | box | cedar | dale
type Year = Int where 2023 <= it <= 2026
data Entry { year: Year, place: Place, person: Person, stage: Stage }

// The brief's rules, written out again over a plain list of what has happened.
fn is_eligible(entries: [Entry], person: Person, place: Place) -> Bool {
  taken = entries.filter(it => it.stage != :asked)
  theirs = taken.filter(it => it.person == person)
  finished = theirs.filter(it => it.stage == :confirmed).map(it => size(it.place)).max() else 0
  home(person) != place
    and size(place) <= finished + 1
    and theirs.count(it => it.place == place and it.year is 2024 | 2025) < 2
    and not taken.any(
      it => it.year == 2026 and it.place == home(person) and home(it.person) == place
    )
}

table home(person: Person) -> Place {
  :ann or :old => :ash
  :bo          => :box
  :cy          => :cedar
  :di          => :dale
}

table size(place: Place) -> Int {
  :ash or :box => 1
  :cedar       => 2
  :dale        => 3
}

test "eligibility agrees with a plain reading of the brief" (history: List<Entry>) {
  var db = sample_state()
  for it in history {
    force(edit db, it.year, it.place.name, it.person.name, it.stage)
  }

  latest = Map.of(history, it => ((it.year, it.place), it)).values()
  for person in Person.all {
    who = reviewer(db, person.name) else panic("they're all treasurers")
    for place in Place.all {
      band = db.parishes.get(place.name)?.band else panic("they're all listed")
      expect (obstacle(db, who, 2026, place.name, band) is none)
        == is_eligible(latest, person, place)
    }
  }
}

test "a request uses up a place, unless it's blocked or from another year" {
  var db = sample_state()
  set_offer(edit db, "ann", 2)
  force(edit db, 2025, "box", "ann", :confirmed)
  expect places_left(db, "ann") == 2
  force(edit db, 2026, "box", "ann", :asked)
  force(edit db, 2026, "cedar", "ann", :accepted)
  expect places_left(db, "ann") == 0
  force(edit db, 2026, "ash", "bo", :accepted)
  expect places_left(db, "ann") == 1
}
