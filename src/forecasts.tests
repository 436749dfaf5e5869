// This compares next year's outlook with what really happens once that year is opened.
import random
import server/scenarios
import ../share/bands { Band }
import ./histories { Pair, new_pair }
import ./main { play }
import ./model { Model, Person, Place, admin, draw_year, last_year }
import ./outlook { Forecast, Outlook, Standing }
import ./treasurers

with scenarios

test "the outlook says who can be asked once next year is opened" (seed: u64) {
  set_time_limit(5m)
  play(() => {
    var pair = new_pair(), rng = random.new(seed)
    while pair.model.year < last_year {
      for step in draw_year(pair.model, edit rng) { _ = pair.step(step) }
      open_as_foreseen(edit pair)
    }
  })
}

fn open_as_foreseen(edit pair: Pair) {
  foreseen = pair.secretary.send(Server.outlook.next_year())
  under_way = pair.model.entries.filter(it => it.stage is :accepted | :reported)
  accept_second_years(edit pair)
  expect pair.step(:open_year(admin)) is none
  expect foreseen.year == pair.model.year

  open = Place.all.filter(it => pair.model.is_in_need(it))
  expect foreseen.forecasts.map(it => (place_of(it), it.band))
    == open.map(it => (it, pair.model.band(it))).sorted_by(it => -it.1.level)

  ready = foreseen.forecasts.map(it => try_everyone(edit pair, place_of(it)))
  expect foreseen.supply.map(it => it.ready) == places_by_band(pair)
  safe = foreseen.forecasts.filter(it => it.verdict is :one_person | :covered)
  expect can_cover(pair.model, safe.map(it => place_of(it)))

  // The rest of the outlook is about what happens if the reviews that were under way are confirmed.
  for entry in under_way {
    host = serving_host(edit pair, entry.place)
    expect pair.step(:act(:confirm, host, entry.year, entry.place)) is none
  }

  for review in pair.model.earlier.filter(it => not it.is_confirmed) {
    host = serving_host(edit pair, review.place)
    expect pair.step(:settle(:confirm, host, review.year, review.place)) is none
  }

  expect foreseen.supply.map(it => it.ready + it.hoped_for) == places_by_band(pair)
  is_anyone_climbing = foreseen.supply.any(it => it.hoped_for > 0)
  for at, forecast in foreseen.forecasts {
    compare(forecast, ready[at], try_everyone(edit pair, place_of(forecast)), is_anyone_climbing)
  }

  promised = foreseen.forecasts.filter(it => it.verdict is not :nobody | :stretched)
  expect can_cover(pair.model, promised.map(it => place_of(it)))
}

fn place_of(forecast: Forecast) -> Place {
  Place.from_name(forecast.name) else panic("there are no other parishes")
}

// The outlook expects these requests to be accepted.
fn accept_second_years(edit pair: Pair) {
  for entry in pair.model.entries.filter(it => it.stage is :asked) {
    if pair.model.doer(entry.year - 1, entry.place) == :treasurer(entry.person) {
      _ = pair.step(:act(:accept, entry.person, entry.year, entry.place))
    }
  }
}

// Returns someone who can confirm for a parish, having undone any handover of theirs.
fn serving_host(edit pair: Pair, place: Place) -> Person {
  host = Person.all.first_where(it => it.home == place) else panic("each has a treasurer")
  expect pair.step(:set_serving(admin, host, true)) is none
  host
}

// What came of asking someone. `refusal` is "" if they were asked, and went on to accept.
data Answer { person: Person, refusal: Text }

// Each review is withdrawn again, so that the next person can be tried.
fn try_everyone(edit pair: Pair, place: Place) -> List<Answer> {
  var answers = List<Answer>()
  year = pair.model.year
  for person in Person.all {
    refusal = pair.step(:ask(admin, person, place))
    if refusal is none {
      expect pair.step(:act(:accept, person, year, place)) is none
      expect pair.step(:act(:withdraw, admin, year, place)) is none
    }

    answers.push(Answer { person, refusal: refusal?.message else "" })
  }

  answers
}

fn compare(
  forecast: Forecast,
  at_once: [Answer],
  once_confirmed: [Answer],
  is_anyone_climbing: Bool,
) {
  ready = at_once.filter(it => it.refusal == "").map(it => it.person)
  in_all = once_confirmed.filter(it => it.refusal == "").map(it => it.person)
  refused = once_confirmed.filter(it => it.refusal != "")
  expect_group(forecast, :ready, ready)
  expect_group(forecast, :once_confirmed, in_all.filter(it => not ready.has(it)))
  expect_group(forecast, :third_year, refused_with(refused, "third year running"))
  expect_group(forecast, :not_offering, refused_with(refused, "hasn't offered"))

  expect (forecast.verdict is :nobody) == in_all.is_empty()
  if forecast.verdict is :nobody | :stretched { return }

  // Its ready people may be needed elsewhere until then. outlook.tests says exactly when.
  if forecast.verdict is :depends and is_anyone_climbing { return }
  expect forecast.verdict == match ready.size {
    0 => :depends
    1 => :one_person
    else => :covered
  }
}

fn refused_with(answers: [Answer], words: Str) -> List<Person> {
  answers.filter(it => it.refusal.contains(words)).map(it => it.person)
}

// A group names only its first four.
fn expect_group(forecast: Forecast, standing: Standing, people: [Person]) {
  group = forecast.groups.first_where(it => it.standing == standing)
  names = people.map(it => Text(it.name)).sorted()
  expect (group?.count else 0) == names.size
  expect (group?.names else []) == names[..min(names.size, 4)]
}

// Counts the reviews that are on offer now in each band, by the secretary's register.
fn places_by_band(pair: Pair) -> List<Int> {
  register = pair.secretary.send(Server.treasurers.list())
  Band.all.map(band => register.filter(it => it.ceiling.level >= band.level).sum(it => it.places))
}

// Tries every way of giving all of these parishes a reviewer at once.
fn can_cover(model: Model, places: [Place]) -> Bool {
  place = places.first() else return true
  Person.all.any(person => {
    var tried = copy model
    tried.take_on(person, place) and can_cover(tried, places[1..])
  })
}
