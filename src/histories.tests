// These play the model's histories on the real server. The proofs say that nothing unfair is saved,
// and these that everything else goes through.
import calls { CallError, Edit, Seen }
import test_tabs { css }
import server/scenarios { TestClient, day, kill, start, wait }
import ./access { Dropping }
import ./account { signed_in }
import ./applications { Player, treasurer }
import ./assigning
import ./board
import ./district
import ./earlier { on_record }
import ./home
import ./main { play }
import ./model {
  Act, Caller, Doer, Earlier, Entry, Fate, Model, Person, Place, Step, admin, draw_history,
  first_year,
}
import ./notices { mail_from }
import ./offers { offer }
import ./outside
import ./parishes { Details, editing }
import ./people
import ./reminders
import ./reports { ReportForm }
import ./reviews
import ./state { Checker }
import ./summaries { EarlierSummary }
import ./treasurers

with scenarios

// A district on the server, and the model of it. `people` is in the order of `Person.all`.
pub data Pair { secretary: TestClient, people: List<Player>, model: Model = Model {} }

pub fn new_pair() -> Pair {
  secretary = signed_in("admin")
  secretary.send(Server.district.start_from(first_year))
  var people = Person.all.map(it => treasurer(secretary, it.name, it.home.name, it.home.first_band))
  for who in people { offer(who, 2) }
  edit di = people[Int(Person.di)]
  secretary.send(Server.people.set_role(di.id, :secretary))
  di.client = signed_in("di")
  Pair { secretary, people }
}

fn Pair.client(self, caller: Caller) -> read TestClient {
  if caller is some(person) { @people[Int(person)].client } else { @secretary }
}

pub fn Pair.id(self, person: Person) -> Text { @people[Int(person)].id }

pub fn Pair.parish_id(self, place: Place) -> Text {
  @people[
    Person.all.find_where(it => it.home == place) else panic("each has a treasurer")
  ].parish_id
}

// Takes a step on both, and returns the server's refusal. They have to agree on whether there is
// one.
pub fn Pair.step(edit self, step: Step) -> CallError? {
  expected = @model.refusal(step)
  @model.apply(step)
  @send(step) catch error {
    // A route that leaves it to `State.rules` gives :failed.
    expect expected is not none and error.kind is :invalid | :not_found | :forbidden
    return error
  }

  expect expected is none
  none
}

fn Pair.send(edit self, step: Step) fails CallError {
  year = @model.year
  match step {
    :ask(by, person, place) =>
      @client(by).send(Server.assigning.ask(year, @parish_id(place), @id(person)))
    :act(act, by, of_year, place) => @act(act, @client(by), of_year, @parish_id(place))
    :offer(person, places, is_stopping) =>
      offer(@people[Int(person)], places, is_stopping: is_stopping)
    :set_serving(by, person, is_serving) =>
      @client(by).send(Server.treasurers.set_serving(@id(person), is_serving))
    :disable(person) => {
      for is_disabled in [true, false] {
        @secretary.send(Server.people.set_disabled(@id(person), is_disabled))
      }

      @people[Int(person)].client = signed_in(person.name)
    }
    :resize(by, place, band, next_band) => {
      call = editing(@secretary, @parish_id(place), saved => Details { ..saved, band, next_band })
      _ = @client(by).send(call)
    }
    :set_closed(by, place, is_closed) =>
      @client(by).send(Server.parishes.set_closed(@parish_id(place), is_closed))
    :arrange(by, place, examiner) =>
      @client(by).send(Server.outside.arrange(year, @parish_id(place), examiner.name))
    :cancel(by, place) => @client(by).send(Server.outside.cancel(year, @parish_id(place)))
    :open_year(by) => @client(by).send(Server.district.open_year(year))
    :record(by, of_year, place, doer, band) =>
      @client(by).send(Server.earlier.record(of_year, @parish_id(place), @checker(doer), band))
    :settle(fate, by, of_year, place) => @settle(fate, @client(by), of_year, @parish_id(place))
    :remind(by, of_year, place) => {
      full = @secretary.send(Server.reports.one(of_year, @parish_id(place)))
      @client(by).send(Server.reminders.send(Seen.of(full.summary.assignment)))
    }
    :next_day => wait(day, jumps: 1)
  }
}

fn Pair.checker(self, doer: Doer) -> Checker {
  match doer {
    :treasurer(person) => :treasurer(@id(person))
    :outside(examiner) => :outside(examiner.name)
  }
}

fn Pair.settle(self, fate: Fate, client: TestClient, year: Int, parish_id: Str) {
  recorded = on_record(@secretary, parish_id)
  seen = Seen.of(recorded.first_where(it => it.year == year) else panic("it's not listed"))
  match fate {
    :confirm => client.send(Server.earlier.confirm(seen))
    :dispute => client.send(Server.earlier.dispute(seen))
    :remove => client.send(Server.earlier.remove(seen))
  }
}

// Even the wrong person sends just what the right one's screen would.
fn Pair.act(self, act: Act, client: TestClient, year: Int, parish_id: Str) {
  full = @secretary.send(Server.reports.one(year, parish_id))
  seen = Seen.of(full.summary.assignment)
  match act {
    :accept => client.send(Server.reviews.accept(seen))
    :confirm => client.send(Server.reviews.confirm(seen))
    :decline => client.send(Server.reviews.decline(seen, "Too far"))
    :withdraw => client.send(Server.assigning.withdraw(seen, was_warned: year < @model.year))
    :report => {
      report = ReportForm { finding: :concerns, notes: "By {full.summary.reviewer_name}" }
      _ = client.send(Server.reports.hand_in(year, parish_id, Edit.of(full.report, report)))
    }
  }
}

// Someone's own screen has the reviews and the open bands that the model gives them.
fn Pair.compare_person(self, person: Person) {
  shown = @client(person).send(Server.reviews.mine()).map(it => {
    review = it.assignment
    (review.year, it.parish_name, review.stage, review.band, it.blocker is not none)
  })

  theirs =
    @model.entries.filter(it => it.person == person).sorted_by(it => (it.year, Int(it.place)))
  expect shown == theirs.reversed().map(it => {
    band = if it.stage is :asked { @model.band(it.place) } else { it.band }
    (it.year, Text(it.place.name), it.stage, band, @model.is_blocked(it))
  })

  screen = @client(person).send(Server.home.mine()) else panic("they're a treasurer")
  expect screen.ladder.count(it => it.is_open) == min(@model.top_level(person), 4)
  @compare_earlier(screen.earlier, @model.earlier.filter(it => it.doer == :treasurer(person)))
  @compare_earlier(
    screen.to_confirm,
    @model.earlier.filter(it => @model.serves(person, it.place) and not it.is_confirmed),
  )
}

fn Pair.compare_earlier(self, shown: [EarlierSummary], expected: [Earlier]) {
  newest_first = expected.sorted_by(it => (-it.year, -Int(it.place)))
  expect shown.map(it => (it.year, it.parish_name, it.checker, it.band, it.is_confirmed))
    == newest_first.map(
      it => (it.year, Text(it.place.name), @checker(it.doer), it.band, it.is_confirmed)
    )
}

// A parish's screen names someone for each year that has anyone on record, with the newest first.
fn Pair.compare_history(self, place: Place) {
  var expected = List<Text>()
  for year in reverse (first_year - 5)..=@model.year {
    name = match @model.doer(year, place) {
      some(:treasurer(person)) => person.name
      some(:outside(examiner)) => examiner.name
      none => @model.entry(year, place)?.person.name else continue
    }

    band = @model.recorded(year, place).map(it => " · {it.band.label}") else ""
    expected.push("{year} accounts {name}{band}")
  }

  tab = @secretary.open_tab("/parishes/{@parish_id(place)}")
  expect tab.texts(css(".history li > div")) == expected
  expect tab.is_visible("Nobody has yet.") == expected.is_empty()
  expect tab.count(css(".history .badge", text: "Outside examiner"))
    == @model.examiners.count(it => it.1 == place)
  tab.close()
}

// The secretary is offered just the people who can be asked.
fn Pair.compare_candidates(self, place: Place) {
  choices = @secretary.send(Server.assigning.candidates(@parish_id(place)))
  askable = Person.all.filter(it => @model.refusal(:ask(admin, it, place)) is none)
  expect choices.is_needed == @model.is_in_need(place)
  expect choices.candidates.filter(it => it.may_ask).map(it => it.name).sorted()
    == askable.map(it => Text(it.name)).sorted()
}

// Everyone who is suggested can be asked, and can accept, on top of all the others.
fn Pair.compare_suggestions(self) {
  var tried = copy @model
  for row in @secretary.send(Server.board.this_year()).rows {
    if row.suggested_id is none { continue }
    person = Person.from_name(row.reviewer) else panic("only treasurers are suggested")
    place = Place.from_name(row.name) else panic("there are no other parishes")
    expect row.suggested_id == @id(person)
    expect tried.take_on(person, place)
  }
}

// A review is read only by its own people, who see each other's details once it's accepted, until
// it's confirmed and its year is over.
fn Pair.compare_readers(self, entry: Entry) {
  hosts = Person.all.filter(it => @model.serves(it, entry.place))
  reading = Server.reports.one(entry.year, @parish_id(entry.place))
  is_taken = entry.stage is not :asked
  is_shared = is_taken and not (entry.stage is :confirmed and entry.year < @model.year)
  for person in Person.all {
    if not (person is :di or person == entry.person or (is_taken and hosts.has(person))) {
      expect @client(person).send(reading) fails e and e.kind is :not_found
      continue
    }

    full = @client(person).send(reading)
    reachable: List<Person> = if is_shared or person is :di { [entry.person] + hosts } else { [] }
    expect full.contacts.map(it => it.email) == reachable.map(it => "{it.name}@example.com")
    expect full.report.notes == if entry.has_report { "By {entry.person.name}" } else { "" }
    expect full.may_remind == (person is :di and entry.stage is not :confirmed)
    @compare_dropping(full.dropping, person, entry)
    sender = entry.reminded.map(it => Text(it.sender?.name else "Admin"))
    expect full.last_reminder?.sender_name == if person is :di { sender } else { none }
  }
}

// A review's screen has a button just when pressing it would work, and then only one.
fn Pair.compare_dropping(self, shown: Dropping?, person: Person, entry: Entry) {
  can_give_back = entry.stage is :accepted
    and @model.refusal(:act(:decline, person, entry.year, entry.place)) is none
  can_withdraw = @model.refusal(:act(:withdraw, person, entry.year, entry.place)) is none
  expect (shown == :give_back) == can_give_back
  expect (shown == :withdraw(entry.year < @model.year)) == (can_withdraw and not can_give_back)
}

test "the server agrees with the model through four years" (seed: u64) with test_tabs {
  set_time_limit(5m)
  play(() => {
    var pair = new_pair()
    for at, step in draw_history(seed) {
      _ = pair.step(step)
      if at == 120 {
        kill()
        start([])
      }

      // Comparing one of each in turn keeps this quick.
      pair.compare_person(Person.all[at % Person.all.size])
      pair.compare_candidates(Place.all[at % Place.all.size])
      if at % 5 == 1 { pair.compare_suggestions() }
      if at % 5 == 3 and pair.model.entries.last() is some(entry) { pair.compare_readers(entry) }
    }

    for person in Person.all { pair.compare_person(person) }
    for entry in pair.model.entries { pair.compare_readers(entry) }
    for place in Place.all { pair.compare_history(place) }
  })
}

// Returns the year of the review that a step is about, if it's about one.
fn year_of(step: Step, open_year: Int) -> Int? {
  match step {
    :ask(_, _, _) | :arrange(_, _, _) | :cancel(_, _) => open_year
    :act(_, _, year, _)
      | :record(_, year, _, _, _)
      | :settle(_, _, year, _)
      | :remind(_, year, _) => year
    :offer(_, _, _)
      | :set_serving(_, _, _)
      | :disable(_)
      | :resize(_, _, _, _)
      | :set_closed(_, _, _)
      | :open_year(_)
      | :next_day => none
  }
}

test "every email about a review names that review's year" (seed: u64) {
  set_time_limit(5m)
  play(() => {
    var pair = new_pair(), checked = 0
    for step in draw_history(seed) {
      // A step that's refused sends nothing, and is left to the test above.
      if pair.model.refusal(step) is not none { continue }
      about = year_of(step, pair.model.year)
      sent = mail_from(() => { _ = pair.step(step) })
      year = about else continue
      for mail in sent {
        expect mail.subject.contains("{year}")
        checked += 1
      }
    }

    expect checked > 0
  })
}
