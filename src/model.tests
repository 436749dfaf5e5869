// NOTES.md's rules, written out again over a plain list, for tests to compare the server with. It
// calls none of the server's code, and has to stay that way.
import random
import ../share/bands { Band }
import ./state { Places, Stage }

// Ann and Al both keep the books of Ash, and Di is a secretary as well as a treasurer.
pub table Person | home: Place {
  ann            | :ash
  al             | :ash
  bo             | :box
  cy             | :cedar
  di             | :dale
  ed             | :elm
}

pub table Place | first_band: Band {
  ash           | :small
  box           | :small
  cedar         | :medium
  dale          | :large
  elm           | :small
}

pub type Examiner = finch | wren
pub type Act = accept | report | confirm | decline | withdraw

// Who did an earlier review, and what becomes of one that's waiting.
pub type Doer = treasurer(Person) | outside(Examiner)
pub type Fate = confirm | dispute | remove

// Who takes a step. The admin is no treasurer, and so is no Person.
pub type Caller = Person?
pub const admin: Caller = none

// `disable` also enables the account again, so that they can go on taking steps.
pub type Step =
  | ask(Caller, Person, Place)
  | act(Act, Caller, year: Int, Place)
  | offer(Person, Places, is_stopping: Bool)
  | set_serving(Caller, Person, Bool)
  | disable(Person)
  | resize(Caller, Place, Band, next_band: Band?)
  | set_closed(Caller, Place, Bool)
  | arrange(Caller, Place, Examiner)
  | cancel(Caller, Place)
  | open_year(Caller)
  | record(Caller, year: Int, Place, Doer, Band)
  | settle(Fate, Caller, year: Int, Place)
  | remind(Caller, year: Int, Place)
  | next_day

pub type Refusal =
  | own_parish
  | too_large
  | third_year
  | swap
  | no_place_left
  | not_needed
  | wrong_person
  | for_another_secretary
  | handover_from_within
  | wrong_stage
  | report_is_in
  | own_past_review
  | band_is_settled
  | lowers_own_band
  | still_under_way
  | third_outside_year
  | names_themselves
  | not_before_the_app
  | already_recorded
  | makes_third_year
  | blocked
  | nobody_to_remind
  | already_reminded

pub data Reminded { sender: Caller, day: Int }

pub data Entry {
  year: Int,
  place: Place,
  person: Person,
  stage: Stage,
  band: Band,
  has_report: Bool = false,
  reminded: Reminded? = none,
}

pub data Earlier { year: Int, place: Place, doer: Doer, band: Band, is_confirmed: Bool = false }

pub data Member { is_serving: Bool = true, places: Int = 2, last_year: Int? = none }
pub data Listing { band: Band, next_band: Band? = none, is_closed: Bool = false }

pub const first_year = 2024
pub const last_year = 2027  // A scene starts in this year, so no later one can be opened.

pub data Model {
  year: Int = first_year,
  day: Int = 0,
  entries: List<Entry> = [],
  examiners: List<(Int, Place, Examiner)> = [],
  earlier: List<Earlier> = [],
  members: List<Member> = List.filled(Person.all.size, Member {}),
  listings: List<Listing> = Place.all.map(place => Listing { band: place.first_band }),
}

pub fn Model.entry(self, year: Int, place: Place) -> Entry? {
  @entries.first_where(it => it.year == year and it.place == place)
}

pub fn Model.recorded(self, year: Int, place: Place) -> Earlier? {
  @earlier.first_where(it => it.year == year and it.place == place)
}

// Who took on a parish's year, in the app or before it.
pub fn Model.doer(self, year: Int, place: Place) -> Doer? {
  if @entry(year, place) is some(it) and it.stage is not :asked { return :treasurer(it.person) }
  if @examiners.first_where(it => it.0 == year and it.1 == place) is some(noted) {
    return :outside(noted.2)
  }

  @recorded(year, place)?.doer
}

pub fn Model.band(self, place: Place) -> Band { @listings[Int(place)].band }

pub fn Model.serves(self, caller: Caller, place: Place) -> Bool {
  caller is some(person) and person.home == place and @members[Int(person)].is_serving
}

fn is_secretary(caller: Caller) -> Bool { caller is none | some(:di) }

pub fn Model.top_level(self, person: Person) -> Int {
  finished = @entries.filter(it => it.person == person and it.stage is :confirmed)
  earlier = @earlier.filter(it => it.doer == :treasurer(person) and it.is_confirmed)
  ((finished.map(it => it.band.level) + earlier.map(it => it.band.level)).max() else 0) + 1
}

fn Model.bar(self, person: Person, place: Place) -> Refusal? {
  taken = @entries.filter(it => it.stage is not :asked)
  if person.home == place { return :own_parish }
  if @band(place).level > @top_level(person) { return :too_large }
  if [1, 2].all(ago => @doer(@year - ago, place) == :treasurer(person)) { return :third_year }
  if taken.any(it => it.year == @year and it.place == person.home and it.person.home == place) {
    return :swap
  }

  none
}

pub fn Model.is_blocked(self, entry: Entry) -> Bool {
  entry.stage is :asked and @bar(entry.person, entry.place) is not none
}

pub fn Model.is_in_need(self, place: Place) -> Bool {
  not @listings[Int(place)].is_closed
    and not @examiners.any(it => it.0 == @year and it.1 == place)
    and not @entries.any(it => it.year == @year and it.place == place and not @is_blocked(it))
}

fn Model.offered(self, person: Person) -> Int {
  member = @members[Int(person)]
  if (member.last_year else @year) < @year { 0 } else { member.places }
}

fn Model.held(self, person: Person) -> List<Entry> {
  @entries.filter(it => it.year == @year and it.person == person).sorted_by(it => Int(it.place))
}

// Who has the next step of a review that isn't confirmed.
pub fn Model.to_remind(self, entry: Entry) -> List<Person> {
  if entry.has_report { Person.all.filter(it => @serves(it, entry.place)) } else { [entry.person] }
}

// Returns why a step is refused, or none if it has to succeed.
pub fn Model.refusal(self, step: Step) -> Refusal? {
  match step {
    :ask(by, _, place)
        | :act(:withdraw, by, _, place)
        | :set_closed(by, place, _)
        | :arrange(by, place, _)
        | :cancel(by, place)
        | :record(by, _, place, _, _)
        | :settle(:remove, by, _, place) => {
      if not is_secretary(by) { return :wrong_person }
      if by?.home == place { return :for_another_secretary }
    }
    else => {}
  }

  match step {
    :ask(_, person, place) => {
      if not @is_in_need(place) { return :not_needed }
      if @bar(person, place) is some(bar) { return bar }
      if @held(person).count(it => not @is_blocked(it)) >= @offered(person) {
        return :no_place_left
      }
    }
    :act(act, by, year, place) => {
      entry = @entry(year, place) else panic("only a review that exists is acted on")
      is_allowed = match act {
        :accept | :report | :decline => by == entry.person
        :confirm => @serves(by, place)
        :withdraw => true
      }

      if not is_allowed { return :wrong_person }
      is_first_report = act is :report and not entry.has_report
      if entry.stage is :confirmed and not is_first_report { return :wrong_stage }
      if act is :report | :confirm and entry.stage is :asked { return :wrong_stage }
      if act is :decline | :withdraw and entry.has_report { return :report_is_in }
      if act is :decline | :withdraw and year < @year and by == entry.person {
        return :own_past_review
      }

      if act is :accept {
        return if entry.stage is :asked { @bar(entry.person, place) } else { :wrong_stage }
      }
    }
    :resize(by, place, band, next_band) => {
      if not (@serves(by, place) or is_secretary(by)) { return :wrong_person }
      if band != @band(place) and @entry(@year, place) is some(it) and it.stage is not :asked {
        return :band_is_settled
      }

      expected = @listings[Int(place)].next_band else @band(place)
      is_lower = band.level < @band(place).level or (next_band else band).level < expected.level
      if is_lower and by?.home == place { return :lowers_own_band }
    }
    :set_closed(_, place, is_closed) => {
      if is_closed and @entry(@year, place) is some(it) and it.stage is :asked | :accepted {
        return :still_under_way
      }
    }
    :arrange(_, place, name) => {
      if not @is_in_need(place) { return :not_needed }
      if [1, 2].all(ago => @doer(@year - ago, place) == :outside(name)) {
        return :third_outside_year
      }
    }
    :record(by, year, place, doer, _) => {
      first = (@entries.map(it => it.year) + @examiners.map(it => it.0)).min() else @year
      if doer is :treasurer(person) and by == person { return :names_themselves }
      if doer is :treasurer(person) and person.home == place { return :own_parish }
      if year >= first or year < first - 5 { return :not_before_the_app }
      if @recorded(year, place) is not none { return :already_recorded }
      for last in first..=min(@year, year + 2) {
        if [last - 2, last - 1, last].all(it => it == year or @doer(it, place) == doer) {
          return :makes_third_year
        }
      }
    }
    :settle(fate, by, year, place) => {
      review = @recorded(year, place) else panic("only a review that exists is settled")
      if fate is not :remove and not @serves(by, place) { return :wrong_person }
      if review.doer is :treasurer(person) and by == person { return :names_themselves }
      if review.is_confirmed { return :wrong_stage }
    }
    :remind(by, year, place) => {
      entry = @entry(year, place) else panic("only a review that exists is chased")
      if not is_secretary(by) { return :wrong_person }
      if entry.stage is :confirmed { return :wrong_stage }
      if @is_blocked(entry) { return :blocked }
      if @to_remind(entry).is_empty() { return :nobody_to_remind }
      if entry.reminded?.day == @day { return :already_reminded }
    }
    :set_serving(by, person, is_serving) => {
      if not is_secretary(by) { return :wrong_person }
      is_own_handover = by == person and not is_serving
      if by?.home == person.home and not is_own_handover { return :handover_from_within }
    }
    :offer(_, _, _) | :disable(_) | :cancel(_, _) | :open_year(_) | :next_day => {}
  }

  none
}

// A step that's refused changes nothing.
pub fn Model.apply(edit self, step: Step) {
  if @refusal(step) is not none { return }
  now = @year
  match step {
    :ask(_, person, place) => {
      @erase(now, place)
      for entry in @held(person).filter(it => @is_blocked(it)) {
        if @held(person).size >= @offered(person) { @erase(now, entry.place) }
      }

      @entries.push(Entry { year: now, place, person, stage: :asked, band: @band(place) })
    }
    :act(act, _, year, place) => {
      entry = @entry(year, place) else panic("only a review that exists is acted on")
      @erase(year, place)
      match act {
        :accept => @entries.push(Entry { ..entry, stage: :accepted, band: @band(place) })
        :report if entry.stage is :confirmed => @entries.push(Entry { ..entry, has_report: true })
        :report => @entries.push(Entry { ..entry, stage: :reported, has_report: true })
        :confirm => @entries.push(Entry { ..entry, stage: :confirmed })
        :decline | :withdraw => {}
      }
    }
    :offer(person, places, is_stopping) => {
      @members[Int(person)].places = places
      @members[Int(person)].last_year = if is_stopping { now } else { none }
    }
    :set_serving(_, person, is_serving) => @members[Int(person)].is_serving = is_serving
    :disable(person) => @members[Int(person)] = Member { is_serving: false, places: 0 }
    :resize(_, place, band, next_band) => @listings[Int(place)] = Listing {
      ..@listings[Int(place)],
      band,
      next_band,
    }
    :set_closed(_, place, is_closed) => @listings[Int(place)].is_closed = is_closed
    :arrange(_, place, name) => {
      @erase(now, place)
      @examiners.push((now, place, name))
    }
    :cancel(_, place) => @examiners.retain(it => it.0 != now or it.1 != place)
    :record(_, year, place, doer, band) => @earlier.push(Earlier { year, place, doer, band })
    :settle(:confirm, _, year, place) => {
      for edit it in @earlier {
        if it.year == year and it.place == place { it.is_confirmed = true }
      }
    }
    :settle(_, _, year, place) => @earlier.retain(it => it.year != year or it.place != place)
    :remind(sender, year, place) => {
      reminded = Reminded { sender, day: @day }
      for edit it in @entries {
        if it.year == year and it.place == place { it.reminded = reminded }
      }
    }
    :next_day => @day += 1
    :open_year(_) => {
      @year += 1
      @entries.retain(it => it.stage is not :asked)
      for edit listing in @listings { listing.band = listing.next_band.take() else listing.band }
    }
  }
}

// Has someone asked, and has them accept. Returns false if either is refused.
pub fn Model.take_on(edit self, person: Person, place: Place) -> Bool {
  for step in [Step.ask(admin, person, place), Step.act(:accept, person, @year, place)] {
    if @refusal(step) is not none { return false }
    @apply(step)
  }

  true
}

fn Model.erase(edit self, year: Int, place: Place) {
  @entries.retain(it => it.year != year or it.place != place)
}

// ## Drawing a history

const steps_a_year = 60

// Returns the steps of four years.
pub fn draw_history(seed: u64) -> List<Step> {
  var rng = random.new(seed), model = Model {}, steps = List<Step>()
  for year in first_year..=last_year {
    var more = draw_year(model, edit rng)
    if year < last_year {
      more.push(:open_year(pick([admin, some(Person.di)], edit rng)))
    }

    for step in more { model.apply(step) }
    steps.append(more)
  }

  steps
}

// Steps that were drawn blindly would nearly all be refused, so these lean toward what moves a
// review along, and toward the rarer rules.
pub fn draw_year(start: Model, edit rng: random.Rng) -> List<Step> {
  var model = copy start, steps = List<Step>()
  for at in 0..steps_a_year {
    var step = draw_step(model, at, edit rng)
    while is_dull(model.refusal(step)) and rng.below(8) > 0 {
      step = draw_step(model, at, edit rng)
    }

    model.apply(step)
    steps.push(step)
    if at % 5 == 4 {
      chase = draw_reminder(model, edit rng)
      model.apply(chase)
      steps.push(chase)
    }
  }

  steps
}

fn is_dull(refusal: Refusal?) -> Bool {
  refusal is some(
    :not_needed | :wrong_person | :for_another_secretary | :wrong_stage | :own_parish | :too_large
      | :already_recorded
  )
}

fn draw_step(model: Model, at: Int, edit rng: random.Rng) -> Step {
  if at % 6 == 0 { return draw_earlier(model, edit rng) }
  (person, place) = (pick(Person.all, edit rng), pick(Place.all, edit rng))
  leader = Person.all.max_by(it => model.top_level(it)) else person
  by = pick([admin, some(Person.di)], edit rng)
  match rng.below(100) {
    0..=11 => :ask(by, person, place)
    12..=23 => :ask(by, leader, place)
    24..=35 => :ask(by, model.entry(model.year - 1, place)?.person else person, place)
    36..=47 => :ask(by, person, model.entry(model.year, person.home)?.person.home else place)
    48..=81 if not model.entries.is_empty() => draw_act(model, edit rng)
    82..=85 => :offer(person, pick<Places>([0, 1, 1, 2, 3, 4], edit rng), rng.below(4) == 0)
    86..=87 => :set_serving(by, person, rng.below(3) > 0)
    88 => if rng.below(2) == 0 { :disable(person) } else { :cancel(by, place) }
    89..=95 => {
      within_reach = Band.all.last_where(it => it.level <= model.top_level(leader)) else :small
      band = pick([Band.small, within_reach, pick(Band.all, edit rng)], edit rng)
      next_band = if rng.below(2) == 0 { none } else { some(pick(Band.all, edit rng)) }
      resizer = if rng.below(2) == 0 { by } else { some(person) }
      :resize(resizer, if rng.below(3) == 0 { place } else { person.home }, band, next_band)
    }
    96..=97 => :set_closed(by, place, rng.below(3) == 0)
    98..=99 => {
      name = if rng.below(5) == 0 { Examiner.wren } else { Examiner.finch }
      if rng.below(5) == 0 { :arrange(by, place, name) } else { :arrange(admin, :dale, name) }
    }
    else => :ask(by, person, place)
  }
}

fn draw_act(model: Model, edit rng: random.Rng) -> Step {
  unfinished = model.entries.filter(it => it.stage is not :confirmed)
  is_any = unfinished.is_empty() or rng.below(8) == 0
  entry = pick(if is_any { model.entries } else { unfinished }, edit rng)
  onward = if entry.stage is :asked { Act.accept } else { Act.confirm }
  act = if rng.below(5) < 3 { onward } else { pick(Act.all, edit rng) }
  likely: List<Caller> = match act {
    :accept | :report | :decline => [entry.person]
    :confirm => Person.all.filter(it => it.home == entry.place).map(it => some(it))
    :withdraw => [admin, some(Person.di)]
  }

  by = if rng.below(6) == 0 { some(pick(Person.all, edit rng)) } else { pick(likely, edit rng) }
  :act(act, by, entry.year, entry.place)
}

fn draw_earlier(model: Model, edit rng: random.Rng) -> Step {
  (person, place) = (pick(Person.all, edit rng), pick(Place.all, edit rng))
  by = pick([admin, some(Person.di), some(person)], edit rng)
  if not model.earlier.is_empty() and rng.below(2) == 0 {
    review = pick(model.earlier, edit rng)
    host = Person.all.first_where(it => it.home == review.place)
    return :settle(pick(Fate.all, edit rng), pick([by, host], edit rng), review.year, review.place)
  }

  year = first_year - pick([0, 1, 1, 1, 1, 2, 2, 2, 3, 5, 6], edit rng)
  anyone: Doer = if rng.below(4) == 0 { :outside(:finch) } else { :treasurer(person) }
  doer = model.doer(year + pick([-1, 1, 1, 2], edit rng), place) else anyone
  :record(by, year, place, doer, pick([Band.small, pick(Band.all, edit rng)], edit rng))
}

fn draw_reminder(model: Model, edit rng: random.Rng) -> Step {
  if model.entries.is_empty() or rng.below(8) == 0 { return :next_day }
  unfinished = model.entries.filter(it => it.stage is not :confirmed)
  is_any = unfinished.is_empty() or rng.below(8) == 0
  entry = pick(if is_any { model.entries } else { unfinished }, edit rng)
  by = if rng.below(6) == 0 { some(entry.person) } else { pick([admin, some(Person.di)], edit rng) }
  :remind(by, entry.year, entry.place)
}

fn pick<T: Copy>(choices: [T], edit rng: random.Rng) -> T { copy choices[rng.below(choices.size)] }

// Without this, the tests that play these histories could pass by never meeting a rule.
test "the drawn histories meet every refusal, and climb to the largest band" {
  var met = List<Refusal>(), levels = List<Int>()
  for seed in 0..40 {
    var model = Model {}
    for step in draw_history(u64(seed)) {
      if model.refusal(step) is some(refusal) { met.push(refusal) }
      model.apply(step)
    }

    levels.extend(model.entries.filter(it => it.stage is :confirmed).map(it => it.band.level))
  }

  expect Refusal.all.filter(refusal => met.count(it => it == refusal) < 5).is_empty()
  expect Band.all.all(band => levels.count(it => it == band.level) >= 3)
}
