// What the server saves. Rows are held in memory, and each change is synced to a log on disk before
// the reply is sent. Every change has to follow rules.stet, review_rules.stet,
// earlier_rules.stet, three_years_rules.stet and reminder_rules.stet.
part history

import time
import server/members
import server/private_rows { Private }
import server/saved_state
import server/store
import ../share/bands { Band }
import ../share/checklist { Check, Finding }
import ./earlier_rules
import ./names { name_key }
import ./promises
import ./reminder_rules
import ./review_rules
import ./roles { Role }
import ./rules
import ./three_years_rules

// A form shows the message that follows each `where`.
pub type Name = Text
  where not it.is_blank() and it.char_count() <= 100, "Enter a name of up to 100 characters."

pub type Note = Text where it.char_count() <= 200, "Keep that to 200 characters."

pub type LongNote = Text where it.char_count() <= 5_000, "Keep that to 5,000 characters."
pub type Phone = Text where it.char_count() <= 30, "Keep the phone number to 30 characters."

pub type Places = Int where 0 <= it <= 4, "Offer up to 4 reviews a year."

// `due` is when this year's reviews should be finished, and the rest say what each band means.
pub data District {
  name: Name = "Our district",
  due: time.Date? = none,
  small: Note = "Yearly income under 25,000",
  medium: Note = "Yearly income from 25,000 to 75,000",
  large: Note = "Yearly income from 75,000 to 200,000",
  largest: Note = "Yearly income over 200,000",
}

// The year in a new State, which the server replaces before it takes any requests.
pub const no_year = 0

// `next_band` is set if the parish expects to change band next year. One that has closed or merged
// keeps its history, but needs no more reviews.
pub data Parish { name: Name, band: Band, next_band: Band? = none, is_closed: Bool = false }

pub fn Parish.band_next_year(self) -> Band { @next_band else @band }

// `parish_id` is set once the parish is listed, so that renaming it doesn't strand the applicant.
pub data Application {
  parish_name: Name,
  band: Band,
  is_turned_down: Bool = false,
  parish_id: Text? = none,
}

// Someone who has handed over the books is no longer serving. They can't speak for their parish,
// but may go on reviewing others. They offer `places` reviews each year, up to any `last_year`.
pub data Treasurer {
  parish_id: Text,
  is_serving: Bool = true,
  places: Places = 0,
  last_year: Int? = none,
}

pub fn Treasurer.places_in(self, year: Int) -> Places {
  // An offer stands up to and including their last year.
  claim result == if year <= (@last_year else year) { @places } else { 0 }

  if @last_year is some(last) and year > last { 0 } else { @places }
}

pub data TreasurerIndexes { serving: store.Index<Text> }

pub TreasurerIndexes is store.Indexes<Text, Treasurer> {
  fn add_keys(edit self, _id: Text, treasurer: Treasurer) {
    if treasurer.is_serving { @serving.add(treasurer.parish_id) }
  }
}

pub data Contact { email: Text, phone: Phone }

// The reviewer may hand in a report, but the parish can confirm without one.
pub type Stage = asked | accepted | reported | confirmed

// The year of the accounts, and the parish's id. So a parish has at most one review for each year.
pub type ReviewKey = (Int, Text)

// `band` is the parish's when the review was accepted, and `since` is when it last changed.
pub data Review { reviewer_id: Text, asker_id: Text, band: Band, stage: Stage, since: Moment }

pub data ReviewIndexes {
  reviewer: store.Index<Text>,
  parish: store.Index<Text>,
  year_and_reviewer: store.Index<(Int, Text)>,
}

pub ReviewIndexes is store.Indexes<ReviewKey, Review> {
  fn add_keys(edit self, key: ReviewKey, review: Review) {
    // The limit of an offer is counted from this index, so it mustn't leave out any stage.
    claim @year_and_reviewer.has((key.0, review.reviewer_id))

    @reviewer.add(review.reviewer_id)
    @parish.add(key.1)
    @year_and_reviewer.add((key.0, copy review.reviewer_id))
  }
}

pub data Report { checked: List<Check>, finding: Finding, notes: LongNote }

pub data Reminder { sender_id: Text, sent_at: Moment }

// Who did an earlier review: a treasurer, by their id, or an examiner from outside the scheme.
pub type Checker = treasurer(Text) | outside(Name)

// A review from before the district used the app. `band` is the parish's then.
pub data EarlierReview { checker: Checker, band: Band, recorder_id: Text, is_confirmed: Bool }

pub data EarlierIndexes { reviewer: store.Index<Text>, parish: store.Index<Text> }

pub EarlierIndexes is store.Indexes<ReviewKey, EarlierReview> {
  fn add_keys(edit self, key: ReviewKey, review: EarlierReview) {
    if review.checker is :treasurer(id) { @reviewer.add(id) }
    @parish.add(key.1)
  }
}

pub type State {
  pub district: District = District {},
  pub year: Int = no_year,  // the year whose accounts are being reviewed

  pub parishes: store.Table<Text, Parish> = store.Table(),  // by id
  pub reviews: store.Table<ReviewKey, Review, store.InMemory, ReviewIndexes> = store.Table(),
  pub reports: store.Table<ReviewKey, Private<Report>> = store.Table(),  // owned by the parish
  pub outside: store.Table<ReviewKey, Name> = store.Table(),  // examiners from outside the scheme
  pub earlier: store.Table<ReviewKey, EarlierReview, store.InMemory, EarlierIndexes> =
    store.Table(),

  // Each review's last reminder. It's kept apart, so that sending one leaves the review as it was.
  pub reminders: store.Table<ReviewKey, Reminder> = store.Table(),

  // Why someone turned a review down, by its year, its parish and their id.
  pub declines: store.Table<(Int, Text, Text), Note> = store.Table(),

  // These are all by user id.
  pub names: store.Table<Text, Name> = store.Table(),
  pub applications: store.Table<Text, Application> = store.Table(),
  pub treasurers: store.Table<Text, Treasurer, store.InMemory, TreasurerIndexes> = store.Table(),
  pub contacts: store.Table<Text, Private<Contact>> = store.Table(),
}

pub State is store.Tables

pub const database = saved_state.Database<State>.new()

// Users sign in with an email address that they've shown is theirs. Their session is in a cookie.
pub const store_options: saved_state.Options = saved_state.Options {
  members: members.Options {
    token_transport: :cookie,
    names: :confirmed_emails,
    top_role: Role.admin.rank(),  // so that an admin who leaves can be removed by another
  },
}

pub State is saved_state.Stored {
  keeps_members = true
  keeps_jobs = true
  staff_role = Role.secretary.rank()  // The lowest rank for an export that takes `Staff`.

  // This runs after every change, whichever mutation, job or sign-up made it. If a rule is broken,
  // nothing is saved.
  fn rules(before: State, after: State, edit tx: saved_state.Tx) {
    actor = rules.Actor { id: tx.user_id, is_secretary: tx.role >= Role.secretary.rank() }

    // ## The district and its people

    kept_district =
      tx.keeps_rule("only a secretary runs the district", rules.district(before, after, actor))
    proved require kept_district

    kept_years =
      tx.keeps_rule("the years go forward one at a time", rules.years_in_order(before, after))
    proved require kept_years

    kept_details =
      tx.keeps_rule("people keep their own details", rules.own_details(before, after, actor))
    proved require kept_details

    kept_treasurers =
      tx.keeps_rule("only a secretary lets a treasurer in", rules.treasurers(before, after, actor))
    proved require kept_treasurers

    kept_posts = tx.keeps_rule(
      "nobody makes themselves a serving treasurer",
      rules.nobody_appoints_themselves(before, after, actor),
    )
    proved require kept_posts

    kept_handovers = tx.keeps_rule(
      "at their own parish, nobody records or undoes any handover but their own",
      rules.no_handover_from_within(before, after, actor, tx.members),
    )
    proved require kept_handovers

    kept_open = tx.keeps_rule("nobody joins a closed parish", rules.joins_only_open(before, after))
    proved require kept_open

    kept_parishes =
      tx.keeps_rule("a parish is kept by its own people", rules.parishes(before, after, actor))
    proved require kept_parishes

    kept_sizes = tx.keeps_rule(
      "nobody lowers their own parish's band",
      rules.own_band_is_not_lowered(before, after, actor),
    )
    proved require kept_sizes

    kept_offers =
      tx.keeps_rule("only a treasurer makes their offer", rules.own_offers(before, after, actor))
    proved require kept_offers

    // ## Reviews and outside examiners

    kept_steps = tx.keeps_rule(
      "each step of a review is taken by the right person",
      review_rules.each_step_by_its_person(before, after, actor),
    )
    proved require kept_steps

    kept_apart = tx.keeps_rule(
      "nobody arranges their own parish's review",
      review_rules.not_arranged_from_within(before, after, actor),
    )
    proved require kept_apart

    kept_final =
      tx.keeps_rule("a confirmed review is final", review_rules.confirmed_is_final(before, after))
    proved require kept_final

    kept_reports = tx.keeps_rule(
      "a report is its reviewer's, until it's confirmed",
      review_rules.reports(before, after, actor),
    )
    proved require kept_reports

    kept_reported = tx.keeps_rule(
      "a review stays once its report is in",
      review_rules.reported_stays(before, after),
    )
    proved require kept_reported

    kept_past = tx.keeps_rule(
      "once a later year is open, nobody removes a review that they accepted",
      review_rules.own_past_review_stays(before, after, actor),
    )
    proved require kept_past

    kept_ladder = tx.keeps_rule(
      "a reviewer goes up one band at a time",
      review_rules.one_band_at_a_time(before, after),
    )
    proved require kept_ladder

    kept_true_band =
      tx.keeps_rule("a review has its parish's band", review_rules.band_is_true(before, after))
    proved require kept_true_band

    kept_band = tx.keeps_rule(
      "an accepted review settles the band",
      review_rules.band_is_settled(before, after),
    )
    proved require kept_band

    kept_places = tx.keeps_rule(
      "nobody is asked for more than they offered",
      review_rules.within_offer(before, after),
    )
    proved require kept_places

    kept_examiners = tx.keeps_rule(
      "only this year's outside examiner can change",
      review_rules.past_examiners_stay(before, after),
    )
    proved require kept_examiners

    kept_outsiders = tx.keeps_rule(
      "an outside examiner isn't a treasurer",
      review_rules.examiners_are_outsiders(before, after),
    )
    proved require kept_outsiders

    // ## Earlier reviews

    kept_recorders = tx.keeps_rule(
      "each step of an earlier review is taken by the right person",
      earlier_rules.each_step_by_its_person(before, after, actor),
    )
    proved require kept_recorders

    kept_earlier_final = tx.keeps_rule(
      "a confirmed earlier review is final",
      earlier_rules.confirmed_is_final(before, after),
    )
    proved require kept_earlier_final

    kept_earlier_years = tx.keeps_rule(
      "an earlier review is from the five years before the app",
      earlier_rules.from_before_the_app(before, after),
    )
    proved require kept_earlier_years

    kept_checkers = tx.keeps_rule(
      "an earlier review is by another parish's treasurer or an outsider",
      earlier_rules.done_from_outside(before, after),
    )
    proved require kept_checkers

    // ## Three years running
    // Two more are among the invariants. three_years_rules.stet says how the five add up.

    kept_mixed_runs = tx.keeps_rule(
      "years as an outside examiner count toward three running",
      three_years_rules.in_either_role(before, after),
    )
    proved require kept_mixed_runs

    kept_outside_runs = tx.keeps_rule(
      "no outside examiner does one parish three years running",
      three_years_rules.as_examiner(before, after),
    )
    proved require kept_outside_runs

    kept_earlier_runs = tx.keeps_rule(
      "an earlier review makes no third year running in the app",
      three_years_rules.by_earlier_review(before, after),
    )
    proved require kept_earlier_runs

    // ## Reminders

    kept_senders = tx.keeps_rule(
      "only a secretary sends a reminder",
      reminder_rules.sent_by_a_secretary(before, after, actor, tx.now),
    )
    proved require kept_senders

    kept_days =
      tx.keeps_rule("a review gets one reminder a day", reminder_rules.one_a_day(before, after))
    proved require kept_days

    kept_reminded = tx.keeps_rule(
      "a reminder leaves an unconfirmed review as it was",
      reminder_rules.leaves_review_alone(before, after),
    )
    proved require kept_reminded

    kept_reminders = tx.keeps_rule(
      "a reminder is remembered for as long as its review",
      reminder_rules.lasts_with_review(before, after, tx.now),
    )
    proved require kept_reminders
  }

  // These run after every change too, and a new release tests them on all the rows that it finds.
  fn invariants(before: State, after: State, edit checks: saved_state.Checks) {
    kept_homes =
      checks.keeps_rule("a treasurer's parish never changes", rules.homes_are_fixed(before, after))
    proved require kept_homes

    kept_swaps = checks.keeps_rule(
      "two treasurers never review each other in one year",
      review_rules.no_swaps(before, after),
    )
    proved require kept_swaps

    // The next two are the rules on three years running that older rows have to obey.
    kept_runs = checks.keeps_rule(
      "nobody reviews one parish three years running",
      three_years_rules.as_reviewer(before, after),
    )
    proved require kept_runs

    kept_spellings = checks.keeps_rule(
      "no outside examiner's exact name is on one parish three years running",
      three_years_rules.as_examiner_spelled_alike(before, after),
    )
    proved require kept_spellings

    kept_single = checks.keeps_rule(
      "a parish has one reviewer a year",
      review_rules.one_reviewer(before, after),
    )
    proved require kept_single

    // `before` is empty when a release starts.
    starts_fair = before.reviews.size() > 0 or review_rules.is_all_fair(after)
    checks.guard_rule("the saved reviews are fair", starts_fair)

    // A change tests only the rows that it edits. This shows that the whole record stays fair.
    proved require if promises.is_fair(before) and starts_fair and checks.have_passed() {
      promises.is_fair(after)
    }
  }
}
