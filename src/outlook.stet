// Which parishes will lack a reviewer next year. It counts the experience that people have now, and
// separately what they'll have if the reviews that they've accepted, and those from before the app,
// are all confirmed.
import server/backend { Staff }
import ../share/bands { Band }
import ./account
import ./eligibility { Reviewer }
import ./matching { Helper, Need }
import ./state { State }
import ./three_years

// From worst to best. A parish that's `stretched` has eligible people, but they haven't offered
// enough reviews to go round. One that `depends` has someone only if a review is confirmed.
pub type Verdict = nobody | stretched | depends | one_person | covered

// Where one treasurer will stand with one parish next year.
pub type Standing =
  | ready
  | once_confirmed
  | third_year
  | not_offering
  | one_band_short
  | out_of_reach

// The treasurers who have one standing with a parish. `names` has only the first few.
pub data Group { key standing: Standing, count: Int, names: List<Text> }

const most_names = 4

// `groups` leaves out any that are empty, and those who are out of reach.
pub data Forecast {
  key id: Text,
  name: Text,
  band: Band,
  is_growing: Bool,
  verdict: Verdict,
  groups: List<Group>,
}

// `parishes` counts those in this band or above, since they all draw on the same people. `ready`
// and `hoped_for` count the reviews that those people offer.
pub data Supply { key band: Band, parishes: Int, ready: Int, hoped_for: Int }

// `forecasts` has the largest parishes first.
pub data Outlook { year: Int, forecasts: List<Forecast>, supply: List<Supply> }

export query next_year(_: Staff, db: State) -> Outlook { outlook_for(db) }

fn outlook_for(db: State) -> Outlook {
  prospects = db.treasurers.all().keys().filter_map(id => prospect(db, id))
  parish_ids = db.parishes.all()
    .keys()
    .filter(id => not db.parish(id).is_closed)
    .sorted_by(id => -db.parish(id).band_next_year().level)
  standings = parish_ids.map(id => prospects.map(who => standing(db, who, id)))
  helpers = prospects.map(who => Helper {
    places: who.places,
    home: parish_ids.find(who.now.home_id).map(at => Int(at)),
  })

  plan_now = matching.match_up(standings.map(row => need(row, [:ready])), helpers)
  hoped_plan =
    matching.match_up(standings.map(row => need(row, [:ready, :once_confirmed])), helpers)

  forecasts = List.filled_by(parish_ids.size, at => {
    parish = db.parish(parish_ids[at])
    Forecast {
      id: parish_ids[at],
      name: parish.name,
      band: parish.band_next_year(),
      is_growing: parish.band_next_year().level > parish.band.level,
      verdict: verdict(
        standings[at],
        is_matched_now: plan_now[at] is not none,
        is_matched_in_hope: hoped_plan[at] is not none,
      ),
      groups: groups(prospects, standings[at]),
    }
  })

  Outlook {
    year: db.year + 1,
    supply: Band.all.map(band => supply(prospects, forecasts, band)),
    forecasts,
  }
}

// A treasurer as they are now, and as they hope to be. `places` is their offer for next year.
data Prospect { name: Text, now: Reviewer, hoped: Reviewer, places: Int }

fn prospect(db: State, id: Str) -> Prospect? {
  now = try eligibility.reviewer(db, id)
  taken =
    db.reviews.all_with_key(it => it.reviewer, id).values().filter(it => it.stage is not :asked)
  earlier = db.earlier.all_with_key(it => it.reviewer, id).values()
  largest = (taken.map(it => it.band) + earlier.map(it => it.band)).max_by(it => it.level)
  Prospect {
    name: account.name_of(db, id),
    hoped: Reviewer { ..now, ceiling: bands.ceiling(largest) },
    places: (try db.treasurers.get(id)).places_in(db.year + 1),
    now,
  }
}

fn standing(db: State, who: Prospect, parish_id: Str) -> Standing {
  band = db.parish(parish_id).band_next_year()
  match eligibility.obstacle(db, who.hoped, db.year + 1, parish_id, band) {
    some(:own_parish) | some(:swap) => :out_of_reach
    some(:too_large) if who.places > 0 and band.level == who.hoped.ceiling.level + 1 =>
      :one_band_short
    some(:too_large) => :out_of_reach
    some(:third_year) => :third_year
    none if is_asked_again(db, who.now.id, parish_id) => :third_year
    none if who.places == 0 => :not_offering
    none => if band.level <= who.now.ceiling.level { :ready } else { :once_confirmed }
  }
}

// Someone who has been asked for a second year is expected to accept, so the warning comes early.
fn is_asked_again(db: State, reviewer_id: Str, parish_id: Str) -> Bool {
  three_years.did_in_either_role(db, reviewer_id, db.year - 1, parish_id)
    and eligibility.standing_review(db, parish_id)?.reviewer_id == reviewer_id
}

fn need(standings: [Standing], counted: [Standing]) -> Need {
  everyone = List.filled_by(standings.size, at => Int(at))
  Need { candidates: everyone.filter(at => counted.has(standings[at])) }
}

fn verdict(standings: [Standing], is_matched_now: Bool, is_matched_in_hope: Bool) -> Verdict {
  (ready, hoped_for) =
    (standings.count(it => it is :ready), standings.count(it => it is :once_confirmed))
  if ready + hoped_for == 0 { return :nobody }
  if not is_matched_in_hope { return :stretched }
  if not is_matched_now { return :depends }
  if ready == 1 { :one_person } else { :covered }
}

fn groups(prospects: [Prospect], standings: [Standing]) -> List<Group> {
  var found = List<Group>()
  for wanted in Standing.all {
    var names = List<Text>()
    for at, who in prospects {
      if standings[at] == wanted { names.push(who.name) }
    }

    if wanted is :out_of_reach or names.is_empty() { continue }
    count = names.size
    names.sort()
    names.truncate(min(count, most_names))
    found.push(Group { standing: wanted, count, names })
  }

  found
}

fn supply(prospects: [Prospect], forecasts: [Forecast], band: Band) -> Supply {
  ready = prospects.filter(it => it.now.ceiling.level >= band.level).sum(it => it.places)
  in_all = prospects.filter(it => it.hoped.ceiling.level >= band.level).sum(it => it.places)
  Supply {
    band,
    parishes: forecasts.count(it => it.band.level >= band.level),
    ready,
    hoped_for: in_all - ready,
  }
}
