// Whom the app suggests for each parish that needs a reviewer this year.
import ../share/bands { Band }
import ./account
import ./eligibility { Obstacle, Reviewer }
import ./matching { Helper, Need }
import ./state { State }

// Someone who has offered to review this year. `is_climbing` says that a review in their top band
// would open another, and that they haven't got one yet.
pub data Volunteer {
  reviewer: Reviewer,
  name: Text,
  load: Int,
  places_left: Int,
  is_climbing: Bool,
}

// How well someone suits a parish, from best to worst. Only the first two are suggested. The next
// two are for the secretary to judge, and the last two can't be asked.
pub type Fit = steps_up | eligible | crossed | declined(Text) | full | barred(Obstacle)

pub table Fit.rank(self) -> Int {
  :steps_up    => 0
  :eligible    => 1
  :crossed     => 2
  :declined(_) => 3
  :full        => 4
  :barred(_)   => 5
}

pub fn volunteers(db: State) -> List<Volunteer> {
  db.treasurers.all().keys().filter_map(id => volunteer(db, id))
}

fn volunteer(db: State, id: Str) -> Volunteer? {
  if (try db.treasurers.get(id)).places_in(db.year) == 0 { return none }
  reviewer = try eligibility.reviewer(db, id)
  parish_ids = eligibility.workload(db, id)
  Volunteer {
    name: account.name_of(db, id),
    load: parish_ids.size,
    places_left: eligibility.places_left(db, id),
    is_climbing: reviewer.ceiling is not :largest
      and not parish_ids.any(it => db.parish(it).band == reviewer.ceiling),
    reviewer,
  }
}

pub fn fit(db: State, who: Volunteer, parish_id: Str, band: Band) -> Fit {
  if eligibility.obstacle(db, who.reviewer, db.year, parish_id, band) is some(obstacle) {
    return :barred(obstacle)
  }

  if who.places_left == 0 { return :full }
  if db.declines.get((db.year, parish_id, who.reviewer.id)) is some(reason) {
    return :declined(reason)
  }

  // This parish's treasurer has been asked to review theirs, and only one of the two could accept.
  if db.reviews.get((db.year, who.reviewer.home_id)) is some(theirs)
      and db.home_of(theirs.reviewer_id) == parish_id
      and eligibility.standing_review(db, who.reviewer.home_id) is not none {
    return :crossed
  }

  if who.is_climbing and band == who.reviewer.ceiling { :steps_up } else { :eligible }
}

// Returns the position in `pool` and the fit of each volunteer, best first. Among equals, the less
// busy come first, and then the less experienced, since the others are needed for larger parishes.
pub fn ranked(db: State, pool: [Volunteer], parish_id: Str) -> List<(Int, Fit)> {
  band = db.parish(parish_id).band
  fits = List.filled_by(pool.size, at => (Int(at), fit(db, pool[at], parish_id, band)))
  fits.sorted_by(((at, how)) => (how.rank(), pool[at].load, pool[at].reviewer.ceiling.level))
}

pub data Suggestion { reviewer_id: Text, name: Text, is_step_up: Bool }

// Returns suggestions by parish id, all of which could be accepted together. If there aren't enough
// reviewers, the larger parishes get them.
pub fn suggest(db: State) -> Map<Text, Suggestion> {
  pool = volunteers(db).filter(it => it.places_left > 0)
  parish_ids = db.parishes.all()
    .keys()
    .filter(id => eligibility.needs_reviewer(db, id))
    .sorted_by(id => -db.parish(id).band.level)
  needs = parish_ids.map(id => {
    fits = ranked(db, pool, id)
    Need {
      candidates: fits.filter(((_, how)) => how is :steps_up | :eligible).map(it => it.0),
      climbers: Set.of(fits.filter(((_, how)) => how is :steps_up).map(it => it.0)),
    }
  })

  helpers = pool.map(it => Helper {
    places: it.places_left,
    held: it.load,
    home: parish_ids.find(it.reviewer.home_id).map(at => Int(at)),
  })

  var suggested = Map<Text, Suggestion>()
  for at, chosen in matching.match_up(needs, helpers) {
    (id, who) = (parish_ids[at], pool[chosen else continue])
    is_step_up = fit(db, who, id, db.parish(id).band) is :steps_up
    suggested[id] = Suggestion { reviewer_id: who.reviewer.id, name: who.name, is_step_up }
  }

  suggested
}
