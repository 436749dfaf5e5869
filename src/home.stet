// What a treasurer's first screen shows, besides their own reviews in the app and their offer.
import server/backend { Now, User }
import ../share/bands { Band }
import ./access
import ./eligibility
import ./state { State }
import ./summaries { EarlierSummary, Summary }

// `finished` counts their confirmed reviews in that band.
pub data Rung { key band: Band, is_open: Bool, finished: Int }

// `reviews` has this year's, and any from a past year that still needs confirming.
pub data OwnParish { id: Text, name: Text, reviews: List<Summary>, examiner: Text? }

// Someone who has handed over the books has no `parish`. `earlier` has the reviews that they did
// before the app, and `to_confirm` those that their parish has to answer for, even if it's closed.
pub data Home {
  ladder: List<Rung>,
  parish: OwnParish?,
  earlier: List<EarlierSummary>,
  to_confirm: List<EarlierSummary>,
}

// This is none for anyone who isn't a treasurer.
export query mine(user: User, db: State, now: Now) -> Home? {
  me = try eligibility.reviewer(db, user.id)
  finished = db.finished_bands(user.id)
  ladder = Band.all.map(band => Rung {
    band,
    is_open: band.level <= me.ceiling.level,
    finished: finished.count(it => it == band),
  })

  theirs = db.earlier.all_with_key(it => it.reviewer, user.id).reversed()
  Home {
    ladder,
    parish: own_parish(db, user, me.home_id, now),
    earlier: theirs.map(row => summaries.earlier(db, row.key(), row.value())),
    to_confirm: to_confirm(db, user, me.home_id),
  }
}

fn to_confirm(db: State, user: User, parish_id: Str) -> List<EarlierSummary> {
  if not access.is_serving(db, user.id, parish_id) { return [] }
  recorded = db.earlier.all_with_key(it => it.parish, parish_id).reversed()
  recorded
    .map(row => summaries.earlier(db, row.key(), row.value()))
    .filter(it => not it.is_confirmed)
}

fn own_parish(db: State, user: User, id: Str, now: Moment) -> OwnParish? {
  if not access.is_serving(db, user.id, id) or db.parish(id).is_closed { return none }
  var reviews = List<Summary>()
  for row in db.reviews.all_with_key(it => it.parish, id).reversed() {
    (key, review) = (row.key(), row.value())
    is_current = key.0 == db.year or review.stage is not :confirmed
    if is_current and review.stage is not :asked {
      reviews.push(summaries.summary(db, key, review, now))
    }
  }

  OwnParish { id, name: db.parish(id).name, reviews, examiner: db.outside.get((db.year, id)) }
}
