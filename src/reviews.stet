// What a reviewer and the reviewed parish do, from the request to the confirmation.
import calls { Seen }
import server/backend { Now, Tx, User }
import ../share/bands { Band }
import ./access
import ./account
import ./eligibility
import ./notices
import ./promises
import ./state { Note, Review, ReviewKey, State }
import ./summaries { Assignment, Summary }

// The reviews that the user has been asked to do, newest first.
export query mine(user: User, db: State, now: Now) -> List<Summary> {
  theirs = db.reviews.all_with_key(it => it.reviewer, user.id).reversed()
  theirs.map(row => summaries.summary(db, row.key(), row.value(), now))
}

// Changes are saved one at a time. So if two treasurers accept each other's parishes at once, the
// second is tested against the first, and refused.
export mutation accept(edit db: State, edit tx: Tx, seen: Seen<Assignment>) {
  spec shown = seen.value
  claim if shown.stage is :asked
      and shown.reviewer_id == old tx.user_id
      and shown.year == old db.year
      and (old db).parishes.row(shown.parish_id) is some(parish)
      and promises.is_shown(old db, shown, parish.band)
      and promises.is_eligible(
        old db,
        shown.reviewer_id,
        shown.year,
        shown.parish_id,
        parish.band,
      ) {
    succeeds
  }

  claim if succeeds {
    promises.is_reviewing(db, shown.reviewer_id, shown.year, shown.parish_id)
  }

  key = seen.value.key()
  review = access.review_to_do(db, tx.user_id, key)
  if review.stage is not :asked { fail calls.invalid("You've already accepted that.") }
  if key.0 != db.year { fail calls.invalid("That request has lapsed.") }

  band = db.parish(key.1).band
  who = eligibility.reviewer(db, tx.user_id) else panic("only a treasurer is asked")
  if eligibility.obstacle(db, who, key.0, key.1, band) is some(obstacle) {
    fail calls.invalid("{obstacle.to_reviewer}")
  }

  seen.check_unchanged(summaries.assignment(db, key, review))
  db.reviews.put(key, Review { ..review, band, stage: :accepted, since: tx.now })

  // These show the prover that the record still skips no band.
  prove if promises.is_fair(old db) { promises.has_earned(old db, tx.user_id, band, db.year) }

  prove if promises.is_fair(old db) { promises.is_earned(db, key) }
  prove if promises.is_fair(old db) { promises.skips_no_band(db) }
  name = account.name_of(db, tx.user_id)
  notices.tell_parish(db, edit tx, key.1, "{name} will review your {key.0} accounts")
}

// This turns down a request, or gives back a review that was accepted.
export mutation decline(edit db: State, edit tx: Tx, seen: Seen<Assignment>, reason: Note = "") {
  key = seen.value.key()
  review = access.review_to_do(db, tx.user_id, key)
  access.check_may_drop(db, tx.user_id, key, review)
  seen.check_unchanged(summaries.assignment(db, key, review))

  // Clearing away a request that they couldn't accept says nothing about whether they're willing.
  if eligibility.blocker(db, key, review) is none {
    db.declines.put((key.0, key.1, tx.user_id), reason)
  }

  db.drop_review(key)
  name = account.name_of(db, tx.user_id)
  news = "{name} won't be reviewing {db.parish(key.1).name}'s {key.0} accounts"
  notices.tell_secretary(edit tx, review.asker_id, news)
  notices.tell_of_leaving(db, edit tx, key, review)
}

export mutation confirm(edit db: State, edit tx: Tx, seen: Seen<Assignment>) {
  spec shown = seen.value
  claim if shown.stage is :accepted | :reported
      and promises.keeps_books(old db, old tx.user_id, shown.parish_id)
      and (old db).reviews.row((shown.year, shown.parish_id)) is some(review)
      and promises.is_shown(old db, shown, review.band) {
    succeeds
  }

  // It opens the next band.
  claim if succeeds {
    every band: Band {
      if band.level <= shown.band.level + 1 { promises.has_reached(db, shown.reviewer_id, band) }
    }
  }

  key = seen.value.key()
  review = access.review_to_confirm(db, tx.user_id, key)
  if review.stage is :confirmed {
    fail calls.invalid("That review has already been confirmed.")
  }

  seen.check_unchanged(summaries.assignment(db, key, review))
  db.reviews.put(key, Review { ..review, stage: :confirmed, since: tx.now })
  notices.tell(
    edit tx,
    review.reviewer_id,
    "{db.parish(key.1).name} has confirmed your review of its {key.0} accounts. Thank you!",
  )
}
