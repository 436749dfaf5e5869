// Who may change the district, its parishes and its people. These are tested after every change.
import server/members { Members }
import ./promises
import ./state { State }

// Whoever is making the change.
pub data Actor { id: Text, is_secretary: Bool }

pub fn serves(db: State, actor: Actor, parish_id: Str) -> Bool {
  claim result == promises.keeps_books(db, actor.id, parish_id)

  db.treasurers.get(actor.id) is some(row) and row.is_serving and row.parish_id == parish_id
}

pub fn district(before: State, after: State, actor: Actor) -> Bool {
  keeps_year = after.year == before.year or before.year == state.no_year
  keeps_examiners = after.outside.all_changes(before.outside, (_, _, _) => false)
  actor.is_secretary or (keeps_year and keeps_examiners and after.district == before.district)
}

// A district may choose where to start, until it has a review of any kind on record.
pub fn years_in_order(before: State, after: State) -> Bool {
  after.year == before.year
    or after.year == before.year + 1
    or (after.reviews.size() == 0 and after.outside.size() == 0 and after.earlier.size() == 0)
}

// A secretary names the people whom they invite, and answers applications.
pub fn own_details(before: State, after: State, actor: Actor) -> Bool {
  after.names.all_changes(before.names, (id, _, _) => actor.is_secretary or id == actor.id)
    and after.applications.all_changes(
      before.applications,
      (id, _, _) => actor.is_secretary or id == actor.id,
    )
    and after.declines.all_changes(before.declines, (key, _, _) => key.2 == actor.id)
    and after.contacts.all_changes(
      before.contacts,
      (id, _, contact) => id == actor.id and contact?.owner == id,
    )
}

// A treasurer may change their own offer, but only a secretary says who is serving.
pub fn treasurers(before: State, after: State, actor: Actor) -> Bool {
  after.treasurers.all_changes(before.treasurers, (id, was, now) => {
    actor.is_secretary
      or (id == actor.id and was is some(previous) and now?.is_serving == previous.is_serving)
  })
}

// Whoever serves can confirm reviews, so even a secretary needs someone else to give them the post.
pub fn nobody_appoints_themselves(before: State, after: State, actor: Actor) -> Bool {
  after.treasurers.all_changes(before.treasurers, (id, was, now) => {
    id != actor.id or (was is some(previous) and (previous.is_serving or now?.is_serving != true))
  })
}

// Otherwise a secretary could choose who reads their parish's reports. They may still disable an
// account, which ends its post, since the other secretaries are told of that.
pub fn no_handover_from_within(
  before: State,
  after: State,
  actor: Actor,
  members: Members,
) -> Bool {
  home_id = before.home_of(actor.id) else return true
  after.treasurers.all_changes(before.treasurers, (id, was, now) => {
    if was?.parish_id != home_id or was?.is_serving == now?.is_serving { return true }
    now?.is_serving == false and (id == actor.id or members.get(id)?.disabled == true)
  })
}

// Those who are already in, or waiting, stay when their parish closes.
pub fn joins_only_open(before: State, after: State) -> Bool {
  lets_in_to_open = after.treasurers.all_changes(before.treasurers, (_, was, now) => {
    treasurer = now else return true
    was is not none or after.parishes.get(treasurer.parish_id)?.is_closed != true
  })

  lets_in_to_open and after.applications.all_changes(before.applications, (_, was, now) => {
    parish_id = now?.parish_id else return true
    was == now or now?.is_turned_down == true or after.parishes.get(parish_id)?.is_closed != true
  })
}

// Anyone else can only end an offer, or a secretary could raise one to get round its limit.
pub fn own_offers(before: State, after: State, actor: Actor) -> Bool {
  after.treasurers.all_changes(before.treasurers, (id, was, now) => {
    id == actor.id
      or now?.places == 0
      or (now?.places == was?.places and now?.last_year == was?.last_year)
  })
}

// The rules about who reviews whom all rest on this one.
pub fn homes_are_fixed(before: State, after: State) -> Bool {
  after.treasurers.all_changes(before.treasurers, (_, was, now) => {
    was is none or now?.parish_id == was?.parish_id
  })
}

// A parish is never removed, since its history would go with it. Only a secretary adds or closes
// one.
pub fn parishes(before: State, after: State, actor: Actor) -> Bool {
  after.parishes.all_changes(before.parishes, (id, was, now) => {
    parish = now else return false
    actor.is_secretary or (serves(before, actor, id) and was?.is_closed == parish.is_closed)
  })
}

// That goes for this year's band and next year's. Opening a year may bring the first down to the
// second.
pub fn own_band_is_not_lowered(before: State, after: State, actor: Actor) -> Bool {
  home_id = before.home_of(actor.id) else return true
  was = before.parishes.get(home_id) else return true
  now = after.parishes.get(home_id) else return false
  expected = was.next_band else was.band
  least = if after.year > before.year {
    min(was.band.level, expected.level)
  } else {
    was.band.level
  }

  now.band.level >= least and (now.next_band else now.band).level >= expected.level
}
