// Who may change what. `State.rules` tests each of these after every change, and they don't share
// code with the mutations, so a slip in one is caught by the other.
import ./state { State }

// Whoever is making the change.
pub data Actor { id: Text, is_secretary: Bool }

pub fn district(before: State, after: State, actor: Actor) -> Bool {
  keeps_year = after.year == before.year or before.year == state.no_year
  actor.is_secretary or (keeps_year and after.district == before.district)
}

// A secretary names the people whom they invite, and answers applications.
pub fn own_details(before: State, after: State, actor: Actor) -> Bool {
  after.names.all_changes(before.names, (id, _, _) => actor.is_secretary or id == actor.id)
    and after.applications.all_changes(
      before.applications,
      (id, _, _) => actor.is_secretary or id == actor.id,
    )
    and after.contacts.all_changes(
      before.contacts,
      (id, _, contact) => id == actor.id and contact?.owner == id,
    )
}

// A treasurer is never removed or moved, and can't take back the books by themselves.
pub fn treasurers(before: State, after: State, actor: Actor) -> Bool {
  after.treasurers.all_changes(before.treasurers, (id, old_row, new_row) => {
    now = new_row else return false
    was = old_row else return actor.is_secretary
    now.parish_id == was.parish_id
      and (actor.is_secretary or (id == actor.id and (was.is_serving or not now.is_serving)))
  })
}

// A parish is never removed, since its history would go with it.
pub fn parishes(before: State, after: State, actor: Actor) -> Bool {
  after.parishes.all_changes(before.parishes, (_, _, parish) => {
    actor.is_secretary and parish is not none
  })
}
