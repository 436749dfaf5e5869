// Who may change what. `State.rules` tests each of these after every change, and they don't share
// code with the mutations, so a slip in one is caught by the other.
import ./state { State }

// Whoever is making the change.
pub data Actor { id: Text, is_secretary: Bool }

pub fn district(before: State, after: State, actor: Actor) -> Bool {
  keeps_year = after.year == before.year or before.year == state.no_year
  actor.is_secretary or (keeps_year and after.district == before.district)
}

pub fn names(before: State, after: State, actor: Actor) -> Bool {
  after.names.all_changes(before.names, (id, _, _) => actor.is_secretary or id == actor.id)
}

// A parish is never removed, since its history would go with it.
pub fn parishes(before: State, after: State, actor: Actor) -> Bool {
  after.parishes.all_changes(before.parishes, (_, _, parish) => {
    actor.is_secretary and parish is not none
  })
}
