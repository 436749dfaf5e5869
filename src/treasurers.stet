// The secretary's register of treasurers.
import calls
import fields
import server/backend { Staff, Tx }
import ../share/bands { Band }
import ./access
import ./account
import ./eligibility
import ./state { State, Treasurer }

// `ceiling` is the largest band that's open to them, and `finished` counts their confirmed reviews.
// `may_change` says that the secretary may record their handover, or undo it if there has been one.
pub data Listed {
  key id: Text,
  name: Text,
  email: Text,
  phone: Text,
  parish_name: Text,
  is_serving: Bool,
  ceiling: Band,
  finished: Int,
  load: Int,
  places: Int,
  is_stopping: Bool,
  may_change: Bool,
}

pub Listed is fields.Fields

export query list(staff: Staff, db: State) -> List<Listed> {
  db.treasurers.all().map(row => listed(staff, db, row.key(), row.value()))
}

fn listed(staff: Staff, db: State, id: Str, saved: Treasurer) -> Listed {
  contact = access.contact_for_secretary(staff, db, id) else panic("applying saves contact details")
  Listed {
    id,
    name: account.name_of(db, id),
    email: contact.email,
    phone: contact.phone,
    parish_name: db.parish(saved.parish_id).name,
    is_serving: saved.is_serving,
    ceiling: bands.ceiling(db.largest_finished(id)),
    finished: db.finished_bands(id).size,
    load: eligibility.workload(db, id).size,
    places: saved.places_in(db.year),
    is_stopping: saved.last_year == db.year,
    may_change: access.may_set_serving(db, staff.id, id, is_serving: not saved.is_serving),
  }
}

export mutation set_serving(_: Staff, edit db: State, edit tx: Tx, id: Text, is_serving: Bool) {
  saved = db.treasurers.get(id) else fail calls.not_found("There's no such treasurer.")
  access.check_may_set_serving(db, tx.user_id, id, is_serving)
  db.treasurers.put(id, Treasurer { ..saved, is_serving })
}

// Someone who can't sign in mustn't be suggested, let in, or counted on for next year.
pub fn stand_down(edit db: State, id: Str) {
  db.applications.remove(id)
  _ = db.treasurers.update(id, row => {
    row.is_serving = false
    row.places = 0
  })
}
