// The secretary's register of treasurers.
import calls
import fields
import server/backend { Staff }
import ../share/bands { Band }
import ./access
import ./account
import ./eligibility
import ./state { State, Treasurer }

// `ceiling` is the largest band that's open to them, and `finished` counts their confirmed reviews.
pub data Listed {
  key id: Text,
  name: Text,
  email: Text,
  phone: Text,
  parish_name: Text,
  is_serving: Bool,
  ceiling: Band,
  finished: Int,
  load: Int,
  places: Int,
  is_stopping: Bool,
}

pub Listed is fields.Fields

export query list(staff: Staff, db: State) -> List<Listed> {
  db.treasurers.all().map(row => listed(staff, db, row.key(), row.value()))
}

fn listed(staff: Staff, db: State, id: Str, saved: Treasurer) -> Listed {
  contact = access.contact_for_secretary(staff, db, id) else panic("applying saves contact details")
  Listed {
    id,
    name: account.name_of(db, id),
    email: contact.email,
    phone: contact.phone,
    parish_name: db.parish(saved.parish_id).name,
    is_serving: saved.is_serving,
    ceiling: bands.ceiling(db.largest_finished(id)),
    finished: db.finished_bands(id).size,
    load: eligibility.workload(db, id).size,
    places: saved.places_in(db.year),
    is_stopping: saved.last_year == db.year,
  }
}

export mutation set_serving(_: Staff, edit db: State, id: Text, is_serving: Bool) {
  is_found = db.treasurers.update(id, row => { row.is_serving = is_serving })
  if not is_found { fail calls.not_found("There's no such treasurer.") }
}

// Someone who can't sign in mustn't be suggested, let in, or counted on for next year.
pub fn stand_down(edit db: State, id: Str) {
  db.applications.remove(id)
  _ = db.treasurers.update(id, row => {
    row.is_serving = false
    row.places = 0
  })
}
