// The district's list of parishes.
import calls
import fields
import unicode
import server/backend { Staff, Tx }
import ../share/bands { Band }
import ./account
import ./state { Name, Parish, State }

pub data ListedParish { key id: Text, name: Text, band: Band }

pub ListedParish is fields.Fields

export query list(_: Staff, db: State) -> List<ListedParish> {
  db.parishes.all().map(row => {
    parish = row.value()
    ListedParish { id: row.key(), name: parish.name, band: parish.band }
  })
}

// A secretary adds a parish whose treasurer hasn't joined, so that it isn't forgotten.
export mutation add(_: Staff, edit db: State, edit tx: Tx, name: Name, band: Band) -> Text {
  check_name_is_free(db, name)
  id = tx.new_id()
  db.parishes.insert(id, Parish { name, band, next_band: band })
  id
}

pub fn treasurer_names(db: State, parish_id: Str) -> List<Text> {
  db.treasurers.all_with_key(it => it.serving, parish_id).keys().map(id => account.name_of(db, id))
}

// Returns the id of the parish with that name.
pub fn named(db: State, name: Str) -> Text? {
  wanted = name_key(name)
  for row in db.parishes.all() {
    if name_key(row.value().name) == wanted { return row.key() }
  }

  none
}

// Names are the same whatever their capitals, spacing and full stops.
pub fn name_key(name: Str) -> Text {
  spaced = name.replace(".", " ")
  unicode.name_key(spaced.words().list().join(" "))
}

fn check_name_is_free(db: State, name: Str) {
  if named(db, name) is not none {
    fail calls.invalid("There's already a parish with that name.", field: "name")
  }
}
