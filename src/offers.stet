// What a treasurer offers to do, and how to reach them.
import calls { Edit }
import server/backend { User }
import server/private_rows { Private }
import ./access
import ./district
import ./state { Contact, Phone, Places, State }

// `is_stopping` says that they won't review after this year.
pub data Offer { places: Places, is_stopping: Bool, phone: Phone }

pub fn offer_of(db: State, user: User) -> Offer {
  saved = access.treasurer(db, user)
  Offer {
    places: saved.places_in(db.year),
    is_stopping: saved.last_year == db.year,
    phone: access.own_contact(db, user).phone,
  }
}

// Offering fewer doesn't cancel anything that they've already been asked to do.
export mutation update(user: User, edit db: State, year: Int, change: Edit<Offer>) -> Offer {
  district.check_is_open(db, year)
  Offer { places, is_stopping, phone } = change.over(offer_of(db, user))
  var saved = access.treasurer(db, user)
  saved.places = places
  saved.last_year = if is_stopping { db.year } else { none }
  db.treasurers.put(user.id, saved)

  contact = Contact { ..access.own_contact(db, user), phone }
  db.contacts.put(user.id, Private(user.id, contact))
  offer_of(db, user)
}

export query mine(user: User, db: State) -> Offer? {
  if db.treasurers.has(user.id) { offer_of(db, user) } else { none }
}
