// Who may see and do what. An export that takes `Staff` is for secretaries, who may see everything.
// The others get their rows from these functions, and don't test the user themselves.
import calls
import server/backend { Staff, User }
import server/private_rows
import ./roles { Role }
import ./state { Contact, State, Treasurer }

pub fn is_secretary(user: User) -> Bool { user.role >= Role.secretary.rank() }
pub fn is_admin(user: User) -> Bool { user.role >= Role.admin.rank() }

pub fn treasurer(db: State, user: User) -> Treasurer {
  db.treasurers.get(user.id)
    else fail calls.forbidden("That's for treasurers whom the secretary has let in.")
}

// ## Contact details

pub fn own_contact(db: State, user: User) -> Contact {
  open_contact(db, user.id) else panic("applying saves a treasurer's contact details")
}

pub fn contact_for_secretary(_staff: Staff, db: State, id: Str) -> Contact? { open_contact(db, id) }

fn open_contact(db: State, id: Str) -> Contact? {
  stored = try db.contacts.get(id)
  copy try stored.read(private_rows.read_as(stored.owner))
}
