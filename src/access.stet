// Who may see and do what. An export that takes `Staff` is for secretaries, who may see everything.
// The others get their rows from these functions, and don't test the user themselves.
import server/backend { Staff, User }
import server/private_rows
import ./roles { Role }
import ./state { Contact, State }

pub fn is_secretary(user: User) -> Bool { user.role >= Role.secretary.rank() }
pub fn is_admin(user: User) -> Bool { user.role >= Role.admin.rank() }

// ## Contact details

pub fn contact_for_secretary(_staff: Staff, db: State, id: Str) -> Contact? { open_contact(db, id) }

fn open_contact(db: State, id: Str) -> Contact? {
  stored = try db.contacts.get(id)
  copy try stored.read(private_rows.read_as(stored.owner))
}
