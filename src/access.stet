// Who may see and do what. An export that takes `Staff` is for secretaries, who may see everything.
// The others get their rows from these functions, and don't test the user themselves.
import server/backend { User }
import ./roles { Role }

pub fn is_secretary(user: User) -> Bool { user.role >= Role.secretary.rank() }
pub fn is_admin(user: User) -> Bool { user.role >= Role.admin.rank() }
