// How someone becomes a treasurer. They say which parish they keep the books of, and a secretary
// other than themselves lets them in. Without that, a stranger could confirm reviews in any
// parish's name.
import calls { Seen }
import extra/text_order
import server/backend { Staff, Tx, User }
import server/private_rows { Private }
import ../share/bands { Band }
import ./access
import ./account
import ./notices
import ./parishes
import ./state { Application, Contact, Name, Phone, State, Treasurer }

pub data OwnApplication { parish_name: Text, is_turned_down: Bool }

pub data Joining { parish_names: List<Text>, application: OwnApplication? }

// An application as a secretary sees it. `serving` names the treasurers that the parish has now,
// and is none if it isn't listed yet.
pub data Applicant {
  key id: Text,
  name: Text,
  email: Text,
  parish_name: Text,
  band: Band,
  serving: List<Text>?,
}

export query joining(user: User, db: State) -> Joining {
  var parish_names = db.parishes.all().values().filter(it => not it.is_closed).map(it => it.name)
  text_order.sort_by(edit parish_names, name => name)
  application = db.applications.get(user.id).map(saved => OwnApplication {
    parish_name: db.parishes.get(saved.parish_id else "")?.name else saved.parish_name,
    is_turned_down: saved.is_turned_down,
  })

  Joining { parish_names, application }
}

// `band` is only used if the parish isn't listed yet.
export mutation apply(
  user: User,
  edit db: State,
  edit tx: Tx,
  parish_name: Name,
  band: Band = :small,
  phone: Phone = "",
) {
  if db.treasurers.has(user.id) {
    fail calls.invalid("You've already been let in as a treasurer.")
  }

  parish_id = parishes.named(db, parish_name)
  if parish_id is some(id) { check_is_not_closed(db, id) }
  email = tx.members.get(user.id)?.name else panic("the caller has an account")

  // Only the first application is mailed, so that a stranger can't fill the secretaries' inboxes.
  if not db.applications.has(user.id) {
    notices.tell_secretaries(edit tx, "A treasurer is waiting to be let in")
  }

  db.applications.put(user.id, Application { parish_name, band, parish_id })
  db.contacts.put(user.id, Private(user.id, Contact { email, phone }))
}

fn check_is_not_closed(db: State, parish_id: Str) {
  parish = db.parish(parish_id)
  if parish.is_closed { fail calls.invalid("{parish.name} has closed.") }
}

export query waiting(staff: Staff, db: State) -> List<Applicant> {
  db.applications.all().keys().filter_map(id => applicant(staff, db, id))
}

fn applicant(staff: Staff, db: State, id: Str) -> Applicant? {
  saved = try db.applications.get(id)
  if saved.is_turned_down { return none }
  parish_id = listed_id(db, saved)
  listed = parish_id.map(it => db.parish(it))
  Applicant {
    id,
    name: account.name_of(db, id),
    email: (try access.contact_for_secretary(staff, db, id)).email,
    parish_name: listed?.name else saved.parish_name,
    band: listed?.band else saved.band,
    serving: parish_id.map(it => parishes.treasurer_names(db, it)),
  }
}

// A parish may also have been given that name since they applied.
fn listed_id(db: State, application: Application) -> Text? {
  application.parish_id else parishes.named(db, application.parish_name)
}

// Returns the application, if it's still as the secretary saw it.
fn decide_on(staff: Staff, db: State, seen: Seen<Applicant>) -> Application {
  answered = "That application has already been answered."
  seen.check_unchanged(applicant(staff, db, seen.value.id) else fail calls.invalid(answered))
  db.applications.get(seen.value.id) else fail calls.invalid(answered)
}

export mutation let_in(staff: Staff, edit db: State, edit tx: Tx, seen: Seen<Applicant>) {
  id = seen.value.id
  access.check_may_let_in(tx.user_id, id)
  application = decide_on(staff, db, seen)
  parish_id = listed_id(db, application)
    else parishes.enter(edit db, edit tx, application.parish_name, application.band)
  check_is_not_closed(db, parish_id)
  db.treasurers.insert(id, Treasurer { parish_id })
  db.applications.remove(id)
  notices.tell(
    edit tx,
    id,
    "You're in, as the treasurer of {db.parish(parish_id).name}. Could you offer to review?",
  )
}

export mutation turn_down(staff: Staff, edit db: State, seen: Seen<Applicant>) {
  application = decide_on(staff, db, seen)
  db.applications.put(seen.value.id, Application { ..application, is_turned_down: true })
}
