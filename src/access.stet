// Who may see and do what. An export that takes `Staff` is for secretaries, who may see everything.
// The others get their rows from these functions, and don't test the user themselves.
import calls
import server/backend { Staff, User }
import server/private_rows
import ./roles { Role }
import ./state { Contact, Review, ReviewKey, State, Treasurer }

pub fn is_secretary(user: User) -> Bool { user.role >= Role.secretary.rank() }
pub fn is_admin(user: User) -> Bool { user.role >= Role.admin.rank() }

pub fn treasurer(db: State, user: User) -> Treasurer {
  db.treasurers.get(user.id)
    else fail calls.forbidden("That's for treasurers whom the secretary has let in.")
}

// Whether someone keeps this parish's books now.
pub fn is_serving(db: State, user_id: Str, parish_id: Str) -> Bool {
  db.treasurers.get(user_id) is some(row) and row.is_serving and row.parish_id == parish_id
}

// ## Reviews
// Someone else's review gets the same answer as one that doesn't exist.

pub fn review_to_do(db: State, user_id: Str, key: ReviewKey) -> Review {
  if db.reviews.get(key) is some(review) and review.reviewer_id == user_id { return review }
  fail calls.not_found("That request has been withdrawn, or has lapsed.")
}

// A parish learns of its reviewer once they've accepted, so that anyone can decline discreetly.
pub fn review_to_confirm(db: State, user_id: Str, key: ReviewKey) -> Review {
  if db.reviews.get(key) is some(review)
      and review.stage is not :asked
      and is_serving(db, user_id, key.1) {
    return review
  }

  fail calls.not_found("Your parish has no such review. It may have been withdrawn.")
}

pub fn review_for_secretary(_staff: Staff, db: State, key: ReviewKey) -> Review {
  db.reviews.get(key)
    else fail calls.not_found("That review has already been declined or withdrawn.")
}

// ## Contact details

pub fn own_contact(db: State, user: User) -> Contact {
  open_contact(db, user.id) else panic("applying saves a treasurer's contact details")
}

pub fn contact_for_secretary(_staff: Staff, db: State, id: Str) -> Contact? { open_contact(db, id) }

fn open_contact(db: State, id: Str) -> Contact? {
  stored = try db.contacts.get(id)
  copy try stored.read(private_rows.read_as(stored.owner))
}
