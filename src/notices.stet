// The email that tells someone that it's their turn. Most treasurers open the app only a few times
// a year, so they wouldn't know otherwise. A notice is queued in the change that causes it, and
// never quotes a report or a reason.
import json { Json }
import smtp
import server/backend { Tx }
import server/jobs
import server/mail
import server/members { Member }
import ./account
import ./account_mail
import ./mail_settings { Mailer }
import ./roles { Role }
import ./state { database, Review, ReviewKey, State }

data Notice { user_id: Text, news: Text }

Notice is Json { is_saved = true }

data Notices {}

Notices is jobs.Queue {
  name = "notices"
  Value = Notice
}

pub fn tell(edit tx: Tx, user_id: Str, news: Str) {
  Notices {}.add(edit tx, user_id, Notice { user_id, news })
}

pub fn tell_parish(db: State, edit tx: Tx, parish_id: Str, news: Str) {
  for id in db.serving_at(parish_id) { tell(edit tx, id, news) }
}

// A parish was never told of a reviewer who hadn't accepted.
pub fn tell_of_leaving(db: State, edit tx: Tx, key: ReviewKey, review: Review) {
  if review.stage is :asked { return }
  name = account.name_of(db, review.reviewer_id)
  tell_parish(db, edit tx, key.1, "{name} is no longer reviewing your {key.0} accounts")
}

// This sends nothing if they're no longer a secretary.
pub fn tell_secretary(edit tx: Tx, user_id: Str, news: Str) {
  rank = tx.members.get(user_id)?.role else return
  if rank >= Role.secretary.rank() { tell(edit tx, user_id, news) }
}

pub fn tell_secretaries(edit tx: Tx, news: Str, except_ids: [Text] = []) {
  secretaries = tx.members.list().items.filter(member => member.role >= Role.secretary.rank())
  for member in secretaries {
    if not except_ids.has(member.id) { tell(edit tx, member.id, news) }
  }
}

// Sends notices until the server stops. `account_mail.send_links` logs any wrong setting.
pub fn send_all() {
  (mailer, site_url) = account_mail.read_settings() catch _ { return }
  Notices {}.run_calls(database, :one_peer, job => send(mailer, site_url, job))
}

// If this fails, it's called again later.
fn send(mailer: Mailer, site_url: Href, job: jobs.Job<Notice>) {
  member = database.members().get(job.value.user_id) else return
  deliver(mailer, member, job.idempotency_key, job.value.news, "Sign in to see more: {site_url}")
}

// `news` is the subject, and the first line too.
pub fn deliver(mailer: Mailer, member: Member, idempotency_key: Str, news: Str, rest: Str) {
  if member.disabled { return }
  address = smtp.Address.parse_international(member.name) else return
  subject = on_one_line(news)
  message = smtp.Mail {
    sender: smtp.Mailbox { name: "Who Checks Our Books", address: mailer.sender },
    to: [smtp.Mailbox { name: "", address }],
    subject,
    text: "{subject}\n\n{rest}\n",
  }

  with mail.Transport = mailer.relay { jobs.require_sent(mail.try_send(idempotency_key, message)) }
}

// A name may have a line break in it, which a subject can't.
pub fn on_one_line(text: Str) -> Text { text.words().list().join(" ") }
