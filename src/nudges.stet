// The email that tells someone to come and look. It's always the same, with no names and none of
// anyone's words, since a mailbox or a lock screen may be read by others.
import error
import smtp
import server/backend { Tx }
import server/jobs
import server/mail
import ./mail_settings
import ./powers
import ./roles
import ./rows { Mediation }
import ./seats
import ./state { database, State }

// A nudge waits this long, so that a burst of news makes one email. It waits in a table, since the
// log warns of a job that has been in its queue for long.
const delay = 5m

// Each job holds the id of the person to nudge.
data Nudges {}

Nudges is jobs.Queue { name = "nudges" }

pub fn nudge(edit db: State, tx: Tx, user_id: Str) {
  if db.nudges.has(user_id) or Nudges {}.count_for(tx, user_id) > 0 { return }
  db.nudges.insert(user_id, tx.now + delay)
}

pub fn nudge_residents(edit db: State, tx: Tx, mediation: Mediation) {
  nudge(edit db, tx, mediation.first_id)
  nudge(edit db, tx, mediation.second_id)
}

// Someone who has lost a mediation mustn't go on hearing when its residents write.
pub fn nudge_mediator(edit db: State, tx: Tx, mediation: Mediation) {
  member = tx.members.get(mediation.mediator_id) else return
  if seats.is_mediating(db, member.id, member.role, mediation) { nudge(edit db, tx, member.id) }
}

// Tells the staff about a resident's request, leaving out that resident's neighbors.
pub fn nudge_staff(edit db: State, tx: Tx, resident_id: Str) {
  staff = tx.members.list().items.filter(member => roles.is_staff(member.role))
  for member in staff {
    if not db.are_neighbors(member.id, resident_id) { nudge(edit db, tx, member.id) }
  }
}

pub fn nudge_coordinators(edit db: State, tx: Tx) {
  for member in tx.members.list().items {
    if powers.role_of(db, member.id, member.role) is :coordinator { nudge(edit db, tx, member.id) }
  }
}

// Queues each nudge as its time comes, until the server stops.
pub fn queue_all() {
  jobs.when_due(database, db => db.nudges.times(it => it.due), queue)
}

fn queue(edit db: State, edit tx: Tx, user_id: Str) {
  db.nudges.remove(user_id)
  Nudges {}.add(edit tx, user_id, user_id)
}

// Sends the queued nudges until the server stops.
pub fn send_all() { Nudges {}.run_calls(database, :one_peer, send) }

fn send(job: jobs.Job<Text>) {
  member = database.members().get(job.value) else return
  if member.disabled or member.invited { return }
  address =
    smtp.Address.parse_international(member.name) else fail jobs.give_up(error.other("bad address"))
  (mailer, site_url) = (mail_settings.mailer(), mail_settings.site_url())
  message = smtp.Mail {
    sender: smtp.Mailbox { name: "Go-Between", address: mailer.sender },
    to: [smtp.Mailbox { name: "", address }],
    subject: "There's something new for you",
    text: "There's something new for you in Go-Between. Have a look when you're ready.\n\n{site_url}\n",
  }

  with mail.Transport = mailer.relay {
    jobs.require_sent(mail.try_send(job.idempotency_key, message))
  }
}
