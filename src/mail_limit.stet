// The daily limit on the mail that one person's invitations bring another, while they aren't
// accepted. The count is `State.invitation_mails`, and rules.stet keeps it within the limit.
import time
import server/jobs
import server/rules
import ../share/seat { Seat }
import ./settlement { Settlement }
import ./state { database, InvitationMailKey, Message, State }

pub const max_daily_mails = 60

// Whether the limit covers mail about this settlement to the party in this seat. It does if they
// were invited and never accepted, even once the invitation has ended.
pub fn covers(saved: Settlement, recipient: Seat) -> Bool {
  recipient != saved.terms.inviter and saved.agreed_at is none
}

// Counts a mail that the limit covers, or returns false if there's no room for it. It counts toward
// the day of its news, so that none is put off until there's room, and toward today, so that a
// backlog is no flood.
pub fn admit<T>(job: jobs.Job<T>, recipient_id: Text, inviter_id: Text) -> Bool {
  (news_at, mail_key) = (job.added_at, job.idempotency_key)
  database.change(rules.no_caller(), (db, tx) => {
    count(edit db, (recipient_id, inviter_id, time.date(news_at), mail_key), tx.now)
      and count(edit db, (recipient_id, inviter_id, time.date(tx.now), mail_key), tx.now)
  })
}

// Returns false if that day has no room. A mail that's tried again isn't counted twice.
fn count(edit db: State, key: InvitationMailKey, now: Moment) -> Bool {
  claim result == (db.invitation_mails.row(key) is not none)

  if db.invitation_mails.has(key) { return true }
  if is_reached(db, key.0, key.1, key.2) { return false }
  db.invitation_mails.insert(key, now)
  true
}

fn is_reached(db: State, recipient_id: Text, inviter_id: Text, date: time.Date) -> Bool {
  db.invitation_mails.count_under((recipient_id, inviter_id, date)) >= max_daily_mails
}

// Whether the limit may have held back this message's mail, in a settlement that has been accepted
// since.
pub fn may_have_held_back(db: State, saved: Settlement, author: Seat, message: Message) -> Bool {
  recipient_id = saved.terms.party(author.other()).id
  saved.agreed_at is some(agreed_at)
    and message.at <= agreed_at
    and is_reached(db, recipient_id, message.author_id, time.date(message.at))
}
