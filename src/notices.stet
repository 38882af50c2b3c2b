// Mails a party when there's news in their settlement, since weeks can pass between moves. A mail
// has no price and no message in it, just where things stand and a link.
import error
import json { Json }
import smtp
import time
import server/backend { Tx }
import server/jobs
import server/mail
import server/rules
import ./access
import ./mail_settings { Mailer }
import ./settlement { Terms }
import ./settlements
import ./state { database, InvitationMailKey, State }

// A mail is written when it's sent, and by then the settlement may have moved on.
pub type News = move | message | taken_back | partner_left
News is Json

data Notice { recipient_id: Text, settlement_id: Text, news: News }
Notice is Json { is_saved = true }

data Notices {}

Notices is jobs.Queue {
  name = "notices"
  Value = Notice
}

// Whoever is making the change knows of it already.
pub fn tell(edit tx: Tx, settlement_id: Str, terms: Terms, news: News) {
  tell_party(edit tx, Notice { recipient_id: terms.namer.id, settlement_id, news })
  tell_party(edit tx, Notice { recipient_id: terms.chooser.id, settlement_id, news })
}

pub fn tell_partners_of(db: State, edit tx: Tx, leaver_id: Str) {
  for (settlement_id, recipient_id) in db.partnerships(leaver_id) {
    tell_party(edit tx, Notice { recipient_id, settlement_id, news: :partner_left })
  }
}

fn tell_party(edit tx: Tx, notice: Notice) {
  if notice.recipient_id != tx.user_id { Notices {}.add(edit tx, notice.recipient_id, notice) }
}

// Runs until the server stops. account_mail.stet logs what's wrong with the settings.
pub fn send_all() {
  (mailer, site_url) = (mail_settings.mailer(), mail_settings.site_url()) catch _ { return }
  Notices {}.run_calls(database, :one_peer, job => send(mailer, site_url, job))
}

fn send(mailer: Mailer, site_url: Href, job: jobs.Job<Notice>) {
  claim never uses access.messages
  claim before mail.try_send {
    (last settlements.summary_for returned some(found) and not found.is_unaccepted)
      or last admit returned true
  }

  notice = job.value
  member = database.members().get(notice.recipient_id) else return
  if member.disabled { return }
  address =
    smtp.Address.parse_international(member.name) else fail jobs.give_up(error.other("bad address"))
  who = access.recipient(member.id)
  summary =
    settlements.summary_for(database.state(), who, notice.settlement_id, Clock.now()) else return
  if notice.news is :partner_left and not summary.has_partner_left { return }
  if summary.is_unaccepted and not admit(job, inviter_id: summary.partner_id) { return }

  link: Href = "{site_url}/settlements/{summary.id}"
  advice = if summary.advice is some(words) { "{words}\n" } else { "" }
  (headline, details): (Text, Text) = match notice.news {
    :move | :partner_left => (summary.status, advice)
    :message => ("You have a message", "")
    :taken_back => ("Your partner took back a confirmation", "{summary.status}.\n{advice}")
  }

  (noun, mark) = if summary.is_partial {
    ("partial settlement", " (a partial settlement)")
  } else {
    ("settlement", "")
  }

  message = smtp.Mail {
    sender: smtp.Mailbox { name: "Buy Mine or Sell Yours", address: mailer.sender },
    to: [smtp.Mailbox { name: "", address }],
    subject: "Your {noun}: {headline}",
    text: "{summary.title}, with {summary.partner}{mark}\n{headline}.\n{details}\n{link}\n",
  }

  with mail.Transport = mailer.relay { jobs.require_sent(mail.try_send("", message)) }
}

// Counts a mail about an invitation that isn't accepted, or returns false if it's past the limit.
// It counts toward the day of its news, so that none is put off until there's room, and toward
// today, so that a backlog is no flood.
fn admit(job: jobs.Job<Notice>, inviter_id: Text) -> Bool {
  (recipient_id, mail_key) = (job.value.recipient_id, job.idempotency_key)
  database.change(rules.no_caller(), (db, tx) => {
    count(edit db, (recipient_id, inviter_id, time.date(job.added_at), mail_key), tx.now)
      and count(edit db, (recipient_id, inviter_id, time.date(tx.now), mail_key), tx.now)
  })
}

// Returns false if that day has no room. A mail that's tried again isn't counted twice.
fn count(edit db: State, key: InvitationMailKey, now: Moment) -> Bool {
  claim result == (db.invitation_mails.row(key) is not none)

  if db.invitation_mails.has(key) { return true }
  if db.is_flooded(key.0, key.1, key.2) { return false }
  db.invitation_mails.insert(key, now)
  true
}
