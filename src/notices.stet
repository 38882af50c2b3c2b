// Mails a party when there's news in their settlement, since weeks can pass between moves. A mail
// has no price and no message in it, just where things stand and a link.
import error
import json { Json }
import smtp
import server/backend { Tx }
import server/jobs
import server/mail
import ./access
import ./mail_limit
import ./mail_settings { Mailer }
import ./settlement { Terms }
import ./settlements { Summary }
import ./state { database, State }

// A mail is written when it's sent, and by then the settlement may have moved on.
pub type News = move | message | taken_back | partner_left
News is Json

data Notice { recipient_id: Text, settlement_id: Text, news: News }
Notice is Json { is_saved = true }

data Notices {}

Notices is jobs.Queue {
  name = "notices"
  Value = Notice
}

// Whoever is making the change knows of it already.
pub fn tell(edit tx: Tx, settlement_id: Str, terms: Terms, news: News) {
  tell_party(edit tx, Notice { recipient_id: terms.namer.id, settlement_id, news })
  tell_party(edit tx, Notice { recipient_id: terms.chooser.id, settlement_id, news })
}

pub fn tell_partners_of(db: State, edit tx: Tx, leaver_id: Str) {
  for (settlement_id, recipient_id) in db.partnerships(leaver_id) {
    tell_party(edit tx, Notice { recipient_id, settlement_id, news: :partner_left })
  }
}

fn tell_party(edit tx: Tx, notice: Notice) {
  if notice.recipient_id != tx.user_id { Notices {}.add(edit tx, notice.recipient_id, notice) }
}

// Runs until the server stops. account_mail.stet logs what's wrong with the settings.
pub fn send_all() {
  (mailer, site_url) = (mail_settings.mailer(), mail_settings.site_url()) catch _ { return }
  Notices {}.run_calls(database, :one_peer, job => send(mailer, site_url, job))
}

fn send(mailer: Mailer, site_url: Href, job: jobs.Job<Notice>) {
  claim never uses access.messages
  claim before mail.try_send {
    (last settlements.summary_for returned some(found) and not found.is_unaccepted)
      or last mail_limit.admit returned true
  }

  Notice { recipient_id, settlement_id, news } = job.value
  address = address_of(recipient_id) else return
  who = access.recipient(recipient_id)
  summary = settlements.summary_for(database.state(), who, settlement_id, Clock.now()) else return
  if is_stale(news, summary) { return }
  if summary.is_unaccepted and not mail_limit.admit(job, recipient_id, summary.partner_id) {
    return
  }

  (subject, text) = wording(news, summary, site_url)
  message = smtp.Mail {
    sender: smtp.Mailbox { name: "Buy Mine or Sell Yours", address: mailer.sender },
    to: [smtp.Mailbox { name: "", address }],
    subject,
    text,
  }

  with mail.Transport = mailer.relay { jobs.require_sent(mail.try_send("", message)) }
}

// Returns none if their account has gone, or is disabled.
fn address_of(member_id: Str) -> smtp.Address? {
  member = try database.members().get(member_id)
  if member.disabled { return none }
  smtp.Address.parse_international(member.name) else fail jobs.give_up(error.other("bad address"))
}

// The partner may have been enabled by now, or the settlement may have ended.
fn is_stale(news: News, summary: Summary) -> Bool {
  news is :partner_left and not summary.has_partner_left
}

// Returns a mail's subject and its text.
fn wording(news: News, summary: Summary, site_url: Href) -> (Text, Text) {
  link: Href = "{site_url}/settlements/{summary.id}"
  advice = if summary.advice is some(words) { "{words}\n" } else { "" }
  (headline, details): (Text, Text) = match news {
    :move | :partner_left => (summary.status, advice)
    :message => ("You have a message", "")
    :taken_back => ("Your partner took back a confirmation", "{summary.status}.\n{advice}")
  }

  (noun, mark) = if summary.is_partial {
    ("partial settlement", " (a partial settlement)")
  } else {
    ("settlement", "")
  }

  heading = "{summary.title}, with {summary.partner}{mark}"
  ("Your {noun}: {headline}", "{heading}\n{headline}.\n{details}\n{link}\n")
}
