// Proves what's said of a settlement in a party's list, in the summary that their mail is written
// from, and in a librarian's requests. The first screen shows the same list.
import server/backend { Now, Staff, User }
import ../../share/line
import ../../share/seat { Seat }
import ../access { Viewer }
import ../referrals
import ../settlement { Settlement }
import ../settlements
import ../state { State }
import ./definitions { agreed_citation, is_left_alone }

// ## The title that was agreed

spec fn is_agreed_title(db: State, id: Text, title: Str) -> Bool {
  agreed_citation(db, id) is some(agreed) and title == line.flatten(agreed.title)
}

pub fn lists_agreed_titles(db: State, user: User, now: Now) -> ProofOnly<Bool> fails nothing {
  claim result

  listed = settlements.mine(user, db, now) catch _ { return proof_only(true) }
  proof_only(every summary in listed { is_agreed_title(db, summary.id, summary.title) })
}

pub fn mails_agreed_title(db: State, who: Viewer, id: Text, now: Moment) -> ProofOnly<Bool>
    fails nothing {
  claim result

  summary = settlements.summary_for(db, who, id, now) else return proof_only(true)
  proof_only(is_agreed_title(db, id, summary.title))
}

pub fn refers_agreed_titles(db: State, staff: Staff) -> ProofOnly<Bool> fails nothing {
  claim result

  listed = referrals.waiting(staff, db) catch _ { return proof_only(true) }
  proof_only(every request in listed { agreed_citation(db, request.id)?.title == request.title })
}

// ## Whether it's partial

spec fn is_marked_rightly(db: State, id: Text, is_partial: Bool) -> Bool {
  db.on_record(id) is some(saved) and is_partial == saved.terms.is_partial()
}

pub fn marks_own(db: State, user: User, now: Now) -> ProofOnly<Bool> fails nothing {
  claim result

  listed = settlements.mine(user, db, now) catch _ { return proof_only(true) }
  proof_only(every summary in listed { is_marked_rightly(db, summary.id, summary.is_partial) })
}

pub fn marks_mail(db: State, who: Viewer, id: Text, now: Moment) -> ProofOnly<Bool> fails nothing {
  claim result

  summary = settlements.summary_for(db, who, id, now) else return proof_only(true)
  proof_only(is_marked_rightly(db, id, summary.is_partial))
}

pub fn marks_requests(db: State, staff: Staff) -> ProofOnly<Bool> fails nothing {
  claim result

  listed = referrals.waiting(staff, db) catch _ { return proof_only(true) }
  proof_only(every request in listed { is_marked_rightly(db, request.id, request.is_partial) })
}

// ## A status says to send money or books just when they should be sent

// It's opaque so that a list's proof uses the claim in status.stet, and doesn't look inside.
pub spec fn is_right_status(saved: Settlement, seat: Seat, is_alone: Bool, status: Str) -> Bool {
  opaque
  is_handover = saved.deal is not none and saved.ending is none and not is_alone
  is_buyer = saved.deal?.buyer == seat
  (is_paid, is_delivered) = (saved.payment_came_at is not none, saved.volumes_came_at is not none)
  awaits_volumes = is_handover and is_buyer and not is_delivered
  awaits_payment = is_handover and not is_buyer and not is_paid
  (status == "Pay, and confirm the volumes") == (awaits_volumes and not is_paid)
    and (status == "Paid. Confirm the volumes once they come") == (awaits_volumes and is_paid)
    and (status == "Send, and confirm the payment") == (awaits_payment and not is_delivered)
    and (status == "Delivered. Confirm the payment once it comes")
      == (awaits_payment and is_delivered)
    and if saved.agreed_at is not none { (status == "They have left") == is_alone }
}

spec fn guides_rightly(db: State, id: Text, user_id: Str, status: Str) -> Bool {
  db.on_record(id) is some(saved)
    and saved.terms.seat_of(user_id) is some(seat)
    and is_right_status(saved, seat, is_left_alone(db, saved, seat), status)
}

pub fn lists_right_statuses(db: State, user: User, now: Now) -> ProofOnly<Bool> fails nothing {
  claim result

  listed = settlements.mine(user, db, now) catch _ { return proof_only(true) }
  proof_only(every summary in listed { guides_rightly(db, summary.id, user.id, summary.status) })
}

pub fn mails_right_status(db: State, who: Viewer, id: Text, now: Moment) -> ProofOnly<Bool>
    fails nothing {
  claim result

  summary = settlements.summary_for(db, who, id, now) else return proof_only(true)
  proof_only(guides_rightly(db, id, who.id, summary.status))
}
