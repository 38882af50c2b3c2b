// Proves that a party's status tells them to send money or books just when they should. Their list,
// their first screen and their mail all show that status.
//
// Nothing calls this code. It goes by the saved settlement, and not by the moves in turns.stet.
import server/backend { Now, User }
import ../share/seat { Seat }
import ./access { Viewer }
import ./settlement { Settlement }
import ./settlements
import ./state { State }

// It's opaque so that a list's proof uses the claim in status.stet, and doesn't look inside.
pub spec fn is_right_status(saved: Settlement, seat: Seat, is_alone: Bool, status: Str) -> Bool {
  opaque
  is_handover = saved.deal is not none and saved.ending is none and not is_alone
  is_buyer = saved.deal?.buyer == seat
  (is_paid, is_delivered) = (saved.payment_came_at is not none, saved.volumes_came_at is not none)
  awaits_volumes = is_handover and is_buyer and not is_delivered
  awaits_payment = is_handover and not is_buyer and not is_paid
  (status == "Pay, and confirm the volumes") == (awaits_volumes and not is_paid)
    and (status == "Paid. Confirm the volumes once they come") == (awaits_volumes and is_paid)
    and (status == "Send, and confirm the payment") == (awaits_payment and not is_delivered)
    and (status == "Delivered. Confirm the payment once it comes")
      == (awaits_payment and is_delivered)
    and if saved.agreed_at is not none { (status == "They have left") == is_alone }
}

// Whether it's under way, and the other party is marked as disabled.
spec fn is_left_alone(db: State, saved: Settlement, seat: Seat) -> Bool {
  saved.is_under_way() and db.departures.row(saved.terms.party(seat.other()).id) is not none
}

spec fn guides_rightly(db: State, id: Text, user_id: Str, status: Str) -> Bool {
  db.on_record(id) is some(saved)
    and saved.terms.seat_of(user_id) is some(seat)
    and is_right_status(saved, seat, is_left_alone(db, saved, seat), status)
}

pub fn lists_right_statuses(db: State, user: User, now: Now) -> ProofOnly<Bool> fails nothing {
  claim result

  listed = settlements.mine(user, db, now) catch _ { return proof_only(true) }
  proof_only(every summary in listed { guides_rightly(db, summary.id, user.id, summary.status) })
}

// A mail is written from this summary.
pub fn mails_right_status(db: State, who: Viewer, id: Text, now: Moment) -> ProofOnly<Bool>
    fails nothing {
  claim result

  summary = settlements.summary_for(db, who, id, now) else return proof_only(true)
  proof_only(guides_rightly(db, id, who.id, summary.status))
}

// A party's screen is told that their partner has left just while their status says so.
pub fn warns_of_departure(db: State, user: User, now: Now, id: Text) -> ProofOnly<Bool>
    fails nothing {
  claim result

  shown = settlements.one(user, db, now, id) catch _ { return proof_only(true) }
  proof_only(
    db.on_record(id) is some(saved)
      and shown.has_partner_left
        == (saved.terms.seat_of(user.id) is some(seat) and is_left_alone(db, saved, seat))
  )
}
