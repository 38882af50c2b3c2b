// How two people agree to settle a work: one invites, and the other answers.
import calls { Seen }
import server/backend { Tx }
import ../share/sale { Currency }
import ../share/seat { Seat }
import ../share/volumes
import ./access
import ./holding { Listing }
import ./obstacles
import ./settlement { Party, Settlement, Terms }
import ./settling
import ./state { State }
import ./work { Citation }

// The work and the two holdings that the inviter was looking at.
pub data Pairing {
  work_id: Text,
  citation: Citation,
  volume_count: Int,
  own: Listing,
  partner_id: Text,
  theirs: Listing,
}

// Invitations are kept for good, so this bounds how many one account adds. It doesn't stop a flood
// of mail, since each can bring more for days. mail_limit.stet does that.
const max_daily_invitations = 20

// `seat` is the one that the inviter proposes to take. Returns the settlement's id.
export mutation send(
  edit db: State,
  edit tx: Tx,
  seen: Seen<Pairing>,
  seat: Seat,
  currency: Currency,
) -> Text {
  (work_id, partner_id) = (seen.value.work_id, seen.value.partner_id)
  if partner_id == tx.user_id { fail calls.invalid("You can't settle with yourself.") }
  if db.departures.has(partner_id) { fail calls.invalid("They have left the board.") }
  work = access.work(db, work_id)
  (citation, volume_count) = (work.citation(), work.volume_count)
  own = free_party(db, work_id, tx.user_id, whose: "Your")
  partner = free_party(db, work_id, partner_id, whose: "Their")
  seen.check_unchanged(Pairing {
    work_id,
    citation,
    volume_count,
    own: own.listing,
    partner_id,
    theirs: partner.listing,
  })

  (namer, chooser) = if seat is :namer { (own, partner) } else { (partner, own) }
  if not volumes.can_settle(volume_count, namer.listing.volumes, chooser.listing.volumes) {
    fail calls.invalid("To settle, each of you needs a volume that the other lacks.")
  }

  check_not_repeated(db, tx, work_id, partner_id)
  id = tx.new_id()
  if db.settlements.has(id) { panic("a new id isn't in use") }
  terms = Terms {
    work_id,
    volume_count,
    currency,
    namer,
    chooser,
    inviter: seat,
    citation,
    shares_addresses: true,
  }

  if obstacles.objector(db, terms) is some(by) { fail calls.invalid(objection(is_own: by == seat)) }
  settling.save(edit db, edit tx, id, Settlement { terms, invited_at: tx.now })
  id
}

fn free_party(db: State, work_id: Str, id: Str, whose: Str) -> Party {
  holding = db.holdings.get((work_id, id)) else fail calls.invalid("{whose} volumes aren't listed.")
  if holding.settlement_id is not none {
    fail calls.invalid("{whose} volumes are already in a settlement.")
  }

  Party { id, listing: holding.listing }
}

fn check_not_repeated(db: State, tx: Tx, work_id: Str, partner_id: Str) {
  var sent_today = 0
  for (_, saved) in access.own_settlements(db, access.actor(tx)) {
    terms = saved.terms
    is_open = saved.stage() is :invited and db.can_begin(terms)
    if is_open and terms.work_id == work_id and terms.seat_of(partner_id) is not none {
      fail calls.invalid("There's already an invitation between the two of you for this work.")
    }

    if terms.party(terms.inviter).id == tx.user_id and saved.invited_at > tx.now - 24h {
      sent_today += 1
    }
  }

  if sent_today >= max_daily_invitations {
    fail calls.invalid(
      "You've sent {max_daily_invitations} invitations in a day. Try again tomorrow."
    )
  }
}

fn objection(is_own: Bool) -> Text {
  "This would leave gaps, and {if is_own { "you" } else { "they" }} want complete sets only."
}

// An invitation's terms never change, so its id is enough to say what's being accepted.
export mutation accept(edit db: State, edit tx: Tx, id: Text) {
  (invitation, seat) = access.settlement_to(db, tx, id, :accept)
  match obstacles.to_accepting(db, invitation.terms) {
    some(:in_another_settlement) =>
      fail calls.invalid("One of you is in another settlement for this work.")
    some(:holding_changed) => fail calls.invalid("The volumes have changed since this was sent.")
    some(:entry_changed) =>
      fail calls.invalid("The catalog's entry has changed since this was sent.")
    some(:partner_left) => fail calls.invalid("They have left the board.")
    some(:complete_sets_only(by)) => fail calls.invalid(objection(is_own: by == seat))
    none => settling.begin(edit db, edit tx, id, invitation)
  }
}

export mutation decline(edit db: State, edit tx: Tx, id: Text) {
  (invitation, _) = access.settlement_to(db, tx, id, :decline)
  settling.end(edit db, edit tx, id, invitation, :declined)
}

export mutation withdraw(edit db: State, edit tx: Tx, id: Text) {
  (invitation, _) = access.settlement_to(db, tx, id, :withdraw)
  settling.end(edit db, edit tx, id, invitation, :withdrawn)
}
