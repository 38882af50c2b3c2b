// Proves what a settlement's screen is sent, which is the reply to `settlements.one`.
import server/backend { Now, Tx, User }
import ../moves
import ../settlement { Settlement }
import ../settlements
import ../state { State }
import ./definitions { agreed_citation, is_left_alone, is_party, may_see, taken_back }

// ## The terms and the sale

// Those who may see it are shown the price and the deal that are on record, and all else that the
// page works out a total from.
pub fn shows_settlement(db: State, user: User, now: Now, id: Text) -> ProofOnly<Bool>
    fails nothing {
  claim result

  spec saved = db.on_record(id)
  shown = settlements.one(user, db, now, id) catch _ {
    return proof_only(not (db.is_valid() and may_see(user, saved)))
  }

  proof_only(
    saved is some(it)
      and shown.offer == it.offer
      and shown.deal == it.deal
      and shown.shares_addresses == it.terms.shares_addresses
      and shown.currency == it.terms.currency
      and shown.agreed_count == it.terms.volume_count
      and shown.namer.listing == it.terms.namer.listing
      and shown.chooser.listing == it.terms.chooser.listing
      and (shown.seat == :namer) == (user.id == it.terms.namer.id)
      and (shown.seat == :chooser) == (user.id == it.terms.chooser.id)
  )
}

pub fn shows_agreed_citation(db: State, user: User, now: Now, id: Text) -> ProofOnly<Bool>
    fails nothing {
  claim result

  shown = settlements.one(user, db, now, id) catch _ { return proof_only(true) }
  proof_only(agreed_citation(db, id) == shown.citation)
}

spec fn is_gap(saved: Settlement, volume: Int) -> Bool {
  1 <= volume <= saved.terms.volume_count
    and not saved.terms.namer.listing.volumes.has(volume)
    and not saved.terms.chooser.listing.volumes.has(volume)
}

// The gaps come from the invitation alone, at every stage and whatever the catalog or a shelf is.
// Only a party is shown finishers, and just until there's a direction or an ending.
pub fn shows_gaps(db: State, user: User, now: Now, id: Text) -> ProofOnly<Bool> fails nothing {
  claim result

  shown = settlements.one(user, db, now, id) catch _ { return proof_only(true) }
  proof_only(
    db.on_record(id) is some(saved)
      and shown.gaps == saved.terms.gaps()
      and (every volume: Int { shown.gaps.has(volume) == is_gap(saved, volume) })
      and (shown.finishers is not none)
        == (is_party(user.id, saved)
          and not shown.gaps.is_empty()
          and saved.deal is none
          and saved.ending is none)
  )
}

// ## The partner

// Each party is shown the other's saved address. Nobody else is, and nobody before both agree.
pub fn shows_address(db: State, user: User, now: Now, id: Text) -> ProofOnly<Bool> fails nothing {
  claim result

  shown = settlements.one(user, db, now, id) catch _ { return proof_only(true) }
  proof_only(
    db.on_record(id) is some(saved)
      and if saved.agreed_at is none or not saved.terms.shares_addresses {
        shown.partner_address is none
      } else if user.id == saved.terms.namer.id {
        shown.partner_address == saved.addresses?.chooser
      } else if user.id == saved.terms.chooser.id {
        shown.partner_address == saved.addresses?.namer
      } else {
        shown.partner_address is none
      }
  )
}

// A party's screen is told that their partner has left just while their status says so.
pub fn warns_of_departure(db: State, user: User, now: Now, id: Text) -> ProofOnly<Bool>
    fails nothing {
  claim result

  shown = settlements.one(user, db, now, id) catch _ { return proof_only(true) }
  proof_only(
    db.on_record(id) is some(saved)
      and shown.has_partner_left
        == (saved.terms.seat_of(user.id) is some(seat) and is_left_alone(db, saved, seat))
  )
}

// ## Confirmations

// Everyone who sees it is sent each confirmation, whether it stands or was taken back.
pub fn shows_confirmations(db: State, user: User, now: Now, id: Text) -> ProofOnly<Bool>
    fails nothing {
  claim result

  shown = settlements.one(user, db, now, id) catch _ { return proof_only(true) }
  proof_only(
    db.on_record(id) is some(saved)
      and shown.volumes_confirmed_at == saved.volumes_came_at
      and shown.payment_confirmed_at == saved.payment_came_at
      and shown.volumes_retraction == saved.volumes_retraction
      and shown.payment_retraction == saved.payment_retraction
  )
}

// A screen is told that a confirmation would be final just if it then couldn't be taken back.
pub fn warns_truly(
  user: User,
  now: Now,
  edit db: State,
  edit tx: Tx,
  id: Text,
  is_buyer: Bool,
) -> ProofOnly<Bool> fails nothing {
  claim result

  if user.id != tx.user_id { return proof_only(true) }
  shown = settlements.one(user, db, now, id) catch _ { return proof_only(true) }

  // Each `prove` shortens the search.
  if is_buyer {
    moves.confirm_volumes(edit db, edit tx, id) catch _ { return proof_only(true) }
    prove db.settlements.row(id) is not none
  } else {
    moves.confirm_payment(edit db, edit tx, id) catch _ { return proof_only(true) }
    prove db.settlements.row(id) is not none
  }

  spec saved = db.on_record(id)
  prove if shown.finality == :completes_sale { saved?.ending?.outcome == :completed }
  prove if shown.finality is none { saved?.ending is none }
  proof_only(
    (shown.finality is none) == (taken_back(saved, user.id, tx.now) is not none)
      and if shown.finality == :completes_sale { saved?.ending?.outcome == :completed }
  )
}

// A screen is sent a deadline just while its user could take back a confirmation, and that's the
// first moment at which they couldn't.
pub fn gives_deadline(db: State, user: User, now: Now, id: Text, later: Moment) -> ProofOnly<Bool>
    fails nothing {
  claim result

  shown = settlements.one(user, db, now, id) catch _ { return proof_only(true) }
  spec saved = db.on_record(id)

  // This shortens the search.
  prove shown.moves.has(:take_back) == (taken_back(saved, user.id, now) is not none)
  proof_only(
    (shown.take_back_by is none) == (taken_back(saved, user.id, now) is none)
      and if shown.take_back_by is some(deadline) {
        (later < deadline) == (taken_back(saved, user.id, later) is not none)
      }
  )
}
