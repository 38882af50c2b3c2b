// Proves that each mutation here saves what was sent, and that most go through exactly when they
// should. The store's rules can't see a request, and would all hold if every move were refused.
//
// The claims aren't on the mutations, so that the search for the rules' proof needn't read them.
import calls { Edit, Seen }
import server/backend { Staff, Tx }
import ../../share/sale { Currency, Price }
import ../../share/seat { Seat }
import ../holding { Listing }
import ../invitations { Pairing }
import ../moves
import ../referrals { Standing }
import ../settlement { Direction, Party, Reason, Terms }
import ../shelves
import ../state { State }
import ./definitions { taken_back }

// This doesn't say when one is refused, which is only tested.
pub fn invites(
  edit db: State,
  edit tx: Tx,
  seen: Seen<Pairing>,
  seat: Seat,
  currency: Currency,
) -> ProofOnly<Bool> fails nothing {
  claim result

  id = invitations.send(edit db, edit tx, seen, seat, currency) catch _ { return proof_only(true) }
  proof_only(
    db.on_record(id)?.terms is some(terms)
      and terms.work_id == seen.value.work_id
      and terms.citation == seen.value.citation
      and terms.volume_count == seen.value.volume_count
      and terms.shares_addresses
      and terms.currency == currency
      and terms.party(seat) == Party { id: tx.user_id, listing: seen.value.own }
      and terms.party(seat.other())
        == Party { id: seen.value.partner_id, listing: seen.value.theirs }
  )
}

spec fn makes_a_set(terms: Terms) -> Bool {
  every volume in 1..=terms.volume_count {
    terms.namer.listing.volumes.has(volume) or terms.chooser.listing.volumes.has(volume)
  }
}

pub fn accepts(edit db: State, edit tx: Tx, id: Text) -> ProofOnly<Bool> fails nothing {
  claim result

  spec may = db.on_record(id) is some(was)
    and was.ending is none
    and was.agreed_at is none
    and tx.user_id == was.terms.party(was.terms.inviter.other()).id
    and db.can_begin(was.terms)
    and not db.departures.has(was.terms.namer.id)
    and not db.departures.has(was.terms.chooser.id)
    and (makes_a_set(was.terms) or db.allow_gaps(was.terms.namer.id, was.terms.chooser.id))
  invitations.accept(edit db, edit tx, id) catch _ { return proof_only(not may) }

  // These shorten the search.
  prove db.settlements.row(id) is not none
  prove db.on_record(id) is some(saved) and saved.agreed_at is not none
  proof_only(may and db.on_record(id) is some(saved) and saved.is_under_way())
}

// Accepting saves the address of each party's own account, unless the invitation shares none.
pub fn exchanges_addresses(edit db: State, edit tx: Tx, id: Text) -> ProofOnly<Bool> fails nothing {
  claim result

  spec accounts = tx.members
  invitations.accept(edit db, edit tx, id) catch _ { return proof_only(true) }
  proof_only(
    db.on_record(id) is some(saved)
      and (saved.addresses is not none) == saved.terms.shares_addresses
      and if saved.addresses is some(addresses) {
        accounts.get(saved.terms.namer.id)?.name == addresses.namer
          and accounts.get(saved.terms.chooser.id)?.name == addresses.chooser
      }
  )
}

pub fn declines(edit db: State, edit tx: Tx, id: Text) -> ProofOnly<Bool> fails nothing {
  claim result

  spec may = db.on_record(id) is some(was)
    and was.ending is none
    and was.agreed_at is none
    and tx.user_id == was.terms.party(was.terms.inviter.other()).id
  invitations.decline(edit db, edit tx, id) catch _ { return proof_only(not may) }
  proof_only(may and db.on_record(id)?.ending?.outcome == :declined)
}

pub fn withdraws(edit db: State, edit tx: Tx, id: Text) -> ProofOnly<Bool> fails nothing {
  claim result

  spec may = db.on_record(id) is some(was)
    and was.ending is none
    and was.agreed_at is none
    and tx.user_id == was.terms.party(was.terms.inviter).id
  invitations.withdraw(edit db, edit tx, id) catch _ { return proof_only(not may) }
  proof_only(may and db.on_record(id)?.ending?.outcome == :withdrawn)
}

pub fn calls_off(edit db: State, edit tx: Tx, id: Text) -> ProofOnly<Bool> fails nothing {
  claim result

  spec may = db.on_record(id) is some(was)
    and was.is_under_way()
    and was.offer is none
    and was.terms.seat_of(tx.user_id) is not none
  moves.call_off(edit db, edit tx, id) catch _ { return proof_only(not may) }
  proof_only(may and db.on_record(id)?.ending?.outcome is some(:called_off(_)))
}

pub fn names_price(edit db: State, edit tx: Tx, id: Text, price: Price) -> ProofOnly<Bool>
    fails nothing {
  claim result

  spec may = db.on_record(id) is some(was)
    and was.is_under_way()
    and was.offer is none
    and tx.user_id == was.terms.namer.id
  moves.name_price(edit db, edit tx, id, price) catch _ { return proof_only(not may) }
  proof_only(may and db.on_record(id)?.offer?.price == price)
}

pub fn chooses(edit db: State, edit tx: Tx, id: Text, direction: Direction) -> ProofOnly<Bool>
    fails nothing {
  claim result

  spec may = db.on_record(id) is some(was)
    and was.ending is none
    and was.offer is not none
    and was.deal is none
    and tx.user_id == was.terms.chooser.id
  moves.choose(edit db, edit tx, id, direction) catch _ { return proof_only(not may) }
  proof_only(
    may and db.on_record(id)?.deal is some(deal) and (deal.buyer is :chooser) == (direction is :buy)
  )
}

pub fn closes_unanswered(edit db: State, edit tx: Tx, id: Text) -> ProofOnly<Bool> fails nothing {
  claim result

  spec may = db.on_record(id) is some(was)
    and was.ending is none
    and was.deal is none
    and was.offer is some(offer)
    and tx.now >= offer.at + 336h
    and tx.user_id == was.terms.namer.id
  moves.close_unanswered(edit db, edit tx, id) catch _ { return proof_only(not may) }
  proof_only(may and db.on_record(id)?.ending?.outcome == :unanswered)
}

pub fn confirms_volumes(edit db: State, edit tx: Tx, id: Text) -> ProofOnly<Bool> fails nothing {
  claim result

  spec may = db.on_record(id) is some(was)
    and was.ending is none
    and was.volumes_came_at is none
    and was.deal is some(deal)
    and tx.user_id == was.terms.party(deal.buyer).id
  moves.confirm_volumes(edit db, edit tx, id) catch _ { return proof_only(not may) }
  proof_only(may and db.on_record(id)?.volumes_came_at == tx.now)
}

pub fn confirms_payment(edit db: State, edit tx: Tx, id: Text) -> ProofOnly<Bool> fails nothing {
  claim result

  spec may = db.on_record(id) is some(was)
    and was.ending is none
    and was.payment_came_at is none
    and was.deal is some(deal)
    and tx.user_id == was.terms.party(deal.buyer.other()).id
  moves.confirm_payment(edit db, edit tx, id) catch _ { return proof_only(not may) }
  proof_only(may and db.on_record(id)?.payment_came_at == tx.now)
}

// Only the confirmation goes, and the retraction has its time.
pub fn takes_back(edit db: State, edit tx: Tx, id: Text) -> ProofOnly<Bool> fails nothing {
  claim result

  spec expected = taken_back(db.on_record(id), tx.user_id, tx.now)
  moves.take_back(edit db, edit tx, id) catch _ { return proof_only(expected is none) }
  proof_only(expected is not none and db.on_record(id) == expected)
}

pub fn asks_for_help(edit db: State, edit tx: Tx, id: Text, reason: Reason) -> ProofOnly<Bool>
    fails nothing {
  claim result

  spec may = db.on_record(id) is some(was)
    and was.ending is none
    and was.offer is not none
    and was.referral is none
    and was.terms.seat_of(tx.user_id) is not none
  referrals.ask(edit db, edit tx, id, reason) catch _ { return proof_only(not may) }
  proof_only(may and db.on_record(id)?.referral?.reason == reason)
}

// The rest don't say when they're refused, which is only tested.

// It moves the shelves just if the librarian was told that it would.
pub fn cancels(
  staff: Staff,
  edit db: State,
  edit tx: Tx,
  id: Text,
  seen: Seen<Standing>,
  reason: Reason,
) -> ProofOnly<Bool> fails nothing {
  claim result

  referrals.cancel(staff, edit db, edit tx, id, seen, reason) catch _ { return proof_only(true) }
  spec outcome = db.on_record(id)?.ending?.outcome
  proof_only(
    if seen.value.have_volumes_come {
      outcome == :canceled_delivered(reason)
    } else {
      outcome == :canceled(reason)
    }
  )
}

// A sale is worked out from these volumes, so none may be added or dropped.
pub fn lists(
  edit db: State,
  edit tx: Tx,
  work_id: Text,
  was: Listing,
  typed: Listing,
) -> ProofOnly<Bool> fails nothing {
  claim result

  _ = shelves.save(edit db, edit tx, work_id, Edit.of(was, typed)) catch _ {
    return proof_only(true)
  }

  proof_only(
    db.holdings.row((work_id, tx.user_id))?.listing is some(saved)
      and saved.place == typed.place
      and saved.condition == typed.condition
      and every volume: Int { saved.volumes.has(volume) == typed.volumes.has(volume) }
  )
}
