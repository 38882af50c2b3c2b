// Saves the steps of a settlement, together with what they do to its two holdings. Each function
// claims when it keeps the rows valid, which the rules' proof rests on.
import server/backend { Tx }
import server/private_rows { Private }
import ../share/seat { Seat }
import ./holding { Holding }
import ./notices { News }
import ./settlement { Addresses, Outcome, Settlement, Terms }
import ./state { State }

pub fn save(edit db: State, edit tx: Tx, id: Str, saved: Settlement, news: News = :move) {
  spec is_step = (old db).leads_to(id, saved) and (old db).is_under_way(id) == saved.is_under_way()
  claim if (old db).is_valid() and (is_step or (old db).may_invite(id, saved)) { db.is_valid() }

  put(edit db, edit tx, id, saved, news)
  proof state.saving_keeps_valid(old db, db, id, saved)
}

fn put(edit db: State, edit tx: Tx, id: Str, saved: Settlement, news: News = :move) {
  db.settlements.put(id, Private(id, saved))
  notices.tell(edit tx, id, saved.terms, news)
}

pub fn begin(edit db: State, edit tx: Tx, id: Str, invitation: Settlement) {
  claim if (old db).is_valid()
      and (old db).leads_to(id, invitation)
      and (old db).can_begin(invitation.terms) {
    db.is_valid()
  }

  terms = invitation.terms
  agreed = Settlement { ..invitation, agreed_at: tx.now, addresses: addresses_to_share(tx, terms) }
  put(edit db, edit tx, id, agreed)
  db.holdings.put(terms.holding_key(:namer), Holding {
    listing: terms.namer.listing,
    settlement_id: id,
  })

  db.holdings.put(terms.holding_key(:chooser), Holding {
    listing: terms.chooser.listing,
    settlement_id: id,
  })

  proof state.beginning_keeps_valid(old db, db, id, agreed)
}

fn addresses_to_share(tx: Tx, terms: Terms) -> Addresses? {
  if not terms.shares_addresses { return none }
  Addresses { namer: address_of(tx, terms.namer.id), chooser: address_of(tx, terms.chooser.id) }
}

fn address_of(tx: Tx, member_id: Str) -> Text {
  tx.members.get(member_id)?.name else panic("an account that has been used is never removed")
}

pub fn end(edit db: State, edit tx: Tx, id: Str, saved: Settlement, outcome: Outcome) {
  spec is_step = (old db).leads_to(id, saved) and (old db).is_under_way(id) == saved.is_under_way()
  claim if (old db).is_valid() and is_step { db.is_valid() }

  ended = saved.ended(outcome, tx.now)
  put(edit db, edit tx, id, ended)
  if saved.is_under_way() {
    release(edit db, ended, :namer)
    release(edit db, ended, :chooser)
    proof state.releasing_keeps_valid(old db, db, id, ended)
  } else {
    proof state.saving_keeps_valid(old db, db, id, ended)
  }
}

fn release(edit db: State, ended: Settlement, seat: Seat) {
  key = ended.terms.holding_key(seat)
  match ended.holding_after(seat) {
    some(holding) => db.holdings.put(key, holding)
    none => db.holdings.remove(key)
  }
}
