// Saves the steps of a settlement, together with what they do to its two holdings.
import server/backend { Tx }
import server/private_rows { Private }
import ../share/seat { Seat }
import ./holding { Holding }
import ./notices
import ./settlement { Outcome, Settlement }
import ./state { State }

pub fn save(edit db: State, edit tx: Tx, id: Str, saved: Settlement) {
  db.settlements.put(id, Private(id, saved))
  notices.tell_of_move(edit tx, id, saved.terms)
}

pub fn begin(edit db: State, edit tx: Tx, id: Str, invitation: Settlement) {
  terms = invitation.terms
  save(edit db, edit tx, id, Settlement { ..invitation, agreed_at: tx.now })
  db.holdings.put(terms.holding_key(:namer), Holding {
    listing: terms.namer.listing,
    settlement_id: id,
  })

  db.holdings.put(terms.holding_key(:chooser), Holding {
    listing: terms.chooser.listing,
    settlement_id: id,
  })
}

pub fn end(edit db: State, edit tx: Tx, id: Str, saved: Settlement, outcome: Outcome) {
  ended = saved.ended(outcome, tx.now)
  save(edit db, edit tx, id, ended)
  if saved.is_under_way() {
    release(edit db, ended, :namer)
    release(edit db, ended, :chooser)
  }
}

fn release(edit db: State, ended: Settlement, seat: Seat) {
  key = ended.terms.holding_key(seat)
  match ended.holding_after(seat) {
    some(holding) => db.holdings.put(key, holding)
    none => db.holdings.remove(key)
  }
}
