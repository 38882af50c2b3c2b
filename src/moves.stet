// The moves of a settlement that both have agreed to. None of them needs to say what the caller
// saw, since the terms, the price and the choice can't change once they're made, and only a party's
// first confirmation can be taken back.
import server/backend { Tx }
import ../share/sale { Price }
import ./access
import ./settlement { Confirmation, Direction, Offer, Retraction, Settlement }
import ./settling
import ./state { State }
import ./turns { Move }

export mutation call_off(edit db: State, edit tx: Tx, id: Text) {
  (saved, seat) = access.settlement_to(db, tx, id, :call_off)
  settling.end(edit db, edit tx, id, saved, :called_off(seat))
}

export mutation name_price(edit db: State, edit tx: Tx, id: Text, price: Price) {
  (saved, _) = access.settlement_to(db, tx, id, :name_price)
  settling.save(edit db, edit tx, id, Settlement { ..saved, offer: Offer { price, at: tx.now } })
}

export mutation choose(edit db: State, edit tx: Tx, id: Text, direction: Direction) {
  (saved, _) = access.settlement_to(db, tx, id, :choose)
  offer = saved.offer else panic("nobody may choose before there's a price")
  deal = saved.terms.deal(offer.price, direction, tx.now)
  settling.save(edit db, edit tx, id, Settlement { ..saved, deal })
}

export mutation close_unanswered(edit db: State, edit tx: Tx, id: Text) {
  (saved, _) = access.settlement_to(db, tx, id, :close_unanswered)
  settling.end(edit db, edit tx, id, saved, :unanswered)
}

export mutation confirm_volumes(edit db: State, edit tx: Tx, id: Text) {
  confirm(edit db, edit tx, id, :confirm_volumes)
}

export mutation confirm_payment(edit db: State, edit tx: Tx, id: Text) {
  confirm(edit db, edit tx, id, :confirm_payment)
}

// The second confirmation completes the sale.
fn confirm(edit db: State, edit tx: Tx, id: Str, move: Move) {
  (saved, seat) = access.settlement_to(db, tx, id, move)
  own = Confirmation { ..saved.confirmation(seat), confirmed_at: tx.now }
  confirmed = saved.with_confirmation(seat, own)
  if saved.confirmation(seat.other()).stands() {
    settling.end(edit db, edit tx, id, confirmed, :completed)
  } else {
    settling.save(edit db, edit tx, id, confirmed)
  }
}

export mutation take_back(edit db: State, edit tx: Tx, id: Text) {
  (saved, seat) = access.settlement_to(db, tx, id, :take_back)
  confirmed_at =
    saved.confirmation(seat).confirmed_at else panic("nobody may take back what doesn't stand")
  own = Confirmation { confirmed_at: none, retraction: Retraction { confirmed_at, at: tx.now } }
  settling.save(edit db, edit tx, id, saved.with_confirmation(seat, own), news: :taken_back)
}
