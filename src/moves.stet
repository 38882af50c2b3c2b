// The moves of a settlement that both have agreed to. None of them needs to say what the caller
// saw, since the terms, the price and the choice can't change once they're made, and only a party's
// first confirmation can be taken back.
import server/backend { Tx }
import ../share/sale { Price }
import ./access
import ./settlement { Direction, Offer, Retraction, Settlement }
import ./settling
import ./state { State }

export mutation call_off(edit db: State, edit tx: Tx, id: Text) {
  (saved, seat) = access.settlement_to(db, tx, id, :call_off)
  settling.end(edit db, edit tx, id, saved, :called_off(seat))
}

export mutation name_price(edit db: State, edit tx: Tx, id: Text, price: Price) {
  (saved, _) = access.settlement_to(db, tx, id, :name_price)
  settling.save(edit db, edit tx, id, Settlement { ..saved, offer: Offer { price, at: tx.now } })
}

export mutation choose(edit db: State, edit tx: Tx, id: Text, direction: Direction) {
  (saved, _) = access.settlement_to(db, tx, id, :choose)
  offer = saved.offer else panic("nobody may choose before there's a price")
  deal = saved.terms.deal(offer.price, direction, tx.now)
  settling.save(edit db, edit tx, id, Settlement { ..saved, deal })
}

export mutation close_unanswered(edit db: State, edit tx: Tx, id: Text) {
  (saved, _) = access.settlement_to(db, tx, id, :close_unanswered)
  settling.end(edit db, edit tx, id, saved, :unanswered)
}

export mutation confirm_volumes(edit db: State, edit tx: Tx, id: Text) {
  (saved, _) = access.settlement_to(db, tx, id, :confirm_volumes)
  save_receipt(edit db, edit tx, id, Settlement { ..saved, volumes_came_at: tx.now })
}

export mutation confirm_payment(edit db: State, edit tx: Tx, id: Text) {
  (saved, _) = access.settlement_to(db, tx, id, :confirm_payment)
  save_receipt(edit db, edit tx, id, Settlement { ..saved, payment_came_at: tx.now })
}

export mutation take_back(edit db: State, edit tx: Tx, id: Text) {
  (saved, seat) = access.settlement_to(db, tx, id, :take_back)
  confirmed_at = saved.confirmed_at(seat) else panic("nobody may take back what doesn't stand")
  retraction = Retraction { confirmed_at, at: tx.now }
  taken_back = if saved.deal?.buyer == seat {
    Settlement { ..saved, volumes_came_at: none, volumes_retraction: retraction }
  } else {
    Settlement { ..saved, payment_came_at: none, payment_retraction: retraction }
  }

  settling.save(edit db, edit tx, id, taken_back, news: :taken_back)
}

// The second receipt completes the sale.
fn save_receipt(edit db: State, edit tx: Tx, id: Str, saved: Settlement) {
  if saved.volumes_came_at is not none and saved.payment_came_at is not none {
    settling.end(edit db, edit tx, id, saved, :completed)
  } else {
    settling.save(edit db, edit tx, id, saved)
  }
}
