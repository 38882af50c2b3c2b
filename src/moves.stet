// The moves of a settlement that both have agreed to. None of them needs to say what the caller
// saw, since the terms, the price and the choice can't change once they're made.
//
// The store's rules can't see a request, and would all hold if every move were refused. So each
// move claims exactly when it goes through, and that it saves what was sent.
import server/backend { Tx }
import ../share/sale { Price }
import ../share/seat { Seat }
import ./access
import ./settlement { Direction, Offer, Settlement }
import ./settling
import ./state { State }

export mutation call_off(edit db: State, edit tx: Tx, id: Text) {
  claim succeeds
    == (old db.on_record(id) is some(was)
      and was.is_under_way()
      and was.offer is none
      and was.terms.seat_of(tx.user_id) is not none)
  claim if succeeds { db.on_record(id)?.ending?.outcome is some(:called_off(_)) }

  (saved, seat) = access.settlement_to(db, tx, id, :call_off)
  settling.end(edit db, edit tx, id, saved, :called_off(seat))
}

export mutation name_price(edit db: State, edit tx: Tx, id: Text, price: Price) {
  claim succeeds
    == (old db.on_record(id) is some(was)
      and was.is_under_way()
      and was.offer is none
      and tx.user_id == was.terms.namer.id)
  claim if succeeds { db.on_record(id)?.offer?.price == price }

  (saved, _) = access.settlement_to(db, tx, id, :name_price)
  settling.save(edit db, edit tx, id, Settlement { ..saved, offer: Offer { price, at: tx.now } })
}

export mutation choose(edit db: State, edit tx: Tx, id: Text, direction: Direction) {
  claim succeeds
    == (old db.on_record(id) is some(was)
      and was.ending is none
      and was.offer is not none
      and was.deal is none
      and tx.user_id == was.terms.chooser.id)

  // The caller is the chooser, so they're the buyer just if they asked to buy.
  claim if succeeds {
    db.on_record(id)?.deal?.buyer == if direction is :buy { Seat.chooser } else { Seat.namer }
  }

  (saved, _) = access.settlement_to(db, tx, id, :choose)
  offer = saved.offer else panic("nobody may choose before there's a price")
  deal = saved.terms.deal(offer.price, direction, tx.now)
  settling.save(edit db, edit tx, id, Settlement { ..saved, deal })
}

export mutation close_unanswered(edit db: State, edit tx: Tx, id: Text) {
  claim succeeds
    == (old db.on_record(id) is some(was)
      and was.ending is none
      and was.deal is none
      and was.offer is some(offer)
      and tx.now >= offer.at + 336h
      and tx.user_id == was.terms.namer.id)
  claim if succeeds { db.on_record(id)?.ending?.outcome == :unanswered }

  (saved, _) = access.settlement_to(db, tx, id, :close_unanswered)
  settling.end(edit db, edit tx, id, saved, :unanswered)
}

export mutation confirm_volumes(edit db: State, edit tx: Tx, id: Text) {
  claim succeeds
    == (old db.on_record(id) is some(was)
      and was.ending is none
      and was.volumes_came_at is none
      and was.deal is some(deal)
      and tx.user_id == was.terms.party(deal.buyer).id)
  claim if succeeds { db.on_record(id)?.volumes_came_at == tx.now }

  (saved, _) = access.settlement_to(db, tx, id, :confirm_volumes)
  save_receipt(edit db, edit tx, id, Settlement { ..saved, volumes_came_at: tx.now })
}

export mutation confirm_payment(edit db: State, edit tx: Tx, id: Text) {
  claim succeeds
    == (old db.on_record(id) is some(was)
      and was.ending is none
      and was.payment_came_at is none
      and was.deal is some(deal)
      and tx.user_id == was.terms.party(deal.buyer.other()).id)
  claim if succeeds { db.on_record(id)?.payment_came_at == tx.now }

  (saved, _) = access.settlement_to(db, tx, id, :confirm_payment)
  save_receipt(edit db, edit tx, id, Settlement { ..saved, payment_came_at: tx.now })
}

// The second receipt completes the sale.
fn save_receipt(edit db: State, edit tx: Tx, id: Str, saved: Settlement) {
  if saved.volumes_came_at is not none and saved.payment_came_at is not none {
    settling.end(edit db, edit tx, id, saved, :completed)
  } else {
    settling.save(edit db, edit tx, id, saved)
  }
}
