// Saves the steps of a settlement, together with what they do to its two holdings.
import server/backend { Tx }
import server/private_rows { Private }
import ../share/seat { Seat }
import ./holding { Holding }
import ./settlement { Outcome, Settlement }
import ./state { State }

pub fn save(edit db: State, id: Str, saved: Settlement) {
  db.settlements.put(id, Private(id, saved))
}

pub fn begin(edit db: State, tx: Tx, id: Str, invitation: Settlement) {
  terms = invitation.terms
  save(edit db, id, Settlement { ..invitation, agreed_at: tx.now })
  db.holdings.put(terms.holding_key(:namer), Holding {
    listing: terms.namer.listing,
    settlement_id: id,
  })

  db.holdings.put(terms.holding_key(:chooser), Holding {
    listing: terms.chooser.listing,
    settlement_id: id,
  })

  spec agreed = db.settlements.row(id)
  lapse_invitations(edit db, terms.work_id, tx.now)
  prove identical(db.settlements.row(id), agreed)
}

pub fn end(edit db: State, tx: Tx, id: Str, saved: Settlement, outcome: Outcome) {
  ended = saved.ended(outcome, tx.now)
  save(edit db, id, ended)
  if saved.is_under_way() {
    release(edit db, ended, :namer)
    release(edit db, ended, :chooser)
  }
}

fn release(edit db: State, ended: Settlement, seat: Seat) {
  key = ended.terms.holding_key(seat)
  match ended.holding_after(seat) {
    some(holding) => db.holdings.put(key, holding)
    none => db.holdings.remove(key)
  }
}

// Ends each invitation for this work that can no longer be accepted. It looks at other people's, so
// it mustn't return anything.
pub fn lapse_invitations(edit db: State, work_id: Str, now: Moment) {
  spec original = db.settlements
  for id in db.settlements.all_with_key(it => it.invitations, work_id).keys() {
    invariant every key: Text {
      identical(db.settlements.row(key), original.row(key))
        or (original.row(key) is some(was)
          and is_invitation(was)
          and identical(db.settlements.row(key), some(lapsed(was, now))))
    }

    stored = db.settlements.get(id) else continue
    if is_invitation(stored) and not db.can_begin(opened(stored).terms) {
      db.settlements.put(id, lapsed(stored, now))
    }
  }
}

fn is_invitation(stored: Private<Settlement>) -> Bool { opened(stored).stage() is :invited }

fn lapsed(stored: Private<Settlement>, now: Moment) -> Private<Settlement> {
  claim not is_invitation(result)

  Private(stored.owner, opened(stored).ended(:lapsed, now))
}

fn opened(stored: Private<Settlement>) -> Settlement {
  stored.read(private_rows.read_as(stored.owner)) else panic("that's its owner's reader")
}
