// Who may see and do what. Queries and mutations get their rows from these functions, and don't
// test the user themselves.

import calls
import server/backend { Tx, User }
import server/private_rows
import ../share/seat { Seat }
import ./holding { Listing }
import ./settlement { Settlement }
import ./state { State }
import ./turns { Move }
import ./work { Work }

// Every member may read the catalog. An export that changes it takes `Staff`.
pub fn work(db: State, id: Str) -> Work {
  db.works.get(id) else fail calls.not_found("That work isn't in the catalog.")
}

// Every member may read a holding, but only its owner may change it. The listing is blank if they
// have none yet.
pub fn listing_to_change(db: State, user_id: Str, work_id: Str) -> Listing {
  saved = db.holdings.get((work_id, user_id)) else return Listing {}
  if saved.settlement_id is not none {
    fail calls.forbidden("These volumes are in a settlement, and can't be changed until it ends.")
  }

  saved.listing
}

// Returns none unless this user may see the settlement.
pub fn visible_settlement(db: State, user_id: Str, id: Str) -> Settlement? {
  claim if result is some(saved) {
    user_id == saved.terms.namer.id or user_id == saved.terms.chooser.id
  }

  stored = try db.settlements.get(id)
  saved = try stored.read(private_rows.read_as(stored.owner))
  if saved.terms.seat_of(user_id) is none { none } else { saved }
}

pub fn settlement(db: State, user: User, id: Str) -> Settlement {
  visible_settlement(db, user.id, id) else fail calls.not_found()
}

// Those that this user is a party to, with their ids, oldest first.
pub fn own_settlements(db: State, user_id: Str) -> List<(Text, Settlement)> {
  ids = db.settlements.all_with_key(it => it.party, user_id).keys()
  ids.filter_map(id => (copy id, try visible_settlement(db, user_id, id)))
}

// Returns the settlement and the caller's seat, if they may make this move now.
pub fn settlement_to(db: State, tx: Tx, id: Str, move: Move) -> (Settlement, Seat) {
  saved = visible_settlement(db, tx.user_id, id) else fail calls.not_found()
  seat = saved.terms.seat_of(tx.user_id) else fail calls.not_found()
  if turns.refusal(saved, seat, move, tx.now) is some(reason) { fail calls.forbidden(reason) }
  (saved, seat)
}
