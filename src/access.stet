// Who may see and do what. Queries and mutations get their rows from these functions, and don't
// test the user themselves.

import calls
import ./holding { Listing }
import ./state { State }
import ./work { Work }

// Every member may read the catalog. An export that changes it takes `Staff`.
pub fn work(db: State, id: Str) -> Work {
  db.works.get(id) else fail calls.not_found("That work isn't in the catalog.")
}

// Every member may read a holding, but only its owner may change it. The listing is blank if they
// have none yet.
pub fn listing_to_change(db: State, user_id: Str, work_id: Str) -> Listing {
  saved = db.holdings.get((work_id, user_id)) else return Listing {}
  if saved.settlement_id is not none {
    fail calls.forbidden("These volumes are in a settlement, and can't be changed until it ends.")
  }

  saved.listing
}
