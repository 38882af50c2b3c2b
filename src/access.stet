// Who may see and do what. Queries and mutations get their rows from these functions, and don't
// test the user themselves.

import calls
import ./state { State }
import ./work { Work }

// Every member may read the catalog. An export that changes it takes `Staff`.
pub fn work(db: State, id: Str) -> Work {
  db.works.get(id) else fail calls.not_found("That work isn't in the catalog.")
}
