// These tests break each rule in `State.rules` on purpose. The mutations never do, so nothing else
// would notice if a rule were weakened or removed.

const librarian = Role.librarian.rank()

fn work_of(volume_count: Int) -> Work {
  Work { title: "Glossary", language: "Latin", volume_count }
}

// Ann and Bo have a complete set of the work "w" between them.
fn cataloged() -> State {
  var sample = State {}
  sample.works.insert("w", work_of(4))
  shelve(edit sample, "ann", [1, 2])
  shelve(edit sample, "bo", [2, 3, 4])
  sample
}

fn shelve(edit db: State, owner: Str, volumes: List<Int>, work_id: Str = "w") {
  db.holdings.put((work_id, owner), Holding { listing: holding.Listing { volumes } })
}

// Returns the name of the first rule that stops `user_id` from making this edit, or none.
fn broken_rule(before: State, user_id: Str, role: Int = 0, make_edit: fn(edit State)) -> Text? {
  var after = copy before, tx = saved_state.fake_tx(user_id, Moment.epoch(), role)
  make_edit(edit after)
  saved_state.run_rules(before, after, edit tx)
  tx.broken_rule.map(rule => "{rule}")
}

test "only a librarian can set someone else's name" {
  expect broken_rule(State {}, "ann", db => db.names.put("ann", "Ann")) is none
  expect broken_rule(State {}, "bo", librarian, db => db.names.put("ann", "Ann")) is none
  expect broken_rule(State {}, "bo", db => db.names.put("ann", "Ann"))
    == "only a librarian can set someone else's name"
}

test "only librarians change the catalog" {
  rule = "only librarians change the catalog"
  expect broken_rule(cataloged(), "lib", librarian, db => db.works.put("w", work_of(5))) is none
  expect broken_rule(cataloged(), "ann", db => db.works.put(each("w", "x"), work_of(5))) == rule
  expect broken_rule(cataloged(), "ann", db => db.works.remove("w")) == rule
}

test "only its owner changes a holding" {
  rule = "only its owner changes a holding"
  expect broken_rule(cataloged(), "ann", db => shelve(edit db, "ann", [1])) is none
  expect broken_rule(cataloged(), "bo", db => shelve(edit db, each("ann", "cy"), [1])) == rule
  expect broken_rule(cataloged(), "lib", librarian, db => db.holdings.remove(("w", "ann"))) == rule
}

test "a holding has volumes of a cataloged work" {
  rule = "a holding has volumes of a cataloged work"
  expect broken_rule(cataloged(), "ann", db => shelve(edit db, "ann", [])) == rule
  expect broken_rule(cataloged(), "ann", db => shelve(edit db, "ann", [1, each(0, 5)])) == rule
  expect broken_rule(cataloged(), "ann", db => shelve(edit db, "ann", [1], work_id: "x")) == rule
}

test "a listed volume stays in the catalog" {
  rule = "a listed volume stays in the catalog"
  expect broken_rule(cataloged(), "lib", librarian, db => db.works.put("w", work_of(3))) == rule
  expect broken_rule(cataloged(), "lib", librarian, db => db.works.remove("w")) == rule
}
