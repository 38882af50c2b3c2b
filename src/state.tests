// These tests break each rule in `State.rules` on purpose. The mutations never do, so nothing else
// would notice if a rule were weakened or removed.

const librarian = Role.librarian.rank()

fn work_of(volume_count: Int) -> Work {
  Work { title: "Glossary", language: "Latin", volume_count }
}

fn cataloged() -> State {
  var sample = State {}
  sample.works.insert("w", work_of(4))
  sample
}

// Returns the name of the first rule that stops `user_id` from making this edit, or none.
fn broken_rule(before: State, user_id: Str, role: Int = 0, make_edit: fn(edit State)) -> Text? {
  var after = copy before, tx = saved_state.fake_tx(user_id, Moment.epoch(), role)
  make_edit(edit after)
  saved_state.run_rules(before, after, edit tx)
  tx.broken_rule.map(rule => "{rule}")
}

test "only a librarian can set someone else's name" {
  expect broken_rule(State {}, "ann", db => db.names.put("ann", "Ann")) is none
  expect broken_rule(State {}, "bo", librarian, db => db.names.put("ann", "Ann")) is none
  expect broken_rule(State {}, "bo", db => db.names.put("ann", "Ann"))
    == "only a librarian can set someone else's name"
}

test "only librarians change the catalog" {
  rule = "only librarians change the catalog"
  expect broken_rule(cataloged(), "lib", librarian, db => db.works.put("w", work_of(5))) is none
  expect broken_rule(cataloged(), "ann", db => db.works.put(each("w", "x"), work_of(5))) == rule
  expect broken_rule(cataloged(), "ann", db => db.works.remove("w")) == rule
}
