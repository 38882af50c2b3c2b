// What the server saves, and the rules that it follows. Rows are held in memory, and each change is
// synced to a log on disk before the reply is sent.
import server/members
import server/saved_state
import server/store
import ./holding { Holding, HoldingKey }
import ./roles { Role }
import ./work { Work }

// A form shows the message that follows each `where`.
pub type UserName = Text
  where not it.is_blank() and it.char_count() <= 100, "Enter a name of up to 100 characters."

pub data HoldingIndexes { owner: store.Index<Text> }

pub HoldingIndexes is store.Indexes<HoldingKey, Holding> {
  fn add_keys(edit self, key: HoldingKey, _holding: Holding) { @owner.add(key.1) }
}

pub type State {
  // By user id. Show these to others, and not email addresses.
  pub names: store.Table<Text, UserName> = store.Table(),
  pub works: store.Table<Text, Work> = store.Table(),  // by id
  pub holdings: store.Table<HoldingKey, Holding, store.InMemory, HoldingIndexes> = store.Table(),
}

pub State is store.Tables

// Whether every holding of this work would fit if it had that many volumes.
pub fn State.holdings_fit(self, work_id: Str, volume_count: Int) -> Bool {
  @holdings.all().under(work_id).values().all(holding => holding.fits(volume_count))
}

pub const database = saved_state.Database<State>.new()

// Users sign in with an email address that they've shown is theirs. Their session is in a cookie.
pub const store_options: saved_state.Options = saved_state.Options {
  members: members.Options {
    token_transport: :cookie,
    names: :confirmed_emails,
    // So that an admin who leaves can be removed by another. Any admin can then demote or disable
    // the rest, so say that in your README.
    top_role: Role.admin.rank(),
  },
}

pub State is saved_state.Stored {
  keeps_members = true
  keeps_jobs = true
  staff_role = Role.librarian.rank()  // The lowest rank for an export that takes `Staff`.

  // This runs after every change, whichever mutation, job or sign-up made it. If a rule is broken,
  // nothing is saved. Each `proved require` has `stet prove` show that no mutation breaks one.
  fn rules(before: State, after: State, edit tx: saved_state.Tx) {
    State { names, works, holdings } = after
    is_librarian = tx.role >= Role.librarian.rank()

    only_own_name = names.all_changes(before.names, (member_id, _, _) => member_id == tx.user_id)
    tx.guard_rule("only a librarian can set someone else's name", only_own_name or is_librarian)

    kept_catalog = tx.keeps_rule(
      "only librarians change the catalog",
      works.all_changes(before.works, (_, _, _) => is_librarian),
    )
    proved require kept_catalog

    kept_owners = tx.keeps_rule(
      "only its owner changes a holding",
      holdings.all_changes(before.holdings, (key, _, _) => key.1 == tx.user_id),
    )
    proved require kept_owners
  }

  // These are checked at every change too, and a new release tests them on all the saved rows.
  fn invariants(before: State, after: State, edit checks: saved_state.Checks) {
    holdings_fit = after.holdings.all_changes(before.holdings, (key, _, changed) => {
      holding = changed else return true
      after.works.get(key.0) is some(work) and holding.fits(work.volume_count)
    })

    kept_fit = checks.keeps_rule("a holding has volumes of a cataloged work", holdings_fit)
    proved require kept_fit

    works_fit = after.works.all_changes(before.works, (id, old_work, new_work) => {
      old_work is none or after.holdings_fit(id, new_work?.volume_count else 0)
    })

    kept_listed = checks.keeps_rule("a listed volume stays in the catalog", works_fit)
    proved require kept_listed
  }
}
