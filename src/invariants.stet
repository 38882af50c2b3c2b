// What has to be true of all the saved rows, and not just of how they change.
part of state

fn guard_catalog_invariants(before: State, after: State, edit checks: saved_state.Checks) {
  holdings_fit = after.holdings.all_changes(before.holdings, (key, _, changed) => {
    holding = changed else return true
    after.works.get(key.0) is some(work) and holding.fits(work.volume_count)
  })

  checks.guard_rule("a holding has volumes of a cataloged work", holdings_fit)

  works_fit = after.works.all_changes(before.works, (id, old_work, new_work) => {
    old_work is none or after.holdings_fit(id, new_work?.volume_count else 0)
  })

  checks.guard_rule("a listed volume stays in the catalog", works_fit)
}

// A holding names just one settlement, so if each one that's under way is named by both of its
// holdings, no two of them can share one. That can be broken from either side.
fn guard_settlement_invariants(before: State, after: State, edit checks: saved_state.Checks) {
  from_settlements =
    after.settlements.all_changes(before.settlements, (id, _, _) => after.has_its_holdings(id))
  from_holdings = after.holdings.all_changes(before.holdings, (_, was, _) => {
    after.has_its_holdings(was?.settlement_id else return true)
  })

  checks.guard_rule(
    "a holding is in one settlement at a time, and stays as it is",
    from_settlements and from_holdings,
  )
}

fn State.has_its_holdings(self, settlement_id: Str) -> Bool {
  saved = @settlement(settlement_id) else return true
  not saved.is_under_way() or @has_holdings(saved.terms, Text(settlement_id))
}
