// What has to be true of all the saved rows, and not just of how they change.
//
// Two of these open a settlement themselves, since the proof about a start doesn't go through if
// they call `opened`.
part of state

fn holdings_fit_works(before: State, after: State) -> Bool {
  after.holdings.all_changes(before.holdings, (key, _, changed) => {
    holding = changed else return true
    after.works.get(key.0) is some(work) and holding.fits(work.volume_count)
  })
}

fn works_fit_holdings(before: State, after: State) -> Bool {
  after.works.all_changes(before.works, (id, old_work, new_work) => {
    if new_work is none and after.settlements.count_by(it => it.work, id) > 0 { return false }
    old_work is none or after.holdings_fit(id, new_work?.volume_count else 0)
  })
}

fn settlements_keep_works(before: State, after: State) -> Bool {
  after.settlements.all_changes(before.settlements, (_, _, changed) => {
    stored = changed else return true
    after.has_its_work(stored)
  })
}

fn State.has_its_work(self, stored: Private<Settlement>) -> Bool {
  saved = stored.read(private_rows.read_as(stored.owner)) else return false
  @works.has(saved.terms.work_id)
}

// A holding names just one settlement, so if each one that's under way is named by both of its
// holdings, no two of them can share one. That can be broken from either side.
fn settlements_keep_holdings(before: State, after: State) -> Bool {
  after.settlements.all_changes(before.settlements, (id, _, changed) => {
    stored = changed else return true
    after.has_its_holdings(id, stored)
  })
    and after.holdings.all_changes(before.holdings, (_, was, _) => {
      id = was?.settlement_id else return true
      after.has_its_holdings(id, after.settlements.get(id) else return true)
    })
}

fn State.has_its_holdings(self, id: Text, stored: Private<Settlement>) -> Bool {
  saved = stored.read(private_rows.read_as(stored.owner)) else return false
  not saved.is_under_way() or @has_holdings(saved.terms, id)
}

fn settlements_are_sound(before: State, after: State) -> Bool {
  // The proof about a start can only follow these loops in a walk of the whole table.
  if before.settlements.size() == 0 { return after.are_all_sound() }
  after.settlements.all_changes(before.settlements, (_, _, changed) => {
    is_sound(opened(changed else return true))
  })
}

fn State.are_all_sound(self) -> Bool {
  claim if result { @has_sound_settlements() }

  @settlements.all().values().all(stored => is_sound(opened(stored)))
}

fn is_sound(saved: Settlement) -> Bool {
  shelves_match(saved.terms) and shelves_fit(saved.terms) and adds_up(saved)
}

// A sale is worked out for the number of volumes in its terms, and would lose any beyond that.
fn shelves_fit(terms: Terms) -> Bool {
  Holding { listing: terms.namer.listing }.fits(terms.volume_count)
    and Holding { listing: terms.chooser.listing }.fits(terms.volume_count)
}

// Whether they're a match or a partial match.
fn shelves_match(terms: Terms) -> Bool {
  volumes.can_settle(terms.volume_count, terms.namer.listing.volumes, terms.chooser.listing.volumes)
}

// Whether any sale is the one that its price and its buyer come to.
fn adds_up(saved: Settlement) -> Bool {
  deal = saved.deal else return true
  offer = saved.offer else return false
  terms = saved.terms
  (buyer, seller) = (terms.party(deal.buyer), terms.party(deal.buyer.other()))
  deal.sale == Sale(terms.volume_count, buyer.listing.volumes, seller.listing.volumes, offer.price)
}

// ## What every saved row is proved to keep

// It's opaque so that the rules' proof uses the claims in settling.stet, and doesn't look inside.
pub spec fn State.is_valid(self) -> Bool {
  opaque
  @has_cataloged_holdings()
    and @has_cataloged_settlements()
    and @has_reserved_holdings()
    and @has_sound_settlements()
}

spec fn State.has_cataloged_holdings(self) -> Bool {
  every key: HoldingKey {
    if @holdings.row(key) is some(holding) {
      @works.row(key.0) is some(work) and holding.fits(work.volume_count)
    }
  }
}

spec fn State.has_cataloged_settlements(self) -> Bool {
  every id: Text {
    if @settlements.row(id) is some(stored) { @has_its_work(stored) }
  }
}

spec fn State.has_reserved_holdings(self) -> Bool {
  every id: Text {
    if @settlements.row(id) is some(stored) { @has_its_holdings(id, stored) }
  }
}

spec fn State.has_sound_settlements(self) -> Bool {
  every id: Text {
    if @settlements.row(id) is some(stored) { is_sound(opened(stored)) }
  }
}

pub proof fn new_state_is_valid() { claim State {}.is_valid() }

// The rule as the brief has it: no two settlements that are under way have a holding in common.
pub proof fn one_settlement_at_a_time(
  db: State,
  first_id: Text,
  second_id: Text,
  a: Seat,
  b: Seat,
) {
  require db.is_valid() and first_id != second_id
  claim if db.settlement(first_id) is some(first)
      and db.settlement(second_id) is some(second)
      and first.is_under_way()
      and second.is_under_way() {
    first.terms.holding_key(a) != second.terms.holding_key(b)
  }
}

// The rules on a librarian's own settlement go by the holdings. This says that they miss no party.
pub proof fn parties_are_known_by_holdings(db: State, id: Text, seat: Seat) {
  require db.is_valid()
  claim if db.settlement(id) is some(saved) and saved.is_under_way() {
    db.is_settling(saved.terms.party(seat).id, saved.terms.work_id)
      and db.are_partners(saved.terms.party(seat).id, saved.terms.party(seat.other()).id)
  }
}
