// Why saving a step of a settlement keeps the rows valid. The search for the rules' proof can't
// reliably find this by itself, so settling.stet claims it, by these lemmas.
part of state

// `after` has `saved` under this id, and no other settlement or work has changed.
spec fn saves_only(before: State, after: State, id: Text, saved: Settlement) -> Bool {
  identical(after.works, before.works)
    and after.settlements.differs_only_at(before.settlements, id)
    and after.settlements.row(id) is some(stored)
    and identical(opened(stored), saved)
}

spec fn keeps_other_holdings(before: State, after: State, terms: Terms) -> Bool {
  every key: HoldingKey {
    key == terms.holding_key(:namer)
      or key == terms.holding_key(:chooser)
      or identical(after.holdings.row(key), before.holdings.row(key))
  }
}

// Whether `saved` has the terms that are on record, and a deal only if it's right.
pub spec fn State.leads_to(self, id: Str, saved: Settlement) -> Bool {
  @settlement(id) is some(was)
    and identical(was.terms, saved.terms)
    and (saved.deal is none
      or (identical(saved.deal, was.deal) and identical(saved.offer, was.offer))
      or (was.deal is none and adds_up(saved)))
}

pub spec fn State.may_invite(self, id: Str, saved: Settlement) -> Bool {
  @settlements.row(id) is none
    and saved.agreed_at is none
    and @can_begin(saved.terms)
    and shelves_match(saved.terms)
}

pub spec fn State.is_under_way(self, id: Str) -> Bool {
  @settlement(id) is some(was) and was.is_under_way()
}

// ## The three kinds of step

pub proof fn saving_keeps_valid(before: State, after: State, id: Text, saved: Settlement) {
  require saves_only(before, after, id, saved) and identical(after.holdings, before.holdings)

  spec is_step = before.leads_to(id, saved) and before.is_under_way(id) == saved.is_under_way()
  claim if before.is_valid() and (is_step or before.may_invite(id, saved)) { after.is_valid() }

  if before.is_valid() and (is_step or before.may_invite(id, saved)) {
    row_is_valid(before, id)
    if not is_step { listings_fit(before, saved.terms, none) }
    stays_sound(before, after, id, saved)
    stays_cataloged(before, after, id, saved)
    stays_reserved(before, after, id, saved)
    holdings_stay_the_same(before, after)
    is_valid_by_parts(after)
  }
}

pub proof fn beginning_keeps_valid(before: State, after: State, id: Text, saved: Settlement) {
  require saves_only(before, after, id, saved) and keeps_other_holdings(before, after, saved.terms)
  require after.has_holdings(saved.terms, id)
  claim if before.is_valid() and before.leads_to(id, saved) and before.can_begin(saved.terms) {
    after.is_valid()
  }

  if before.is_valid() and before.leads_to(id, saved) and before.can_begin(saved.terms) {
    row_is_valid(before, id)
    stays_sound(before, after, id, saved)
    stays_cataloged(before, after, id, saved)
    stays_reserved(before, after, id, saved)
    listings_fit(before, saved.terms, none)
    holdings_stay_cataloged(before, after, saved.terms)
    is_valid_by_parts(after)
  }
}

pub proof fn releasing_keeps_valid(before: State, after: State, id: Text, ended: Settlement) {
  require saves_only(before, after, id, ended) and keeps_other_holdings(before, after, ended.terms)
  require after.has_released(ended) and ended.ending is not none
  claim if before.is_valid() and before.leads_to(id, ended) and before.is_under_way(id) {
    after.is_valid()
  }

  if before.is_valid() and before.leads_to(id, ended) and before.is_under_way(id) {
    row_is_valid(before, id)
    stays_sound(before, after, id, ended)
    stays_cataloged(before, after, id, ended)
    stays_reserved(before, after, id, ended)
    listings_fit(before, ended.terms, id)
    release_fits(before, ended, :namer)
    release_fits(before, ended, :chooser)
    holdings_stay_cataloged(before, after, ended.terms)
    is_valid_by_parts(after)
  }
}

// ## The parts of a valid state

proof fn is_valid_by_parts(db: State) {
  claim db.is_valid()
    == (db.has_cataloged_holdings()
      and db.has_cataloged_settlements()
      and db.has_reserved_holdings()
      and db.has_sound_settlements())
}

proof fn row_is_valid(db: State, id: Text) {
  require db.is_valid()
  claim if db.settlements.row(id) is some(stored) {
    db.has_its_work(stored) and db.has_its_holdings(id, stored) and is_sound(opened(stored))
  }
}

proof fn stays_sound(before: State, after: State, id: Text, saved: Settlement) {
  require before.is_valid() and saves_only(before, after, id, saved) and is_sound(saved)
  claim after.has_sound_settlements()
}

proof fn stays_cataloged(before: State, after: State, id: Text, saved: Settlement) {
  require before.is_valid() and saves_only(before, after, id, saved)
  require before.has_its_work(Private(id, saved))
  claim after.has_cataloged_settlements()
}

proof fn stays_reserved(before: State, after: State, id: Text, saved: Settlement) {
  require before.is_valid() and saves_only(before, after, id, saved)
  require after.has_its_holdings(id, Private(id, saved))
  require identical(after.holdings, before.holdings)
    or (keeps_other_holdings(before, after, saved.terms)
      and (before.has_holdings(saved.terms, none) or before.has_holdings(saved.terms, id)))
  claim after.has_reserved_holdings()

  prove every other: Text {
    if after.settlements.row(other) is some(stored) { after.has_its_holdings(other, stored) }
  } by {
    row_is_valid(before, other)
  }
}

spec fn State.is_cataloged(self, key: HoldingKey) -> Bool {
  holding = @holdings.row(key) else return true
  @works.row(key.0) is some(work) and holding.fits(work.volume_count)
}

proof fn holdings_stay_the_same(before: State, after: State) {
  require before.is_valid()
    and identical(after.works, before.works)
    and identical(after.holdings, before.holdings)
  claim after.has_cataloged_holdings()
}

proof fn holdings_stay_cataloged(before: State, after: State, terms: Terms) {
  require before.is_valid()
    and identical(after.works, before.works)
    and keeps_other_holdings(before, after, terms)
  require after.is_cataloged(terms.holding_key(:namer))
    and after.is_cataloged(terms.holding_key(:chooser))
  claim after.has_cataloged_holdings()
}

proof fn listings_fit(db: State, terms: Terms, settlement_id: Text?) {
  require db.is_valid() and db.has_holdings(terms, settlement_id)
  claim db.works.row(terms.work_id) is some(work)
    and Holding { listing: terms.namer.listing }.fits(work.volume_count)
    and Holding { listing: terms.chooser.listing }.fits(work.volume_count)
}

// The catalog may have fewer volumes than were agreed on, but only listed ones change hands.
proof fn release_fits(db: State, ended: Settlement, seat: Seat) {
  require adds_up(ended)
  claim if db.works.row(ended.terms.work_id) is some(work)
      and Holding { listing: ended.terms.namer.listing }.fits(work.volume_count)
      and Holding { listing: ended.terms.chooser.listing }.fits(work.volume_count)
      and ended.holding_after(seat) is some(holding) {
    holding.fits(work.volume_count)
  }
}
