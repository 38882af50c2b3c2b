// The rules that every change has to keep, whichever mutation, job or sign-up makes it. If one is
// broken, nothing is saved. Each `proved require` has `stet prove` show that nothing can break it.
//
// There's a function for each subject, and state.tests breaks each rule under the same heading.
part of state

pub State is saved_state.Stored {
  keeps_members = true
  keeps_jobs = true
  staff_role = Role.librarian.rank()  // The lowest rank for an export that takes `Staff`.

  fn rules(before: State, after: State, edit tx: saved_state.Tx) {
    // A new table won't compile until it's listed here, as a reminder to give it a rule.
    State {
      names: _,
      departures: _,
      complete_sets_only: _,
      works: _,
      holdings: _,
      settlements: _,
      messages: _,
      invitation_mails: _,
    } = after

    account_rules(before, after, edit tx)
    catalog_rules(before, after, edit tx)
    invitation_rules(before, after, edit tx)
    record_rules(before, after, edit tx)
    acceptance_rules(before, after, edit tx)
    sale_rules(before, after, edit tx)
    confirmation_rules(before, after, edit tx)
    referral_rules(before, after, edit tx)
    ending_rules(before, after, edit tx)
    holding_rules(before, after, edit tx)
    message_rules(before, after, edit tx)
    mail_rules(before, after, edit tx)

    // invariants.stet says which rows are valid. The rules on endings and holdings rest on this.
    if not tx.skips_proof {
      proved require if before.is_valid() { after.is_valid() }
    }
  }

  // These are checked at every change too, and a new release tests them on all the saved rows.
  fn invariants(before: State, after: State, edit checks: saved_state.Checks) {
    checks.guard_rule(
      "a holding has volumes of a cataloged work",
      holdings_fit_works(before, after),
    )
    checks.guard_rule("a listed volume stays in the catalog", works_fit_holdings(before, after))
    checks.guard_rule(
      "a holding is in one settlement at a time, and stays as it is",
      settlements_keep_holdings(before, after),
    )
    checks.guard_rule("a settlement is of a cataloged work", settlements_keep_works(before, after))
    checks.guard_rule(
      "a settlement's shelves match, and its sale adds up",
      settlements_are_sound(before, after),
    )

    // So a server doesn't start on rows that aren't valid, whichever release saved them.
    spec is_start = before.holdings.size() == 0 and before.settlements.size() == 0
    proved require if is_start and checks.have_passed() { after.has_cataloged_holdings() }
    proved require if is_start and checks.have_passed() { after.has_cataloged_settlements() }
    proved require if is_start and checks.have_passed() { after.has_reserved_holdings() }
    proved require if is_start and checks.have_passed() { after.has_sound_settlements() }
  }
}

// ## Accounts

fn account_rules(before: State, after: State, edit tx: saved_state.Tx) {
  only_own_name = after.names.all_changes(before.names, (id, _, _) => id == tx.user_id)
  kept_names =
    tx.keeps_rule("only a librarian can set someone else's name", only_own_name or is_librarian(tx))
  proved require kept_names

  only_librarians = after.departures.all_changes(before.departures, (_, _, _) => is_librarian(tx))
  kept_board = tx.keeps_rule("only a librarian takes someone off the board", only_librarians)
  proved require kept_board

  // A librarian's powers stop at their own settlement. See also `entries` and `Step.ends_fairly`.
  partners = after.departures.all_changes(before.departures, (id, _, is_now) => {
    is_now is none or not before.are_partners(tx.user_id, id)
  })

  kept_partners = tx.keeps_rule("nobody disables their own partner", partners)
  proved require kept_partners

  own_choice =
    after.complete_sets_only.all_changes(before.complete_sets_only, (id, _, _) => id == tx.user_id)
  kept_choice = tx.keeps_rule("nobody turns complete sets only on or off for another", own_choice)
  proved require kept_choice
}

// ## The catalog

fn catalog_rules(before: State, after: State, edit tx: saved_state.Tx) {
  catalog = after.works.all_changes(before.works, (_, _, _) => is_librarian(tx))
  kept_catalog = tx.keeps_rule("only librarians change the catalog", catalog)
  proved require kept_catalog

  entries = after.works.all_changes(before.works, (id, was, _) => {
    was is none or not before.is_settling(tx.user_id, id)
  })

  kept_entries = tx.keeps_rule("nobody changes a work that they're settling", entries)
  proved require kept_entries
}

// ## Sending an invitation

fn invitation_rules(before: State, after: State, edit tx: saved_state.Tx) {
  matches = after.settlements.all_changes(before.settlements, (_, old_row, new_row) => {
    old_row is not none or (new_row is some(row) and is_fair_invitation(before, opened(row), tx))
  })

  kept_matches =
    tx.keeps_rule("a settlement begins as an invitation to a full or partial match", matches)
  proved require kept_matches

  unasked = after.settlements.all_changes(before.settlements, (_, old_row, new_row) => {
    old_row is not none or (new_row is some(row) and respects_wishes(before, opened(row).terms))
  })

  kept_unasked =
    tx.keeps_rule("no partial invitation is sent while either wants complete sets only", unasked)
  proved require kept_unasked
}

fn is_fair_invitation(before: State, saved: Settlement, tx: saved_state.Tx) -> Bool {
  terms = saved.terms
  saved == Settlement { terms, invited_at: tx.now }
    and terms.party(terms.inviter).id == tx.user_id
    and before.can_begin(terms)
    and cites_catalog(before, terms)
    and shelves_match(terms)
}

// ## The record of a settlement

fn record_rules(before: State, after: State, edit tx: saved_state.Tx) {
  history = all_steps(before, after, tx, step => step.keeps_history())
  kept_history = tx.keeps_rule("what has happened stays on record", history)
  proved require kept_history
}

// ## Accepting

fn acceptance_rules(before: State, after: State, edit tx: saved_state.Tx) {
  consent = all_steps(before, after, tx, step => step.accepts_fairly())
  kept_consent = tx.keeps_rule("only the invited person accepts", consent)
  proved require kept_consent

  cited = all_steps(before, after, tx, step => {
    terms = step.was.terms
    not step.is_accepting() or terms.citation is none or cites_catalog(before, terms)
  })

  kept_cited = tx.keeps_rule("a settlement begins only on the edition that it showed", cited)
  proved require kept_cited

  free = all_steps(before, after, tx, step => {
    not step.is_accepting() or before.can_begin(step.was.terms)
  })

  kept_free = tx.keeps_rule("a settlement begins only on free holdings", free)
  proved require kept_free

  present = all_steps(before, after, tx, step => {
    terms = step.was.terms
    not step.is_accepting()
      or not (before.departures.has(terms.namer.id) or before.departures.has(terms.chooser.id))
  })

  kept_present = tx.keeps_rule("no settlement begins while a party is disabled", present)
  proved require kept_present

  willing = all_steps(before, after, tx, step => {
    not step.is_accepting() or respects_wishes(before, step.was.terms)
  })

  kept_willing =
    tx.keeps_rule("no partial settlement begins while either wants complete sets only", willing)
  proved require kept_willing
}

// ## The price and the choice

fn sale_rules(before: State, after: State, edit tx: saved_state.Tx) {
  namer = all_steps(before, after, tx, step => step.prices_fairly())
  kept_namer = tx.keeps_rule("only the namer names the price, once both agree", namer)
  proved require kept_namer

  price = all_steps(before, after, tx, step => step.keeps_price())
  kept_price = tx.keeps_rule("a price never changes", price)
  proved require kept_price

  chooser = all_steps(before, after, tx, step => step.chooses_fairly())
  kept_chooser = tx.keeps_rule("only the chooser chooses, once there's a price", chooser)
  proved require kept_chooser

  total = all_steps(before, after, tx, step => step.charges_rightly())
  kept_total =
    tx.keeps_rule("the buyer pays the price for each volume they lack and the seller has", total)
  proved require kept_total
}

// ## Confirming, and taking that back

fn confirmation_rules(before: State, after: State, edit tx: saved_state.Tx) {
  confirmers = all_steps(before, after, tx, step => step.confirms_fairly())
  kept_confirmers = tx.keeps_rule("each confirms only what they receive", confirmers)
  proved require kept_confirmers

  retractions = all_steps(before, after, tx, step => step.takes_back_fairly())
  kept_retractions =
    tx.keeps_rule("only whoever confirmed takes it back, within 48 hours", retractions)
  proved require kept_retractions

  the_rest = all_steps(before, after, tx, step => step.takes_back_nothing_else())
  kept_the_rest = tx.keeps_rule("taking back a confirmation changes nothing else", the_rest)
  proved require kept_the_rest

  completion = all_steps(before, after, tx, step => step.completes_once_both_confirm())
  kept_completion = tx.keeps_rule("the second confirmation completes the sale", completion)
  proved require kept_completion
}

// ## Asking for help

fn referral_rules(before: State, after: State, edit tx: saved_state.Tx) {
  referrals = all_steps(before, after, tx, step => step.refers_fairly())
  kept_referrals = tx.keeps_rule("only a party opens a settlement to librarians", referrals)
  proved require kept_referrals

  help = all_steps(before, after, tx, step => step.refers_after_price())
  kept_help = tx.keeps_rule("help is asked for only once there's a price", help)
  proved require kept_help
}

// ## Ending

fn ending_rules(before: State, after: State, edit tx: saved_state.Tx) {
  endings = all_steps(before, after, tx, step => step.ends_fairly())
  kept_endings = tx.keeps_rule("nobody walks away from a price", endings)
  proved require kept_endings

  handover = all_steps(before, after, tx, step => {
    not step.was.is_under_way() or step.is_now.is_under_way() or after.has_released(step.is_now)
  })

  kept_handover = tx.keeps_rule("just what was sold changes hands", handover)
  proved require kept_handover

  harmless = all_steps(before, after, tx, step => {
    not step.was.is_under_way()
      or step.is_now.is_under_way()
      or harms_nobody(before, after, step.is_now)
  })

  tx.guard_rule("a buyer lacks just the gaps, and no volume is made or lost", harmless)

  described = all_steps(before, after, tx, step => {
    not step.was.is_under_way()
      or step.is_now.is_under_way()
      or Seat.all.all(seat => keeps_words_true(before, after, step.is_now.terms.holding_key(seat)))
  })

  tx.guard_rule("a Condition never comes to cover volumes that were bought", described)

  // Given this and valid rows, handover.stet proves `harmless` and `described`.
  if not tx.skips_proof {
    proved require releases_as_agreed(before, after)
  }
}

fn State.has_released(self, ended: Settlement) -> Bool {
  @holdings.get(ended.terms.holding_key(:namer)) == ended.holding_after(:namer)
    and @holdings.get(ended.terms.holding_key(:chooser)) == ended.holding_after(:chooser)
}

// ## Holdings

fn holding_rules(before: State, after: State, edit tx: saved_state.Tx) {
  free_holdings = after.holdings.all_changes(before.holdings, (key, was, is_now) => {
    if was?.settlement_id is not none { return true }
    id = is_now?.settlement_id else return key.1 == tx.user_id
    moves_holding(before, after, id, key)
  })

  tx.guard_rule("only its owner or its settlement changes a holding", free_holdings)

  bound_holdings = after.holdings.all_changes(before.holdings, (_, was, _) => {
    id = was?.settlement_id else return true
    after.settlement(id) is some(saved) and saved.ending is not none
  })

  tx.guard_rule("a holding is freed only when its settlement ends", bound_holdings)

  // Both rest on the saved rows being valid, which every change keeps true.
  if not tx.skips_proof {
    proved require if before.has_reserved_holdings() { free_holdings }
    proved require if before.has_reserved_holdings() { bound_holdings }
  }
}

// Whether this change begins or ends that settlement, and the holding is one of its two.
fn moves_holding(before: State, after: State, id: Str, key: HoldingKey) -> Bool {
  was = before.settlement(id) else return false
  is_now = after.settlement(id) else return false
  was.is_under_way() != is_now.is_under_way()
    and (key == was.terms.holding_key(:namer) or key == was.terms.holding_key(:chooser))
}

// ## Messages

fn message_rules(before: State, after: State, edit tx: saved_state.Tx) {
  authors = after.messages.all_changes(before.messages, (key, old_row, new_row) => {
    old_row is none
      and new_row is some(row)
      and row.owner == key.0
      and opened(row).author_id == tx.user_id
      and before.settlement(key.0) is some(saved)
      and saved.terms.seat_of(tx.user_id) is not none
  })

  kept_authors = tx.keeps_rule("only a party adds a message, and nobody changes one", authors)
  proved require kept_authors

  in_time = after.messages.all_changes(before.messages, (key, _, _) => {
    ending = before.settlement(key.0)?.ending else return true
    ending.outcome is :completed | :canceled(_) | :canceled_delivered(_)
  })

  kept_in_time = tx.keeps_rule("only a sale or a cancellation has messages after it", in_time)
  proved require kept_in_time

  dates = after.messages.all_changes(before.messages, (_, _, new_row) => {
    opened(new_row else return true).at == tx.now
  })

  kept_dates = tx.keeps_rule("a message is dated when it's sent", dates)
  proved require kept_dates

  allowance = after.messages.all_changes(before.messages, (_, _, _) => {
    after.daily_messages(tx.user_id, tx.now) <= max_daily_messages
  })

  kept_allowance = tx.keeps_rule("nobody sends more than a day's messages", allowance)
  proved require kept_allowance
}

// ## Mail

fn mail_rules(before: State, after: State, edit tx: saved_state.Tx) {
  mails = after.invitation_mails.all_changes(before.invitation_mails, (key, was, _) => {
    was is none
      and after.invitation_mails.count_under((key.0, key.1, key.2)) <= mail_limit.max_daily_mails
  })

  kept_mails = tx.keeps_rule("a day's invitation mails stay counted, and within their limit", mails)
  proved require kept_mails
}

// ## What the rules share

fn is_librarian(tx: saved_state.Tx) -> Bool { tx.role >= Role.librarian.rank() }

// This opens anyone's row, so the claim in main.stet keeps it to the rules and invariants.
fn opened<T: Copy + Owned>(stored: Private<T>) -> T {
  stored.read(private_rows.read_as(stored.owner)) else panic("that's its owner's reader")
}

fn State.settlement(self, id: Str) -> Settlement? { opened(try @settlements.get(id)) }

// Whether `rule` is true of each settlement that was there before this change, and is edited by it.
inline fn all_steps(
  before: State,
  after: State,
  tx: saved_state.Tx,
  rule: fn(Step) -> Bool,
) -> Bool {
  after.settlements.all_changes(before.settlements, (_, old_row, new_row) => {
    was = opened(old_row else return true)
    is_now = opened(new_row else return false)
    rule(Step { was, is_now, user_id: tx.user_id, is_librarian: is_librarian(tx), at: tx.now })
  })
}

fn respects_wishes(db: State, terms: Terms) -> Bool {
  not terms.is_partial() or db.allow_gaps(terms.namer.id, terms.chooser.id)
}

fn cites_catalog(db: State, terms: Terms) -> Bool {
  work = db.works.get(terms.work_id) else return false
  terms.citation is some(cited) and cited.title == work.title and cited.edition == work.edition
}
