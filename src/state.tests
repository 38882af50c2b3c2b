// These tests break each rule in `State.rules` on purpose. The mutations never do, so nothing else
// would notice if a rule were weakened or removed.

import ./helpers { settlement_at }
import ./settlement { Addresses, Deal, Ending, Offer, Outcome, Referral, Retraction, Stage }
import ./work { Citation }

const start = Moment.epoch()
const librarian = Role.librarian.rank()

fn work_of(volume_count: Int) -> Work {
  Work { title: "Glossary", language: "Latin", volume_count }
}

// Ann and Bo have a complete set of the work "w" between them.
fn cataloged() -> State {
  var sample = State {}
  sample.works.insert("w", work_of(4))
  shelve(edit sample, "ann", [1, 2])
  shelve(edit sample, "bo", [2, 3, 4])
  sample
}

fn shelve(edit db: State, owner: Str, volumes: List<Int>, work_id: Str = "w") {
  db.holdings.put((work_id, owner), Holding { listing: holding.Listing { volumes } })
}

// Returns the name of the first rule that stops `user_id` from making this edit, or none.
fn broken_rule(
  before: State,
  user_id: Str,
  role: Int = 0,
  now: Moment = start,
  make_edit: fn(edit State),
) -> Text? {
  var after = copy before, tx = saved_state.fake_tx(user_id, now, role)
  make_edit(edit after)
  saved_state.run_rules(before, after, edit tx)
  tx.broken_rule.map(rule => "{rule}")
}

// Ann and Bo's settlement "s" has reached this stage.
fn settling(stage: Stage) -> State {
  var sample = cataloged()
  put(edit sample, "s", settlement_at(stage))
  if settlement_at(stage).is_under_way() { bind_holdings(edit sample, "s") }
  sample
}

// The same as `settling`, but Bo has only volumes 2 and 3, so that 4 is a gap.
fn settling_partly(stage: Stage) -> (State, Settlement) {
  var sample = cataloged(), saved = settlement_at(stage)
  saved.terms.chooser.listing.volumes = [2, 3]
  shelve(edit sample, "bo", [2, 3])
  put(edit sample, "s", saved)
  if saved.is_under_way() { bind_holdings(edit sample, "s") }
  (sample, saved)
}

fn put(edit db: State, id: Str, saved: Settlement) { db.settlements.put(id, Private(id, saved)) }

fn bind_holdings(edit db: State, settlement_id: Text?) {
  for owner in ["ann", "bo"] {
    _ = db.holdings.update(("w", owner), holding => { holding.settlement_id = settlement_id })
  }
}

// Returns the rule that stops this edit to "s". Its holdings are taken or freed to go with it.
fn broken_by(
  user_id: Str,
  stage: Stage,
  now: Moment = start,
  make_edit: fn(edit Settlement),
) -> Text? {
  var saved = settlement_at(stage)
  make_edit(edit saved)
  broken_rule(settling(stage), user_id, now: now, db => {
    put(edit db, "s", saved)
    bind_holdings(edit db, if saved.is_under_way() { "s" } else { none })
  })
}

// Bo is about to buy volume 1, but another release has saved rows that this one couldn't have.
fn damaged(damage: fn(edit Settlement)) -> (State, Settlement) {
  var sample = cataloged(), saved = settlement_at(:handover)
  damage(edit saved)
  shelve(edit sample, "ann", saved.terms.namer.listing.volumes)
  bind_holdings(edit sample, "s")
  put(edit sample, "s", saved)
  (sample, saved)
}

fn offer_of(price: sale.Price) -> Offer { Offer { price, at: start } }
fn ending_of(outcome: Outcome) -> Ending { Ending { outcome, at: start } }

const anns_referral = Referral { by: :namer, reason: "No answer", at: start }

// ## Accounts

test "only a librarian can set someone else's name" {
  expect broken_rule(State {}, "ann", db => db.names.put("ann", "Ann")) is none
  expect broken_rule(State {}, "bo", librarian, db => db.names.put("ann", "Ann")) is none
  expect broken_rule(State {}, "bo", db => db.names.put("ann", "Ann"))
    == "only a librarian can set someone else's name"
}

test "only a librarian takes someone off the board" {
  expect broken_rule(State {}, "lib", librarian, db => db.departures.put("ann", start)) is none
  expect broken_rule(State {}, "bo", db => db.departures.put("ann", start))
    == "only a librarian takes someone off the board"
}

test "nobody disables their own partner" {
  (user_id, stage) = (each("ann", "lib"), each(Stage.all))
  rule = broken_rule(settling(stage), user_id, librarian, db => db.departures.put("bo", start))
  is_partner = user_id == "ann" and stage is not (:invited | :ended)
  expect rule == if is_partner { some("nobody disables their own partner") } else { none }
}

test "nobody turns complete sets only on or off for another" {
  var before = State {}
  before.complete_sets_only.put("ann", start)
  user_id = each("ann", "lib")
  expected = if user_id == "ann" {
    none
  } else {
    some("nobody turns complete sets only on or off for another")
  }

  expect broken_rule(State {}, user_id, librarian, db => db.complete_sets_only.put("ann", start))
    == expected
  expect broken_rule(before, user_id, librarian, db => db.complete_sets_only.remove("ann"))
    == expected
}

// ## The catalog

test "only librarians change the catalog" {
  rule = "only librarians change the catalog"
  expect broken_rule(cataloged(), "lib", librarian, db => db.works.put("w", work_of(5))) is none
  expect broken_rule(cataloged(), "ann", db => db.works.put(each("w", "x"), work_of(5))) == rule
  expect broken_rule(cataloged(), "ann", db => db.works.remove("w")) == rule
}

test "nobody changes a work that they're settling" {
  (user_id, stage) = (each("ann", "bo", "lib"), each(Stage.all))
  reprint = Work { ..work_of(4), edition: "Reprint" }
  rule = broken_rule(settling(stage), user_id, librarian, db => db.works.put("w", reprint))
  is_party = user_id != "lib" and stage is not (:invited | :ended)
  expect rule == if is_party { some("nobody changes a work that they're settling") } else { none }
}

// ## Sending an invitation

test "a settlement begins as an invitation to a full or partial match" {
  rule = "a settlement begins as an invitation to a full or partial match"
  invitation = settlement_at(:invited)
  expect broken_rule(cataloged(), "ann", db => put(edit db, "s", invitation)) is none
  expect broken_rule(cataloged(), each("bo", "cy"), db => put(edit db, "s", invitation)) == rule
  expect broken_rule(cataloged(), "ann", db => put(edit db, "s", settlement_at(:pricing))) == rule
  expect broken_rule(settling(:pricing), "ann", db => put(edit db, "t", invitation)) == rule

  bo_has: List<Int> = each([2, 3], [2], [1, 2], [1, 2, 3])
  var with_gap = cataloged(), hopeful = copy invitation
  shelve(edit with_gap, "bo", bo_has)
  hopeful.terms.chooser.listing.volumes = copy bo_has
  expect broken_rule(with_gap, "ann", db => put(edit db, "s", hopeful))
    == if bo_has == [2, 3] { none } else { some(rule) }
}

test "an invitation has the title and edition that the work then has" {
  var invitation = settlement_at(:invited)
  invitation.terms.citation = each(none, some(Citation { title: "Glossary", edition: "Reprint" }))
  expect broken_rule(cataloged(), "ann", db => put(edit db, "s", invitation))
    == "a settlement begins as an invitation to a full or partial match"
}

test "no partial invitation is sent or accepted while either wants complete sets only" {
  var (invited, saved) = settling_partly(:invited)
  wisher = each("ann", "bo", "cy")
  invited.complete_sets_only.put(wisher, start)
  sending = broken_rule(invited, "ann", db => put(edit db, "t", saved))
  accepting = broken_rule(invited, "bo", db => {
    put(edit db, "s", Settlement { ..saved, agreed_at: start })
    bind_holdings(edit db, "s")
  })

  if wisher == "cy" {
    expect sending is none and accepting is none
  } else {
    expect sending == "no partial invitation is sent while either wants complete sets only"
    expect accepting == "no partial settlement begins while either wants complete sets only"
  }
}

// ## The record of a settlement

test "what has happened stays on record" {
  rule = "what has happened stays on record"
  expect broken_by("ann", :pricing, it => { it.terms.currency = :usd }) == rule
  expect broken_by("ann", :pricing, it => { it.terms.citation = none }) == rule
  expect broken_by("ann", :pricing, it => { it.terms.volume_count = 5 }) == rule
  expect broken_by("bo", :handover, it => { it.deal = it.terms.deal(30, :sell, start) }) == rule
  expect broken_by("bo", :ended, it => { it.ending = none }) == rule
  expect broken_rule(settling(:ended), "ann", db => db.settlements.remove("s")) is not none
}

test "the addresses that were shared stay on record" {
  var saved = settlement_at(:pricing), before = settling(:pricing)
  saved.addresses = Addresses { namer: "ann@example.com", chooser: "bo@example.com" }
  put(edit before, "s", saved)
  saved.addresses =
    each(none, some(Addresses { namer: "cy@example.com", chooser: "bo@example.com" }))
  expect broken_rule(before, "ann", db => put(edit db, "s", saved))
    == "what has happened stays on record"
}

// ## Accepting

test "only the invited person accepts" {
  expect broken_by("bo", :invited, it => { it.agreed_at = start }) is none
  expect broken_by(each("ann", "cy"), :invited, it => { it.agreed_at = start })
    == "only the invited person accepts"
}

test "a settlement begins only on the edition that it showed" {
  var before = settling(:invited)
  before.works.put(
    "w",
    each(Work { ..work_of(4), title: "Words" }, Work { ..work_of(4), edition: "2nd" }),
  )
  expect broken_rule(before, "bo", db => {
    put(edit db, "s", settlement_at(:pricing))
    bind_holdings(edit db, "s")
  }) == "a settlement begins only on the edition that it showed"
}

test "no settlement begins while a party is disabled" {
  var before = settling(:invited)
  disabled = each("ann", "bo", "cy")
  before.departures.put(disabled, start)
  rule = broken_rule(before, "bo", db => {
    put(edit db, "s", settlement_at(:pricing))
    bind_holdings(edit db, "s")
  })

  expect rule
    == if disabled == "cy" { none } else { some("no settlement begins while a party is disabled") }
}

// ## The price and the choice

test "only the namer names the price, once both agree" {
  expect broken_by("ann", :pricing, it => { it.offer = offer_of(30) }) is none
  expect broken_by(each("bo", "cy"), :pricing, it => { it.offer = offer_of(30) })
    == "only the namer names the price, once both agree"
}

test "a price never changes" {
  rule = "a price never changes"
  expect broken_by(each("ann", "bo"), :choosing, it => { it.offer = offer_of(31) }) == rule
  expect broken_by("ann", :choosing, it => { it.offer = none }) == rule
}

test "only the chooser chooses, once there's a price" {
  deal = settlement_at(:handover).deal
  expect broken_by("bo", :choosing, it => { it.deal = deal }) is none
  expect broken_by(each("ann", "cy"), :choosing, it => { it.deal = deal })
    == "only the chooser chooses, once there's a price"
}

test "the buyer pays the price for each volume they lack and the seller has" {
  wrong = each(
    Sale { volumes: [1], total: 29.99 },
    Sale { volumes: [1, 2], total: 60 },
    Sale { volumes: [3, 4], total: 60 },
  )
  expect broken_by("bo", :choosing, it => {
    it.deal = Deal { buyer: :chooser, sale: wrong, at: start }
  }) == "the buyer pays the price for each volume they lack and the seller has"
}

test "nobody pays for a gap" {
  (before, saved) = settling_partly(:choosing)
  sale = each(
    Sale { volumes: [3], total: 30 },
    Sale { volumes: [3], total: 60 },
    Sale { volumes: [3, 4], total: 60 },
  )
  chosen = Settlement { ..saved, deal: Deal { buyer: :namer, sale, at: start } }
  expect broken_rule(before, "bo", db => put(edit db, "s", chosen))
    == if sale.total == 30 {
      none
    } else {
      some("the buyer pays the price for each volume they lack and the seller has")
    }
}

// ## Confirming, and taking that back

test "each confirms only what they receive" {
  rule = "each confirms only what they receive"
  expect broken_by("bo", :handover, it => { it.volumes_came_at = start }) is none
  expect broken_by("ann", :handover, it => { it.volumes_came_at = start }) == rule
  expect broken_by("bo", :handover, it => { it.payment_came_at = start }) == rule
}

// Bo has confirmed the volumes, or Ann the payment. Returns the rule that stops `user_id` from
// taking that back, with a slip.
fn broken_by_taking_back(
  confirmer: Str,
  user_id: Str,
  now: Moment = start + 1h,
  earlier: Retraction? = none,
  slip: fn(edit Settlement),
) -> Text? {
  (handover, retraction) = (settlement_at(:handover), Retraction { confirmed_at: start, at: now })
  var before = settling(:handover), saved = copy handover
  if confirmer == "bo" {
    put(edit before, "s", Settlement {
      ..handover,
      volumes_came_at: start,
      volumes_retraction: earlier,
    })

    saved.volumes_retraction = retraction
  } else {
    put(edit before, "s", Settlement {
      ..handover,
      payment_came_at: start,
      payment_retraction: earlier,
    })

    saved.payment_retraction = retraction
  }

  slip(edit saved)
  broken_rule(before, user_id, librarian, now, db => put(edit db, "s", saved))
}

test "only whoever confirmed takes it back, within 48 hours" {
  (rule, own) = ("only whoever confirmed takes it back, within 48 hours", each("ann", "bo"))
  expect broken_by_taking_back(own, own, now: start + 48h - 1ms, _ => {}) is none
  expect broken_by_taking_back(own, own, now: start + 48h, _ => {}) == rule
  for other in ["ann", "bo", "lib"] {
    expect (broken_by_taking_back(own, other, _ => {}) is none) == (other == own)
  }

  backdated = Retraction { confirmed_at: start, at: start }
  expect broken_by_taking_back("bo", "bo", it => { it.volumes_retraction = backdated }) == rule
  expect broken_by(own, :handover, it => { it.volumes_retraction = backdated }) == rule
  expect broken_by(own, :handover, it => { it.payment_retraction = backdated }) == rule
}

test "a confirmation is taken back only once, and stays on record" {
  (rule, own) = ("what has happened stays on record", each("ann", "bo"))
  earlier = Retraction { confirmed_at: start, at: each(start, start + 1h) }
  expect broken_by_taking_back(own, own, earlier: earlier, _ => {}) == rule
  expect broken_by_taking_back(own, own, it => {
    it.volumes_retraction = none
    it.payment_retraction = none
  }) == rule

  misdated = Retraction { confirmed_at: start + 1m, at: start + 1h }
  expect broken_by_taking_back("bo", "bo", it => { it.volumes_retraction = misdated }) == rule
  expect broken_by_taking_back("ann", "ann", it => { it.payment_retraction = misdated }) == rule
}

test "taking back a confirmation changes nothing else" {
  rule = "taking back a confirmation changes nothing else"
  expect broken_by_taking_back("ann", "ann", it => { it.referral = anns_referral }) == rule
  expect broken_by_taking_back("bo", "bo", it => { it.volumes_came_at = start + 1h }) == rule
  expect broken_by_taking_back("bo", "bo", it => { it.payment_retraction = it.volumes_retraction })
    == rule
}

test "the second confirmation completes the sale" {
  var saved = Settlement { ..settlement_at(:handover), payment_came_at: start }
  var paid = settling(:handover)
  put(edit paid, "s", saved)
  saved.volumes_came_at = start
  expect broken_rule(paid, "bo", db => put(edit db, "s", saved))
    == "the second confirmation completes the sale"
}

// ## Asking for help

test "only a party opens a settlement to librarians" {
  expect broken_by("ann", :choosing, it => { it.referral = anns_referral }) is none
  expect broken_by(each("bo", "lib"), :choosing, it => { it.referral = anns_referral })
    == "only a party opens a settlement to librarians"
}

test "help is asked for only once there's a price" {
  expect broken_by("ann", :handover, it => { it.referral = anns_referral }) is none
  expect broken_by("ann", each(:invited, :pricing), it => { it.referral = anns_referral })
    == "help is asked for only once there's a price"
}

// ## Ending

test "nobody walks away from a price" {
  (rule, stage) = ("nobody walks away from a price", each(Stage.choosing, :handover))
  ending = ending_of(
    each(:completed, :declined, :withdrawn, :called_off(:namer), :called_off(:chooser), :unanswered)
  )
  expect broken_by(each("ann", "bo"), stage, it => { it.ending = ending }) == rule
}

test "only the namer closes an unanswered price, and only after 14 days" {
  (late, ending) = (start + 336h, ending_of(:unanswered))
  expect broken_by("ann", :choosing, now: late, it => { it.ending = ending }) is none
  expect broken_by("ann", :choosing, now: late - 1ms, it => { it.ending = ending }) is not none
  expect broken_by("bo", :choosing, now: late, it => { it.ending = ending }) is not none
  expect broken_by("ann", :handover, now: late, it => { it.ending = ending }) is not none
}

test "a settlement is canceled only by a librarian who was asked, and isn't a party" {
  (user_id, role, is_asked) = (each("lib", "ann"), each(0, librarian), each(true, false))
  var saved = settlement_at(:choosing), before = settling(:choosing)
  if is_asked { saved.referral = anns_referral }
  put(edit before, "s", saved)

  rule = broken_rule(before, user_id, role, db => {
    put(edit db, "s", saved.ended(:canceled("Stuck"), start))
    bind_holdings(edit db, none)
  })

  expect (rule is none) == (user_id == "lib" and role == librarian and is_asked)
}

test "a cancellation moves the volumes just if the buyer has confirmed them, and says which" {
  (has_come, says_moved, does_move) = (each(true, false), each(true, false), each(true, false))
  var saved = Settlement { ..settlement_at(:handover), referral: anns_referral }
  if has_come { saved.volumes_came_at = start }
  var before = settling(:handover)
  put(edit before, "s", saved)

  rule = broken_rule(before, "lib", librarian, db => {
    outcome: Outcome = if says_moved { :canceled_delivered("Stuck") } else { :canceled("Stuck") }
    put(edit db, "s", saved.ended(outcome, start))
    shelve(edit db, "ann", if does_move { [2] } else { [1, 2] })
    shelve(edit db, "bo", if does_move { [1, 2, 3, 4] } else { [2, 3, 4] })
  })

  expect (rule is none) == (says_moved == has_come and does_move == has_come)
}

test "just what was sold changes hands" {
  var completed = settlement_at(:handover), paid = settling(:handover)
  completed.payment_came_at = start
  put(edit paid, "s", completed)
  completed.volumes_came_at = start
  completed.ending = ending_of(:completed)

  ann_keeps: List<Int> = each([2], [1, 2], [1])
  rule = broken_rule(paid, "bo", db => {
    put(edit db, "s", completed)
    shelve(edit db, "bo", [1, 2, 3, 4])
    shelve(edit db, "ann", ann_keeps)
  })

  expect (rule is none) == (ann_keeps == [2])
}

test "a partial sale doesn't fill a gap" {
  var (before, saved) = settling_partly(:handover)
  saved.payment_came_at = start
  put(edit before, "s", saved)
  saved.volumes_came_at = start

  bo_gets: List<Int> = each([1, 2, 3], [1, 2, 3, 4], [2, 3])
  rule = broken_rule(before, "bo", db => {
    put(edit db, "s", saved.ended(:completed, start))
    shelve(edit db, "bo", bo_gets)
    shelve(edit db, "ann", [2])
  })

  expect (rule is none) == (bo_gets == [1, 2, 3])
}

test "a buyer lacks just the gaps, and no volume is made or lost" {
  (ann_has, sold): (List<Int>, List<Int>) = each(([1, 2], []), ([2], [1]), ([1, 2], [1, 2]))
  (before, saved) = damaged(it => {
    it.terms.namer.listing.volumes = ann_has
    it.deal = Deal { buyer: :chooser, sale: Sale { volumes: sold, total: 30 }, at: start }
    it.payment_came_at = start
  })

  completed = Settlement { ..saved, volumes_came_at: start }.ended(:completed, start)
  rule = broken_rule(before, "bo", db => {
    put(edit db, "s", completed)
    for seat in Seat.all {
      match completed.holding_after(seat) {
        some(holding) => db.holdings.put(completed.terms.holding_key(seat), holding)
        none => db.holdings.remove(completed.terms.holding_key(seat))
      }
    }
  })

  expect rule == "a buyer lacks just the gaps, and no volume is made or lost"
}

test "a Condition never comes to cover volumes that were bought" {
  var saved = Settlement { ..settlement_at(:handover), payment_came_at: start }, paid = cataloged()
  saved.terms.chooser.listing.condition = "Mint"
  paid.holdings.put(("w", "bo"), Holding { listing: saved.terms.chooser.listing })
  bind_holdings(edit paid, "s")
  put(edit paid, "s", saved)

  completed = Settlement { ..saved, volumes_came_at: start }.ended(:completed, start)
  (bos, anns, place) = (each("", "Mint"), each("", "Mint"), each("", "Graz"))
  var after = copy paid
  put(edit after, "s", completed)
  after.holdings.put(("w", "bo"), Holding {
    listing: holding.Listing { volumes: [1, 2, 3, 4], place, condition: bos },
  })

  after.holdings.put(("w", "ann"), Holding {
    listing: holding.Listing { volumes: [2], condition: anns },
  })

  // An earlier rule also refuses these, though it goes by the code that works out the holdings.
  expect keeps_words_true(paid, after, ("w", "bo")) == (bos == "" and place == "")
  expect keeps_words_true(paid, after, ("w", "ann")) == (anns == "")
  expect (broken_rule(paid, "bo", db => { db = copy after }) is none)
    == (bos == "" and anns == "" and place == "")
}

// ## Holdings

test "only its owner or its settlement changes a holding" {
  rule = "only its owner or its settlement changes a holding"
  expect broken_rule(cataloged(), "ann", db => shelve(edit db, "ann", [1])) is none
  expect broken_rule(cataloged(), "bo", db => shelve(edit db, each("ann", "cy"), [1])) == rule
  expect broken_rule(cataloged(), "lib", librarian, db => db.holdings.remove(("w", "ann"))) == rule
}

// ## Messages

fn write(edit db: State, author_id: Str, text: Str) {
  db.messages.put(("s", "1"), Private("s", Message { author_id, text, at: start }))
}

test "only a party adds a message, and nobody changes one" {
  rule = "only a party adds a message, and nobody changes one"
  var before = settling(:pricing)
  expect broken_rule(before, "ann", db => write(edit db, "ann", "Hello")) is none
  expect broken_rule(before, "ann", db => write(edit db, "bo", "Hello")) == rule
  expect broken_rule(before, "cy", db => write(edit db, "cy", "Hello")) == rule

  misfiled = Private("t", Message { author_id: "ann", text: "Hello", at: start })
  expect broken_rule(before, "ann", db => db.messages.put(("s", "1"), misfiled)) == rule

  write(edit before, "ann", "Hello")
  expect broken_rule(before, "ann", db => write(edit db, "ann", "Goodbye")) == rule
  expect broken_rule(before, "ann", db => db.messages.remove(("s", "1"))) == rule
}

test "only a sale or a cancellation has messages after it" {
  outcome: Outcome = each(:declined, :withdrawn, :called_off(:namer), :unanswered)
  var before = cataloged()
  put(edit before, "s", settlement_at(:invited).ended(outcome, start))
  expect broken_rule(before, "ann", db => write(edit db, "ann", "Why?"))
    == "only a sale or a cancellation has messages after it"
}

test "a message is dated when it's sent, so it can't be put down to another day" {
  expect broken_rule(settling(:pricing), "bo", now: start + 24h, db => write(edit db, "bo", "Hi"))
    == "a message is dated when it's sent"
}

test "nobody sends more than a day's messages" {
  (rule, earlier) = ("nobody sends more than a day's messages", each(199, 200))
  var before = settling(:pricing)
  for i in 0..earlier {
    before.messages.put(("t", "{i}"), Private("t", Message {
      author_id: "ann",
      text: "Hi",
      at: start,
    }))
  }

  expect broken_rule(before, "ann", db => write(edit db, "ann", "Hello"))
    == if earlier == 200 { some(rule) } else { none }
  expect broken_rule(before, "bo", db => write(edit db, "bo", "Hello")) is none
}

// ## Mail

test "a day's invitation mails stay counted, and within their limit" {
  (rule, earlier) = ("a day's invitation mails stay counted, and within their limit", each(59, 60))
  (today, tomorrow) = (time.date(start), time.date(start + 24h))
  var before = State {}
  for i in 0..earlier {
    before.invitation_mails.put(("bo", "ann", today, "{i}"), start)
  }

  expect broken_rule(before, "", db => db.invitation_mails.put(("bo", "ann", today, "x"), start))
    == if earlier == 60 { some(rule) } else { none }
  expect broken_rule(before, "", db => db.invitation_mails.remove(("bo", "ann", today, "0")))
    == rule
  other: InvitationMailKey =
    each(("bo", "cy", today, "x"), ("cy", "ann", today, "x"), ("bo", "ann", tomorrow, "x"))
  expect broken_rule(before, "", db => db.invitation_mails.put(other, start)) is none
}

// ## The invariants

test "a holding has volumes of a cataloged work" {
  rule = "a holding has volumes of a cataloged work"
  expect broken_rule(cataloged(), "ann", db => shelve(edit db, "ann", [])) == rule
  expect broken_rule(cataloged(), "ann", db => shelve(edit db, "ann", [1, each(0, 5)])) == rule
  expect broken_rule(cataloged(), "ann", db => shelve(edit db, "ann", [1], work_id: "x")) == rule
}

test "a listed volume stays in the catalog" {
  rule = "a listed volume stays in the catalog"
  expect broken_rule(cataloged(), "lib", librarian, db => db.works.put("w", work_of(3))) == rule
  expect broken_rule(cataloged(), "lib", librarian, db => db.works.remove("w")) == rule
}

test "a work that a settlement refers to stays in the catalog, though nobody owns it" {
  var unowned = settling(:ended)
  for owner in ["ann", "bo"] { unowned.holdings.remove(("w", owner)) }
  expect broken_rule(unowned, "lib", librarian, db => db.works.remove("w"))
    == "a listed volume stays in the catalog"
}

test "a work can grow while it's being settled, but can't lose a volume that was agreed on" {
  before = settling(each(:pricing, :choosing, :handover))
  expect broken_rule(before, "lib", librarian, db => db.works.put("w", work_of(5))) is none
  expect broken_rule(before, "lib", librarian, db => db.works.put("w", work_of(3)))
    == "a listed volume stays in the catalog"
}

test "a holding is in one settlement at a time, and stays as it is" {
  var busy = settling(:pricing)
  put(edit busy, "t", settlement_at(:invited))
  expect broken_rule(busy, "bo", db => put(edit db, "t", settlement_at(:pricing))) is not none
  expect broken_rule(busy, "ann", db => shelve(edit db, "ann", [1])) is not none
  expect broken_rule(busy, "ann", db => bind_holdings(edit db, none)) is not none
  expect broken_rule(settling(:invited), "bo", db => put(edit db, "s", settlement_at(:pricing)))
    == "a holding is in one settlement at a time, and stays as it is"
}

// Only another release could have saved such rows.
test "a settlement is of a cataloged work" {
  var before = settling(:pricing)
  before.works.remove("w")
  expect broken_rule(before, "ann", db => put(edit db, "s", settlement_at(:choosing)))
    == "a settlement is of a cataloged work"
}

test "a settlement's shelves match, and its sale adds up" {
  (before, saved) = damaged(it => match each(1, 2, 3) {
    1 => it.terms.namer.listing.volumes = [2]
    2 => it.terms.namer.listing.volumes = [1, 2, 5]
    else => it.offer = offer_of(31)
  })

  paid = Settlement { ..saved, payment_came_at: start }
  expect broken_rule(before, "ann", db => put(edit db, "s", paid))
    == "a settlement's shelves match, and its sale adds up"
}
