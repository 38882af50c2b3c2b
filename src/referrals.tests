import calls { Edit }
import tasks
import test_tabs { css }
import server/scenarios { TestClient, move_clock, wait }
import ./account { joined, signed_in }
import ./catalog { Details }
import ./helpers {
  Pair, agreed, cancel_as_admin, disputed, glossary_pair, invite, last_move, listing_of,
  matched_pair, outcome_of, owner_of, pairing, priced, record, shelve, switch_account,
}
import ./invitations
import ./main { play }
import ./moves
import ./people { invited }
import ./board
import ./messages
import ./settlements

with scenarios

test "a party asks for help, and a librarian cancels the settlement" with test_tabs {
  play(() => {
    (pair, (librarian, _)) = (matched_pair(), invited("lib", :librarian))
    id = priced(pair)
    if each(true, false) { pair.bo.send(Server.moves.choose(id, :buy)) }
    ann = pair.ann.open_tab("/settlements/{id}")
    ann.click("Is something stuck? Ask a librarian")
    ann.type("What has gone wrong?", "He has stopped answering.")
    ann.click("Ask for help")
    expect ann.is_visible("You asked a librarian for help")
      and not ann.is_visible("Cancel the settlement")

    desk = librarian.open_tab("/requests")
    expect desk.texts(css(".parties")) == ["From ann, who is settling with bo"]
    expect desk.texts(css("nav .badge")) == ["1"]
    desk.click("English Dialect Dictionary")
    expect desk.is_visible("He has stopped answering.")
      and record(desk)[2] == "ann named €12.50 a volume."
    expect desk.count(css(".panel button")) == 0 and not desk.has_text(css(".panel"), "You")
    desk.type("Why are you canceling it?", "He has moved away.")
    desk.click("Cancel the settlement")
    desk.visit("/requests")
    expect desk.is_visible("Nobody needs help")

    wait(4s)
    expect ann.texts(css(".panel h2")) == ["A librarian canceled it."]
      and ann.is_visible("He has moved away.")
    expect listing_of(pair.bo, pair.work).volumes == [4, 5, 6]
    shelve(pair.ann, pair.work, [1])
  })
}

test "only a librarian cancels, only when asked, and only on what they saw" {
  play(() => {
    (pair, admin, cy) = (matched_pair(), signed_in("admin"), joined("cy"))
    id = priced(pair)
    seen = last_move(pair.ann, id)
    expect admin.send(Server.referrals.cancel(id, seen, "Why not")) fails e and e.kind is :not_found
    expect cy.send(Server.referrals.ask(id, "Nosy")) fails e and e.kind is :not_found

    pair.ann.send(Server.referrals.ask(id, "No answer"))
    expect pair.bo.send(Server.referrals.ask(id, "Again")) fails e
      and e.message.contains("already been asked")
    expect pair.ann.send(Server.referrals.cancel(id, seen, "Mine")) fails e and e.kind is :forbidden
    expect cy.send(Server.settlements.one(id)) fails e and e.kind is :not_found
    expect admin.send(Server.moves.choose(id, :buy)) fails e and e.kind is :not_found

    before_his_answer = last_move(admin, id)
    wait(1m)
    pair.bo.send(Server.moves.choose(id, :buy))
    expect admin.send(Server.referrals.cancel(id, before_his_answer, "No answer")) fails e
      and e.code == "changed_elsewhere"
    admin.send(Server.referrals.cancel(id, last_move(admin, id), "Both asked me to"))
    expect admin.send(Server.referrals.cancel(id, last_move(admin, id), "Twice")) fails e
      and e.message.contains("has ended")
  })
}

test "a cancellation after the buyer has confirmed the volumes moves both shelves" {
  play(() => {
    pair = matched_pair()
    Pair { work, ann, bo } = pair
    (cy, has_spare) = (owner_of("cy", work, [1, 2, 3, 4]), each(true, false))
    if not has_spare { shelve(bo, work, [5, 6]) }
    id = disputed(pair)
    ann.send(Server.moves.confirm_volumes(id))
    cancel_as_admin(id)

    expect outcome_of(ann, id) == :canceled_delivered("Stuck")
    summary = copy bo.send(Server.settlements.mine())[0]
    expect summary.status == "Canceled by a librarian" and not summary.is_completed
    expect summary.total == 80
    expect listing_of(ann, work).volumes == [1, 2, 3, 4, 5, 6]
    expect listing_of(bo, work).volumes == if has_spare { [4] } else { [] }
    owners = cy.send(Server.board.other_owners(work))
    expect not owners.any(owner => owner.is_match)
    expect owners.any(owner => owner.name == "bo") == has_spare
  })
}

test "a cancellation after the payment alone leaves both shelves as they were" {
  play(() => {
    pair = matched_pair()
    id = disputed(pair)
    pair.bo.send(Server.moves.confirm_payment(id))
    cancel_as_admin(id)
    expect listing_of(pair.ann, pair.work).volumes == [1, 2, 3, 4]
    expect listing_of(pair.bo, pair.work).volumes == [4, 5, 6]
  })
}

test "the librarian is told what canceling will do, and both parties what it did" with test_tabs {
  play(() => {
    pair = matched_pair()
    (id, has_come) = (disputed(pair), each(true, false))
    if has_come { pair.ann.send(Server.moves.confirm_volumes(id)) }
    desk = signed_in("admin").open_tab("/settlements/{id}")
    expect desk.texts(css(".consequence"))[0]
      == if has_come {
        "ann has received volumes 5–6, so canceling will change both shelves as in the sale."
      } else {
        "Nobody has confirmed receiving any volumes, so canceling will leave both shelves as they were listed."
      }

    desk.type("Why are you canceling it?", "Stuck")
    desk.click("Cancel the settlement")
    for (party, buyer, partner) in [(copy pair.ann, "You", "bo"), (copy pair.bo, "ann", "ann")] {
      tab = party.open_tab("/settlements/{id}")
      done = if has_come {
        "{buyer} had received volumes 5–6, so both shelves were changed as in the sale."
      } else {
        "Both shelves were left as they were listed."
      }

      expect tab.texts(css(".panel h2")) == ["A librarian canceled it."]
      expect tab.texts(css(".aftermath"))
        == ["{done} If the books are elsewhere, correct your own shelf."]
      expect tab.count(css(".steps .done")) == 3 and tab.is_visible("Message to {partner}")
    }
  })
}

test "a cancellation is stopped by a confirmation that the librarian hasn't seen, whatever its time" {
  play(() => {
    (pair, admin) = (matched_pair(), signed_in("admin"))
    id = disputed(pair)
    seen = last_move(admin, id)
    move_clock(each(1s, -1s))
    pair.ann.send(Server.moves.confirm_volumes(id))
    expect admin.send(Server.referrals.cancel(id, seen, "Never sent")) fails e
      and e.code == "changed_elsewhere"
  })
}

test "of a confirmation and a cancellation that arrive together, just one counts" {
  play(() => {
    (pair, admin) = (matched_pair(), signed_in("admin"))
    id = disputed(pair)
    seen = last_move(admin, id)
    replies = simulate(only: [], () => tasks.map_index(2, i => {
      if i == 0 {
        pair.ann.post_call(Server.moves.confirm_volumes(id))
      } else {
        admin.post_call(Server.referrals.cancel(id, seen, "Never sent"))
      }
    }))

    expect replies.count(reply => reply.status() == 200) == 1
    expect listing_of(pair.ann, pair.work).volumes == [1, 2, 3, 4]
  })
}

test "the two go on writing after any cancellation, and the librarian can't read it" {
  play(() => {
    pair = matched_pair()
    id = disputed(pair)
    if each(true, false) {
      pair.ann.send(Server.moves.confirm_volumes(id))
    } else {
      pair.bo.send(Server.moves.confirm_payment(id))
    }

    cancel_as_admin(id)
    pair.bo.send(Server.messages.send(id, "Please send them back."))
    pair.ann.send(Server.messages.send(id, "I will."))
    expect pair.bo.send(Server.messages.list(id)).size == 2
    expect signed_in("admin").send(Server.messages.list(id)) fails e and e.kind is :not_found
  })
}

// Ann has agreed to settle with a librarian, who will name the price. Returns them and its id.
fn librarian_partner(pair: Pair) -> (TestClient, Text) {
  (librarian, _) = invited("lib", :librarian)
  shelve(librarian, pair.work, [5, 6])
  id = invite(librarian, pair.work, "ann")
  pair.ann.send(Server.invitations.accept(id))
  (librarian, id)
}

test "a librarian can't cancel their own settlement" {
  play(() => {
    (librarian, id) = librarian_partner(matched_pair())
    librarian.send(Server.moves.name_price(id, 5))
    librarian.send(Server.referrals.ask(id, "I regret my price"))

    expect librarian.send(Server.referrals.waiting()).is_empty()
    expect librarian.send(Server.referrals.cancel(id, last_move(librarian, id), "Regret")) fails e
      and e.message == "This is your own settlement, so another librarian has to decide."
  })
}

test "a librarian can't lock their partner out of a settlement, but can disable anyone else" {
  play(() => {
    pair = matched_pair()
    (librarian, id) = librarian_partner(pair)
    is_priced = each(true, false)
    if is_priced { librarian.send(Server.moves.name_price(id, 5)) }

    ann_id = pairing(librarian, pair.work, "ann").partner_id
    expect librarian.send(Server.people.set_disabled(ann_id, true)) fails e
      and e.message == "You're in a settlement with them, so another librarian has to decide."
    expect pair.ann.send(Server.settlements.one(id)).moves.has(:choose) == is_priced
    librarian.send(Server.people.set_disabled(pairing(librarian, pair.work, "bo").partner_id, true))

    switch_account("ann", is_disabled: true)
    librarian.send(Server.people.set_disabled(ann_id, false))
    if is_priced { return }
    librarian.send(Server.moves.call_off(id))
    librarian.send(Server.people.set_disabled(ann_id, true))
  })
}

test "a librarian can't change which edition they're buying or selling, but another can" {
  play(() => {
    pair = matched_pair()
    (librarian, id) = librarian_partner(pair)
    librarian.send(Server.moves.name_price(id, 500))
    pair.ann.send(Server.moves.choose(id, :buy))

    was = librarian.send(Server.catalog.details(pair.work))
    reprint = Edit.of(
      was,
      each(
        Details { ..was, edition: "Paperback reprint" },
        Details { ..was, volume_count: 7, contents: "" },
      ),
    )
    expect librarian.send(Server.catalog.update(pair.work, reprint)) fails e
      and e.message == "You're settling this work, so another librarian has to change it."
    expect pair.ann.send(Server.settlements.one(id)).cataloged.edition == "Wright, 1898–1905"
    _ = signed_in("admin").send(Server.catalog.update(pair.work, reprint))
  })
}

test "a librarian has the oldest request first, and sees a price but can't answer it"
    with test_tabs {
  play(() => {
    pair = glossary_pair()
    (cy, di) = (owner_of("cy", pair.work, [1, 2, 3]), owner_of("di", pair.work, [4, 5, 6, 7, 8]))
    (anns, dis) = (priced(pair, price: 40), agreed(cy, pair.work, di))
    cy.send(Server.moves.name_price(dis, 10))
    di.send(Server.referrals.ask(dis, "Too cheap"))
    wait(1h)
    pair.ann.send(Server.referrals.ask(anns, "No answer"))

    desk = signed_in("admin").open_tab("/requests")
    expect desk.texts(css(".parties"))
      == ["From di, who is settling with cy", "From ann, who is settling with bo"]
    expect desk.texts(css("nav .badge")) == ["2"]
    desk.visit("/settlements/{anns}")
    expect desk.texts(css(".panel > *")) == [
      "ann has named €40.00 a volume, and bo has yet to choose",
      "ann may close the settlement from Mar 15, 2027, 9:00 AM.",
    ]
    expect desk.count(css(".panel button")) == 0

    cancel_as_admin(dis)
    desk.visit("/requests")
    expect desk.texts(css(".parties")) == ["From ann, who is settling with bo"]
  })
}
