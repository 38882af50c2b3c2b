// Taking back a confirmation of the volumes or the payment.
import tasks
import test_tabs { BrowserTab, css }
import server/scenarios {
  TestClient, becomes_true, checkpoint, kill, move_clock, set_peer, start, wait,
}
import ./account { joined, signed_in }
import ./helpers {
  Pair, cancel_as_admin, chosen, confirm, glossary_pair, handover, last_move, listing_of, mail_to,
  outcome_of, record, statuses,
}
import ./main { play }
import ./moves
import ./referrals
import ./settlements
import ./board

with scenarios

// Returns why their attempt is refused.
fn refusal(member: TestClient, id: Str) -> Text {
  member.send(Server.moves.take_back(id)) catch e { return e.message }
  panic("it was taken back")
}

test "a confirmation that was taken back doesn't count toward the sale, until it's made again"
    with test_tabs {
  play(() => {
    (Pair { work, ann, bo }, id) = handover()
    ann.send(Server.moves.confirm_volumes(id))
    expect statuses(ann) == ["Waiting for their confirmation"]
    wait(1h)
    ann.send(Server.moves.take_back(id))
    expect statuses(ann) == ["! Pay, and confirm the volumes"]

    bo.send(Server.moves.confirm_payment(id))
    expect listing_of(ann, work).volumes == [1, 2, 3]
    expect listing_of(bo, work).volumes == [4, 5, 6, 7, 8]

    wait(168h)
    ann.send(Server.moves.confirm_volumes(id))
    expect outcome_of(ann, id) == :completed
    expect listing_of(ann, work).volumes == [1, 2, 3, 4, 5, 6, 7, 8]
    expect ann.send(Server.board.other_owners(work)).is_empty()

    tab = bo.open_tab("/settlements/{id}")
    expect record(tab)[4..] == [
      "ann received the volumes.",
      "ann took back the confirmation of the volumes.",
      "You received the payment.",
      "ann received the volumes.",
      "The volumes changed hands.",
    ]
    expect tab.texts(css(".record small"))[4..8] == [
      "Mar 1, 2027, 9:00 AM",
      "Mar 1, 2027, 10:00 AM",
      "Mar 1, 2027, 10:00 AM",
      "Mar 8, 2027, 10:00 AM",
    ]
  })
}

test "nobody else takes back a confirmation, and a stranger can't tell that there is one" {
  play(() => {
    ((Pair { ann, bo, .. }, id), cy) = (handover(), joined("cy"))
    ann.send(Server.moves.confirm_volumes(id))
    expect signed_in("admin").send(Server.moves.take_back(id)) fails e and e.kind is :not_found
    ann.send(Server.referrals.ask(id, "One is missing."))
    expect refusal(bo, id) == "You have no confirmation to take back."
    expect refusal(signed_in("admin"), id) == "Only the person who confirmed can take it back."
    expect cy.send(Server.moves.take_back(id)) fails e and e.kind is :not_found
    expect refusal(cy, id) == refusal(cy, "no-such-settlement")
    expect ann.send(Server.settlements.one(id)).volumes_confirmed_at is not none
  })
}

test "nothing is taken back once the sale is complete or canceled, even within 48 hours" {
  play(() => {
    (Pair { work, ann, bo }, id) = handover()
    ann.send(Server.moves.confirm_volumes(id))
    ann.send(Server.referrals.ask(id, "Stuck"))
    if each(true, false) { bo.send(Server.moves.confirm_payment(id)) } else { cancel_as_admin(id) }
    for party in [copy ann, copy bo] {
      expect refusal(party, id) == "This has ended, so there's nothing more to do."
    }

    expect listing_of(ann, work).volumes == [1, 2, 3, 4, 5, 6, 7, 8]
  })
}

test "a cancellation is stopped by a taking back that the librarian hasn't seen" {
  play(() => {
    ((Pair { ann, bo, .. }, id), admin) = (handover(), signed_in("admin"))
    ann.send(Server.referrals.ask(id, "Stuck"))
    (party, saw_it_confirmed) = (if each(true, false) { ann } else { bo }, each(true, false))
    unconfirmed = last_move(admin, id)
    wait(1m)
    confirm(party, id)
    seen = if saw_it_confirmed { last_move(admin, id) } else { unconfirmed }
    wait(1m)
    party.send(Server.moves.take_back(id))
    expect admin.send(Server.referrals.cancel(id, seen, "Stuck")) fails e
      and e.code == "changed_elsewhere"
  })
}

test "a taking back that races the sale or a cancellation counts in full, or not at all" {
  play(() => {
    ((Pair { work, ann, bo }, id), admin) = (handover(), signed_in("admin"))
    ann.send(Server.moves.confirm_volumes(id))
    ann.send(Server.referrals.ask(id, "Stuck"))
    wait(1m)
    ending = if each(true, false) {
      bo.new_call(Server.moves.confirm_payment(id))
    } else {
      admin.new_call(Server.referrals.cancel(id, last_move(admin, id), "Stuck"))
    }

    calls = [ann.new_call(Server.moves.take_back(id)), ending]
    replies = simulate(only: [], () => tasks.map_index(2, i => calls[i].send()))
    is_taken_back = replies[0].status() == 200
    expect (outcome_of(ann, id) is none) == is_taken_back
    expect listing_of(ann, work).volumes.size == if is_taken_back { 3 } else { 8 }
  })
}

test "of two takings back that arrive together, just one counts" {
  play(() => {
    (Pair { bo, .. }, id) = handover()
    bo.send(Server.moves.confirm_payment(id))
    replies =
      simulate(only: [], () => tasks.map_index(2, _ => bo.post_call(Server.moves.take_back(id))))
    expect replies.map(reply => reply.status()).sorted() == [200, 403]
  })
}

// ## The settlement's screen

const button = "Take back my confirmation"

fn take_back(tab: BrowserTab) {
  tab.click(button)
  tab.click("Take it back")
}

test "the screen asks first, and both then see the volumes as not received yet" with test_tabs {
  play(() => {
    (pair, id) = handover()
    confirm(pair.ann, id)
    wait(1h)
    (ann, bo) = (pair.ann.open_tab("/settlements/{id}"), pair.bo.open_tab("/settlements/{id}"))
    expect not bo.is_visible(button) and ann.count(css("li:first-child .take-back")) == 1
    ann.click(button)
    expect ann.has_text(css("dialog"), "bo will be told. You can do this only once")
    ann.click("Let it stand")
    wait(4s)
    for tab in [ann, bo] {
      expect tab.texts(css(".exchange .badge")) == ["Received", "Not received yet"]
    }

    take_back(ann)
    wait(4s)
    for tab in [ann, bo] {
      expect tab.texts(css(".exchange .badge")) == ["Not received yet", "Not received yet"]
      expect not tab.is_visible(button)
    }

    expect ann.is_visible("The volumes have come")
    ann.visit("/settlements")
    expect ann.texts(css("tbody .badge")) == ["Pay, and confirm the volumes"]
  })
}

test "the screen gives the deadline, and the button goes when it comes" with test_tabs {
  play(() => {
    (Pair { bo, .. }, id) = handover()
    confirm(bo, id)
    wait(48h - 1m)
    tab = bo.open_tab("/settlements/{id}")
    expect tab.texts(css("li:last-child .take-back .deadline")) == [
      "You can do this until Wednesday, March 3, 2027 at 9:00 AM, unless the settlement ends first.",
    ]
    is_in_time = each(true, false)
    if is_in_time {
      take_back(tab)
    } else {
      wait(1m)
      expect refusal(bo, id) == "It's too late to take that back."
      expect becomes_true(3s, () => not tab.is_visible(button))
    }

    expect tab.texts(css(".exchange .badge"))[1]
      == if is_in_time { "Not received yet" } else { "Received" }
  })
}

test "a taking back that's overtaken by the sale is refused, and says why" with test_tabs {
  play(() => {
    (Pair { ann, bo, .. }, id) = handover()
    confirm(ann, id)
    tab = ann.open_tab("/settlements/{id}")
    tab.click(button)
    tab.set_network(:late_request(2s))
    tab.click("Take it back")
    confirm(bo, id)
    expect becomes_true(5s, () => tab.has_text(css("body"), "This has ended"))
  })
}

test "a confirmation is taken back once, whatever the network does" with test_tabs {
  play(() => {
    (Pair { ann, .. }, id) = handover()
    confirm(ann, id)
    tab = ann.open_tab("/settlements/{id}")
    tab.set_network(each(:lost_request(1), :lost_reply(1), :repeat(5s)))
    take_back(tab)
    wait(45s)
    expect record(tab)[4..]
      == ["You received the volumes.", "You took back the confirmation of the volumes."]
    expect not tab.has_text(css("body"), "only once")
  })
}

// ## The question before a confirmation

fn is_told(tab: BrowserTab, words: Str) -> Bool { tab.has_text(css("dialog"), words) }

test "they're told that they can take back their first confirmation, and not their second"
    with test_tabs {
  play(() => {
    (Pair { ann, bo, .. }, id) = handover()
    (party, partner, label) = if each(true, false) {
      (ann, "bo", "The volumes have come")
    } else {
      (bo, "ann", "The payment has come")
    }

    tab = party.open_tab("/settlements/{id}")
    tab.click(label)
    expect is_told(
      tab,
      "You can take this back within 48 hours, unless {partner} has confirmed too or a librarian has canceled by then.",
    )
    tab.click("Yes")
    wait(1s)
    take_back(tab)
    wait(1s)
    tab.click(label)
    expect is_told(tab, "You can't take this back, since you've already done so once.")
    tab.click("Yes")

    wait(1m)
    expect tab.count(css(".exchange .badge.success")) == 1 and not tab.is_visible(button)
    expect refusal(party, id) == "You can take back a confirmation only once."
  })
}

test "they're told that a confirmation is final just while the partner's stands" with test_tabs {
  play(() => {
    ((Pair { ann, bo, .. }, id), does_stand) = (handover(), each(true, false))
    confirm(bo, id)
    if not does_stand { bo.send(Server.moves.take_back(id)) }
    tab = ann.open_tab("/settlements/{id}")
    tab.click("The volumes have come")
    expect is_told(tab, "You can't take this back, since it completes the sale.") == does_stand
    expect is_told(tab, "You can take this back") == not does_stand
    tab.click("Yes")
    expect tab.is_visible(button) == not does_stand
  })
}

test "an open question closes when the partner's confirmation makes it untrue" with test_tabs {
  play(() => {
    (Pair { ann, bo, .. }, id) = handover()
    tab = ann.open_tab("/settlements/{id}")
    tab.click("The volumes have come")
    wait(5s)
    expect is_told(tab, "You can take this back")
    confirm(bo, id)
    wait(5s)
    expect not tab.is_visible("Yes") and outcome_of(ann, id) is none
    tab.click("The volumes have come")
    expect is_told(tab, "You can't take this back, since it completes the sale.")
  })
}

// ## The Record

test "a request stays open, and the librarian sees the taking back and cancels by it"
    with test_tabs {
  play(() => {
    pair = glossary_pair(bo_has: [3, 4, 5, 6])
    (Pair { work, ann, bo }, id) = (pair, chosen(pair))
    confirm(ann, id)
    ann.send(Server.referrals.ask(id, "One is missing."))
    ann.send(Server.moves.take_back(id))

    desk = signed_in("admin").open_tab("/requests")
    desk.click(css("a.covering"))
    expect record(desk)[3..] == [
      "bo chose to sell volumes 4–6 for €120.00.",
      "ann received the volumes.",
      "ann asked for a librarian's help.",
      "ann took back the confirmation of the volumes.",
    ]
    expect desk.texts(css(".consequence")) == [
      "ann took back the confirmation of the volumes, so canceling will leave both shelves as they were listed.",
    ]
    desk.type("Why are you canceling it?", "Stuck")
    desk.click("Cancel the settlement")
    expect outcome_of(ann, id) == :canceled("Stuck")
    expect listing_of(ann, work).volumes == [1, 2, 3]
    expect listing_of(bo, work).volumes == [3, 4, 5, 6]
  })
}

test "each can take one back, and all four entries outlast a restart" with test_tabs {
  play(() => {
    (Pair { work, ann, bo }, id) = handover()
    is_ann_first = each(true, false)
    for party in if is_ann_first { [copy ann, copy bo] } else { [copy bo, copy ann] } {
      confirm(party, id)
      party.send(Server.moves.take_back(id))
    }

    kill()
    start([])
    shown = ann.send(Server.settlements.one(id))
    expect shown.volumes_confirmed_at is none and shown.payment_confirmed_at is none
    tab = ann.open_tab("/settlements/{id}")
    expect tab.is_visible("You bought 5 volumes from bo for €200.00")
    hers: List<Text> = [
      "You received the volumes.",
      "You took back the confirmation of the volumes.",
    ]
    his: List<Text> = ["bo received the payment.", "bo took back the confirmation of the payment."]
    expect record(tab)[4..] == if is_ann_first { hers + his } else { his + hers }

    confirm(ann, id)
    confirm(bo, id)
    expect outcome_of(ann, id) == :completed and listing_of(ann, work).volumes.size == 8
  })
}

test "the Record stays in order when the server's clock is set back" with test_tabs {
  play(() => {
    ((Pair { ann, bo, .. }, id), step_back) = (handover(), each(-10s, -10m))
    wait(1h)
    confirm(bo, id)
    move_clock(step_back)
    bo.send(Server.moves.take_back(id))
    move_clock(step_back)
    confirm(ann, id)
    expect record(ann.open_tab("/settlements/{id}"))[4..] == [
      "bo received the payment.",
      "bo took back the confirmation of the payment.",
      "You received the volumes.",
    ]
  })
}

// ## The mail

test "the partner is mailed that a confirmation was taken back, with no price" {
  play(() => {
    (Pair { ann, bo, .. }, id) = handover()
    (name, partner, status) = each(
      ("ann", "bo", "Send, and confirm the payment."),
      ("bo", "ann", "Pay, and confirm the volumes."),
    )
    party = if name == "ann" { ann } else { bo }
    confirm(party, id)
    wait(1h)
    since = checkpoint()
    party.send(Server.moves.take_back(id))
    expect mail_to(partner, since).map(text => text.lines().join(" | ")) == [
      "Glossary, with {name} | Your partner took back a confirmation. | {status} |  | https://app.example/settlements/{id}",
    ]
    expect mail_to(name, since).is_empty()
  })
}

test "a mail that's held up still says so, though they've confirmed again by then" {
  play(() => {
    (Pair { ann, .. }, id) = handover()
    confirm(ann, id)
    wait(1m)
    since = checkpoint()
    set_peer("smtp", :down)
    ann.send(Server.moves.take_back(id))
    confirm(ann, id)
    wait(10s)
    kill()
    set_peer("smtp", :ok)
    start([])
    wait(1h)
    expect mail_to("bo", since).map(text => copy text.lines()[1]).sorted()
      == ["Delivered. Confirm the payment once it comes.", "Your partner took back a confirmation."]
  })
}

// ## Whatever the two do

type Pause = Int where 0 <= it <= 3

// Someone waits for that many days, and then tries to confirm, or to take that back.
data Attempt { days: Pause, is_ann: Bool, is_taking_back: Bool }

// One party in a slow model of the rules. `age` is their standing confirmation's, in days.
data Model { age: Int? = none, has_taken_back: Bool = false }

test "each attempt, the Record and a cancellation go as in a slow model" (attempts: [Attempt; 8])
    with test_tabs {
  set_time_limit(5m)
  play(() => {
    (Pair { work, ann, bo }, id) = handover()
    ann.send(Server.referrals.ask(id, "Stuck"))
    var models = [Model {}, Model {}], entries = List<Text>()
    for attempt in attempts {
      wait(24h * attempt.days + 1s)
      for edit model in models { model.age = model.age.map(age => age + attempt.days) }
      is_complete = models.all(model => model.age is not none)
      (party, name, what) = if attempt.is_ann {
        (copy ann, "ann", "the volumes")
      } else {
        (copy bo, "bo", "the payment")
      }

      edit own = models[if attempt.is_ann { 0 } else { 1 }]
      if attempt.is_taking_back {
        may = not is_complete and not own.has_taken_back and own.age is some(0 | 1)
        expect (party.send(Server.moves.take_back(id)) fails _) != may
        if not may { continue }
        own = Model { has_taken_back: true }
        entries.push("{name} took back the confirmation of {what}.")
      } else {
        expect (confirm(party, id) fails _) == (own.age is not none)
        if own.age is not none { continue }
        own.age = 0
        entries.push("{name} received {what}.")
      }
    }

    if models.all(model => model.age is not none) {
      entries.push("The volumes changed hands.")
    } else {
      cancel_as_admin(id)
      entries.push("A librarian canceled it.")
    }

    expect record(signed_in("admin").open_tab("/settlements/{id}"))[5..] == entries
    expect listing_of(ann, work).volumes.size == if models[0].age is none { 3 } else { 8 }
  })
}
