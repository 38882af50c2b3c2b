// What earlier releases left behind: their data, which still opens, and their open tabs.
//
// A scene saved each old store, on Monday at 09:00. Its number is that of its types in saved/.
import test_tabs { css }
import server/scenarios { wait }
import ./account { signed_in }
import ./catalog { Details }
import ./helpers {
  Pair, cancel_as_admin, disputed, listing_of, matched_pair, outcome_of, record, revise, statuses,
}
import ./invitations
import ./main { play, play_on }
import ./shelves
import ./messages
import ./moves
import ./settlements

with scenarios

// Starts the server on an old store, once it's this old. By the default age its calls' idempotency
// keys have expired, which matters since each scene uses the same.
fn play_on_store(store: [(Str, [u8])], age: Duration = 120h, scene: fn()) {
  [(_, first), (_, second)] = store else panic("a store has two files")
  play_on([("data/state.0", first), ("data/state.1", second)], () => {
    wait(age)
    scene()
  })
}

// ## Before an invitation saved its title or shared addresses

// It has four works of 6 volumes, each in the edition "2nd, 1989". Ann has 1–4 of each and Bo has
// 4–6, and she has invited him to settle each. A work's title says how far that got:
// - Invited: he hasn't answered.
// - Priced: he accepted, and she named €40.
// - Delivered: he then sold, she confirmed the volumes, and he asked for help.
// - Canceled: the admin then canceled it.
const store_0002 = embed "old_store/"

// Gives the scene the pair who are settling the work with this title, and their settlement's id.
fn play_old_settlement(title: Str, scene: fn(Pair, Str)) {
  play_on_store(store_0002, () => {
    (ann, bo) = (signed_in("ann"), signed_in("bo"))
    listed = ann.send(Server.settlements.mine())
    found = listed.first_where(it => it.title == title) else panic("no work has that title")
    scene(Pair { work: found.work_id, ann, bo }, found.id)
  })
}

test "an old settlement that has a price goes on to its sale" {
  play_old_settlement("Priced", (pair, id) => {
    Pair { work, ann, bo } = pair
    expect bo.send(Server.settlements.one(id)).offer?.price == 40
    bo.send(Server.moves.choose(id, :sell))
    ann.send(Server.moves.confirm_volumes(id))
    bo.send(Server.moves.confirm_payment(id))
    expect outcome_of(ann, id) == :completed
    expect listing_of(ann, work).volumes == [1, 2, 3, 4, 5, 6]
    expect listing_of(bo, work).volumes == [4]
  })
}

test "an old settlement or invitation goes on showing the catalog's entry" with test_tabs {
  title = each("Invited", "Priced", "Canceled")
  play_old_settlement(title, (pair, id) => {
    tab = pair.bo.open_tab("/settlements/{id}")
    expect tab.texts(css("h1, h1 + p")) == [title, "2nd, 1989"]
    revise(pair.work, was => Details { ..was, title: "Dialect Words", edition: "Reprint, 1961" })
    if title == "Invited" { pair.bo.send(Server.invitations.accept(id)) }
    tab.reload()
    expect tab.texts(css("h1, h1 + p")) == ["Dialect Words", "Reprint, 1961"]
    expect tab.count(css(".revised")) == 0
    expect pair.ann.send(Server.settlements.mine()).any(it => it.title == "Dialect Words")
  })
}

test "an old settlement or invitation shows no address, and promises none" with test_tabs {
  title = each("Invited", "Priced", "Canceled")
  play_old_settlement(title, (pair, id) => {
    bo = pair.bo.open_tab("/settlements/{id}")
    expect bo.count(css(".disclosure")) == 0
    if title == "Invited" { bo.click("Accept") }
    ann = pair.ann.open_tab("/settlements/{id}")
    expect ann.count(css(".steps .done")) > 0
    expect not ann.received_text().contains("bo@") and not bo.received_text().contains("ann@")
  })
}

test "an old cancellation moves no shelf, though the buyer had confirmed" with test_tabs {
  play_old_settlement("Canceled", (pair, id) => {
    expect listing_of(pair.ann, pair.work).volumes == [1, 2, 3, 4]
    expect listing_of(pair.bo, pair.work).volumes == [4, 5, 6]
    expect pair.bo.open_tab("/settlements/{id}")
      .has_text(css(".panel"), "Both shelves were left as they were listed.")
    pair.bo.send(Server.messages.send(id, "Please send them back."))
  })
}

test "an old settlement that's canceled now moves the shelves, as a new one does" {
  play_old_settlement("Delivered", (pair, id) => {
    cancel_as_admin(id)
    expect listing_of(pair.ann, pair.work).volumes == [1, 2, 3, 4, 5, 6]
    expect listing_of(pair.bo, pair.work).volumes == [4]
  })
}

test "an old confirmation gets no new 48 hours from the upgrade" {
  play_old_settlement("Delivered", (pair, id) => {
    expect pair.ann.send(Server.moves.take_back(id)) fails e and e.message.contains("too late")
  })
}

// ## Before partial matches

// Of a work's 8 volumes, Ann has 1–3, Bo has 3–6 and Flo has 4–8. Ann has named €40 in a settlement
// with Flo, who hasn't chosen.
const store_0003 = embed "old_store_0003/"

test "a settlement from before partial matches goes on to a complete set" with test_tabs {
  play_on_store(store_0003, () => {
    (ann, flo) = (signed_in("ann"), signed_in("flo"))
    summary = copy ann.send(Server.settlements.mine())[0]
    tab = flo.open_tab("/settlements/{summary.id}")
    expect tab.count(css(".gaps, .finishers")) == 0 and not summary.is_partial
    for name in ["ann", "bo", "flo", "admin"] {
      expect not signed_in(name).send(Server.account.wants_complete_sets_only())
    }

    tab.click("Sell mine")
    expect tab.has_text(css("dialog"), "Sell volumes 4–8 for €200.00?")
    tab.click("Sell")
    ann.send(Server.moves.confirm_volumes(summary.id))
    flo.send(Server.moves.confirm_payment(summary.id))
    expect listing_of(ann, summary.work_id).volumes == [1, 2, 3, 4, 5, 6, 7, 8]
  })
}

// ## Before a confirmation could be taken back

// Of a work's 8 volumes, Bo has sold Ann 4–8 for €200. She has confirmed the volumes, and he hasn't
// confirmed the payment.
const store_0004 = embed "old_store_0004/"

test "a confirmation from before taking back is in the Record as it was, and can be taken back"
    with test_tabs {
  play_on_store(store_0004, age: 1h, () => {
    ann = signed_in("ann")
    tab = ann.open_tab("/settlements/{ann.send(Server.settlements.mine())[0].id}")
    expect record(tab) == [
      "You sent the invitation.",
      "bo accepted.",
      "You named €40.00 a volume.",
      "bo chose to sell volumes 4–8 for €200.00.",
      "You received the volumes.",
    ]
    expect tab.texts(css(".record small")) == List.filled(5, Text("Mar 1, 2027, 9:00 AM"))

    expect tab.has_text(css(".take-back"), "until Wednesday, March 3, 2027 at 9:00 AM")
    tab.click("Take back my confirmation")
    tab.click("Take it back")
    expect record(tab)[4..]
      == ["You received the volumes.", "You took back the confirmation of the volumes."]
    expect statuses(ann) == ["! Pay, and confirm the volumes"]
  })
}

// ## Before a sale cleared the buyer's Condition, or punctuation was ignored in the catalog

// The English Dialect Dictionary is there twice: Cy owns it as "1898–1905", and Di as "1898-1905".
// Bo has sold Ann 4–6 of the Glossary, which he had as "Water damage", and she has 1–6 as "Mint,
// unopened".
const store_0005 = embed "old_store_0005/"

test "twins that are already saved keep their owners, and either can be edited" {
  play_on_store(store_0005, () => {
    (name, years) = each(("cy", "1898–1905"), ("di", "1898-1905"))
    owner = signed_in(name)
    work = copy owner.send(Server.shelves.mine())[0].work
    expect work.edition == "Joseph Wright. London, {years}"
    revise(work.id, was => Details { ..was, language: "English dialects" })
    expect owner.send(Server.catalog.one(work.id)).language == "English dialects"
    expect owner.send(Server.catalog.list()).count(it => it.title == work.title) == 2

    // Once it has been told apart, it can't become a twin again.
    revise(work.id, was => Details { ..was, edition: "Reprint, 1961" })
    expect revise(work.id, was => Details { ..was, edition: work.edition }) fails e
      and e.message == "That edition is already in the catalog."
  })
}

test "a shelf that an earlier release moved keeps its Condition" {
  play_on_store(store_0005, () => {
    ann = signed_in("ann")
    sale = ann.send(Server.settlements.one(ann.send(Server.settlements.mine())[0].id))
    expect not sale.needs_description
    listing = copy ann.send(Server.shelves.mine())[0].listing
    expect listing.volumes == [1, 2, 3, 4, 5, 6] and listing.condition == "Mint, unopened"
  })
}

// ## Old tabs

// The names that `ShownSettlement` has given up, each so that the tabs which expect it would
// reload, and the names that took their place. A comment says what such a tab would otherwise get
// wrong.
const retired_names: List<(Text, Text)> = [
  ("volume_count", "agreed_count"),  // It would offer each move with no gaps and the wrong totals.
  ("volumes_came_at", "volumes_confirmed_at"),  // Its Record would drop what was taken back.
  ("answer_by", "choose_by"),  // It wouldn't say that the partner has left.
]

// A reply leaves out a field that's none, so this settlement has gone far enough to have them all.
test "an old tab can't read a settlement that it would show wrongly" {
  play(() => {
    pair = matched_pair()
    id = disputed(pair)
    pair.ann.send(Server.moves.confirm_volumes(id))
    reply = pair.bo.post_call(Server.settlements.one(id))
    expect reply.int_at("agreed_count") == 6 and reply.int_at("cataloged.volume_count") == 6
    for (retired, current) in retired_names {
      in_catalog = if retired == "volume_count" { 1 } else { 0 }
      expect reply.contains(current)
      expect reply.body.split_text(retired).list().size - 1 == in_catalog
    }
  })
}
