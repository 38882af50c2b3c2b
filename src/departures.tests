// A settlement whose other party has been disabled.
import test_tabs { BrowserTab, css }
import server/scenarios { checkpoint, set_peer, wait }
import ./account { joined, signed_in }
import ./catalog { Details }
import ./helpers {
  Pair, agreed, badges, cancel_as_admin, cataloged, chosen, confirm, glossary, glossary_pair,
  handover, invite, listing_of, mail_after, mail_to, owner_of, priced, sell, shelve, statuses,
  switch_account,
}
import ./main { play }
import ./moves
import ./settlements
import ./messages
import ./referrals
import ./shelves

with scenarios, test_tabs

const left = "They have left"
const pay = "Pay, and confirm the volumes"

const warning =
  "bo has left the board, and can't sign in or read messages. Don't send them money or books."

fn warnings(tab: BrowserTab) -> List<Text> { tab.texts(css(".departure")) }

test "a buyer is mailed and warned that the seller has left, until he's enabled" {
  play(() => {
    (Pair { ann, .. }, id) = handover()
    tab = ann.open_tab("/settlements/{id}")
    expect mail_after("ann", () => switch_account("bo", is_disabled: true))
      == ["Glossary, with bo | {left}. |  | https://app.example/settlements/{id}"]
    expect badges(ann) == [left, left]
    expect warnings(tab) == ["{warning} You can ask a librarian for help, below."]

    tab.type("Message to bo", "Are you there?")
    tab.click("Send")
    expect tab.texts(css(".message p")) == ["Are you there?"]
    tab.click("Is something stuck? Ask a librarian")
    tab.type("What has gone wrong?", "He has left.")
    tab.click("Ask for help")
    expect warnings(tab) == ["{warning} A librarian has been asked for help."]

    expect mail_after("ann", () => switch_account("bo", is_disabled: false)).is_empty()
    expect warnings(tab).is_empty() and badges(ann) == [pay, pay]
  })
}

fn work_titled(title: Str) -> Text {
  cataloged(Details { title, language: "Latin", volume_count: 8 })
}

test "only a partner in a settlement that's under way is told, and can call it off" {
  play(() => {
    (work, invited, sold) = (glossary(), work_titled("Lexicon"), work_titled("Thesaurus"))
    (ann, cy, di) = (
      owner_of("ann", work, [1, 2, 3]),
      owner_of("cy", invited, [1, 2, 3]),
      owner_of("di", sold, [1, 2, 3]),
    )
    bo = joined("bo")
    for each_work in [copy work, copy invited, copy sold] { shelve(bo, each_work, [4, 5, 6, 7, 8]) }
    id = agreed(ann, work, bo)
    _ = invite(cy, invited, "bo")
    sale = agreed(di, sold, bo)
    di.send(Server.moves.name_price(sale, 40))
    sell(bo, di, sale)

    // Two others are settling the same work.
    _ = agreed(owner_of("ed", work, [1, 2]), work, owner_of("flo", work, [3, 4]))

    wait(10s)
    since = checkpoint()
    switch_account("bo", is_disabled: true)
    expect mail_to("ann", since).size == 1 and since.outgoing_calls("MAIL").size == 1

    tab = ann.open_tab("/settlements/{id}")
    expect warnings(tab) == ["{warning} You can call this off, below."]
    tab.click("Call it off")
    tab.click("Yes, call it off")
    expect warnings(tab).is_empty() and badges(ann) == ["Called off"]
    expect badges(di) == ["Bought"] and warnings(di.open_tab("/settlements/{sale}")).is_empty()
  })
}

// Takes this many of a sale's steps, of which the last is one party's confirmation. Returns the id.
fn advance(pair: Pair, steps: Int) -> Text {
  id = match steps {
    0 => pair.agree()
    1 => priced(pair, price: 40)
    else => chosen(pair)
  }

  if steps >= 3 { confirm(each(pair.ann, pair.bo), id) }
  id
}

test "whoever leaves, at whatever stage, the other is told once and keeps every move" {
  play(() => {
    pair = glossary_pair()
    (Pair { work, ann, bo }, id) = (pair, advance(pair, steps: each(0..=3)))
    (party, name, leaver) = if each(true, false) { (ann, "ann", "bo") } else { (bo, "bo", "ann") }
    (usual, moves) = (statuses(party), party.send(Server.settlements.one(id)).moves)
    mails = mail_after(name, () => {
      for _ in 0..2 { switch_account(leaver, is_disabled: true) }
    })

    expect mails.size == 1 and mails[0].contains("| {left}. |")
    expect statuses(party) == [if usual[0].starts_with("! ") { "! {left}" } else { left }]
    shown = party.send(Server.settlements.one(id))
    expect shown.moves == moves and shown.has_partner_left and shown.obstacle is none
    expect party.open_tab("/settlements/{id}").count(css(".departure")) == 1
    expect party.open_tab("/works/{work}").has_text(css(".alert"), "reserved for your settlement")

    expect mail_after(name, () => switch_account(leaver, is_disabled: false)).is_empty()
    expect statuses(party) == usual
  })
}

test "a mail that's held up until the account is enabled again isn't sent" {
  play(() => {
    _ = handover()
    mails = mail_after("ann", () => {
      set_peer("smtp", :down)
      for is_disabled in [true, false] { switch_account("bo", is_disabled) }
      set_peer("smtp", :ok)
      wait(1h)
    })

    expect mails.is_empty()
  })
}

test "each of a leaver's partners is mailed about their own settlement" {
  play(() => {
    ((Pair { bo, .. }, first), work) = (handover(), work_titled("Lexicon"))
    shelve(bo, work, [4, 5])
    second = agreed(owner_of("cy", work, [1, 2]), work, bo)
    (name, id) = if each(true, false) { ("ann", first) } else { ("cy", second) }
    mails = mail_after(name, () => switch_account("bo", is_disabled: true))
    expect mails.size == 1 and mails[0].ends_with("/settlements/{id}")
  })
}

test "an invitation from someone who has left can be declined, but not accepted until he's back" {
  play(() => {
    Pair { work, ann, bo } = glossary_pair()
    id = invite(bo, work, "ann")
    expect mail_after("ann", () => switch_account("bo", is_disabled: true)).is_empty()
    tab = ann.open_tab("/settlements/{id}")
    expect tab.texts(css(".alert")) == ["bo has left the board."]
    expect not ann.send(Server.settlements.mine())[0].has_partner_left
    expect tab.is_visible("Decline") and not tab.is_visible("Accept")
    expect badges(ann) == [left] and ann.open_tab("/").count(css(".your-move")) == 0

    switch_account("bo", is_disabled: false)
    tab.reload()
    expect tab.is_visible("Accept")
    expect badges(ann) == ["Answer the invitation", "Answer the invitation"]
  })
}

test "a librarian cancels for someone whose partner has left, and he's never mailed of it" {
  play(() => {
    (Pair { work, ann, .. }, id) = handover()
    ann.send(Server.moves.confirm_volumes(id))
    wait(10s)
    since = checkpoint()
    switch_account("bo", is_disabled: true)
    ann.send(Server.messages.send(id, "Where do I pay?"))
    ann.send(Server.referrals.ask(id, "He has left."))
    tab = ann.open_tab("/settlements/{id}")
    expect warnings(tab).size == 1

    mails = mail_after("ann", () => cancel_as_admin(id))
    expect mails.size == 1 and mails[0].contains("| Canceled by a librarian. |")
    expect badges(ann) == ["Canceled by a librarian"] and warnings(tab).is_empty()
    expect listing_of(ann, work).volumes == [1, 2, 3, 4, 5, 6, 7, 8]
    tab.close()

    wait(1h)
    switch_account("bo", is_disabled: false)
    bo = signed_in("bo")
    expect bo.send(Server.shelves.mine()).is_empty()
    bos = bo.open_tab("/settlements/{id}")
    expect bos.texts(css(".message p")) == ["Where do I pay?"]
    bos.close()
    wait(24h)
    expect mail_to("bo", since).is_empty()
  })
}
