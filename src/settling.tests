// Two people settle through the page, each in a tab of their own.
import test_tabs { css }
import server/scenarios { becomes_true, wait }
import ./account { joined_as }
import ./catalog { Details }
import ./helpers {
  Pair, cataloged, glossary_pair, invite, matched_pair, owner_of, priced, prospect, record, revise,
  shelve,
}
import ./invitations
import ./main { play }
import ./moves
import ./settlements

with scenarios, test_tabs

test "one invites the other to name the price, and both shelves are then reserved" {
  play(() => {
    pair = matched_pair()
    (ann, bo) = (pair.ann.open_tab("/works/{pair.work}"), pair.bo.open_tab("/"))
    ann.click("Invite bo")
    ann.click("bo names it, and I choose")
    ann.type("Currency", "Pounds sterling")
    expect ann.is_visible("If bo accepts, each of you will see the other's email address.")
    ann.click("Send the invitation")
    expect ann.is_visible("Waiting for bo to answer") and not ann.is_visible("Accept")

    wait(4s)
    bo.click(css(".your-move a"))
    expect bo.texts(css(".terms")) == [
      "You would name a price per volume, in GBP, and ann would choose whether to buy or sell at it.",
    ]
    expect bo.texts(css(".party strong")) == ["You", "ann"]
    expect bo.texts(css(".party .lacks")) == [", lacking volumes 1–3", ", lacking volumes 5–6"]
    expect bo.texts(css(".party .mine .owned")) == ["4", "5", "6"]
    expect bo.texts(css(".party .theirs .owned")) == ["1", "2", "3", "4"]
    expect bo.is_visible("Once this is accepted, each of you will see the other's email address.")
    bo.click("Accept")
    expect bo.texts(css(".partner")) == [
      "Your partner's email address is ann@example.com. If that isn't who you expected, call this off before the price is named.",
    ]
    expect bo.texts(css("[aria-current=step] .label")) == ["Name a price"]
    expect record(bo) == ["ann sent the invitation.", "You accepted."]

    ann.visit("/works/{pair.work}")
    expect not ann.is_visible("Edit") and not ann.is_visible("Invite bo")
    expect ann.has_text(css(".alert"), "reserved for your settlement with bo")
    cy = owner_of("cy", pair.work, [5, 6]).open_tab("/works/{pair.work}")
    expect cy.is_visible("In another settlement") and not cy.is_visible("Invite ann")
  })
}

test "an invitation is sent once, whatever the network does, and can be withdrawn" {
  play(() => {
    pair = matched_pair()
    tab = pair.ann.open_tab("/works/{pair.work}")
    tab.click("Invite bo")
    tab.set_network(each(:lost_request(1), :lost_reply(1), :repeat(5s)))
    tab.click("Send the invitation")
    wait(45s)
    expect pair.bo.send(Server.settlements.mine()).size == 1
    tab.set_network(:ok)
    tab.click("Withdraw the invitation")
    expect record(tab) == ["You sent the invitation.", "You withdrew the invitation."]
  })
}

test "someone who accepts just as the volumes change is told so, and can decline" {
  play(() => {
    pair = matched_pair()
    tab = pair.bo.open_tab("/settlements/{invite(pair.ann, pair.work, "bo")}")
    tab.set_network(:late_request(2s))
    tab.click("Accept")
    shelve(pair.ann, pair.work, [1, 2, 3])
    expect becomes_true(5s, () => tab.is_visible("The volumes have changed since this was sent."))

    tab.set_network(:ok)
    wait(5s)
    expect tab.has_text(css(".panel .alert"), "This is out of date")
      and not tab.is_visible("Accept")
    tab.click("Decline")
    expect record(tab) == ["ann sent the invitation.", "You declined the invitation."]
  })
}

test "someone who is invited is told when the catalog's entry has changed" {
  play(() => {
    pair = matched_pair()
    id = invite(pair.ann, pair.work, "bo")
    revise(pair.work, was => Details { ..was, edition: "" })
    tab = pair.bo.open_tab("/settlements/{id}")
    expect tab.has_text(css(".panel .alert"), "the catalog's entry has changed")
      and not tab.is_visible("Accept")
    expect tab.texts(css(".revised"))
      == ["The catalog now lists this work as English Dialect Dictionary, with no edition."]
  })
}

test "the namer sees both sides of a price before naming it" {
  play(() => {
    pair = matched_pair()
    id = pair.agree()
    (ann, bo) = (pair.ann.open_tab("/settlements/{id}"), pair.bo.open_tab("/settlements/{id}"))
    expect bo.is_visible("Waiting for ann to name a price") and not bo.is_visible("Buy theirs")

    ann.type("Price per volume", each("", "0", "cheap", "1,200"))
    ann.click("Name this price")
    expect ann.has_text(css("form"), "Enter a") and not ann.is_visible("Name it")

    ann.type("Price per volume", "1200,5")
    expect prospect(ann, "selling")
      == "If bo buys | You receive €3,601.50 | 3 volumes × €1,200.50 | You send volumes 1–3 to bo, and keep volume 4."
    expect prospect(ann, "buying")
      == "If bo sells | You pay €2,401.00 | 2 volumes × €1,200.50 | You get volumes 5–6 from bo, which completes your set."
    expect ann.texts(css(".selling .owned")) == ["4"]
      and ann.texts(css(".buying .bought")) == ["5", "6"]

    ann.click("Name this price")
    expect ann.has_text(css("dialog"), "You'll either receive €3,601.50 or pay €2,401.00.")
    ann.click("Name it")
    expect record(ann)[2] == "You named €1,200.50 a volume."
    wait(5s)
    expect not ann.has_text(css("body"), "may not have been saved")
    expect not ann.is_visible("Price per volume") and not ann.is_visible("Call it off")
    expect becomes_true(5s, () => bo.is_visible("Buy theirs"))
  })
}

test "the chooser sees both sides, and gets the one that they pick" {
  play(() => {
    pair = matched_pair()
    bo = pair.bo.open_tab("/settlements/{priced(pair)}")
    expect prospect(bo, "buying")
      == "If you buy | You pay €37.50 | 3 volumes × €12.50 | You get volumes 1–3 from ann, which completes your set."
    expect prospect(bo, "selling")
      == "If you sell | You receive €25.00 | 2 volumes × €12.50 | You send volumes 5–6 to ann, and keep volume 4."
    expect bo.has_text(css(".deadline"), "Mar 15, 2027")

    (button, verb, deal) = each(
      ("Buy theirs", "Buy", "volumes 1–3 for €37.50"),
      ("Sell mine", "Sell", "volumes 5–6 for €25.00"),
    )
    bo.click(button)
    expect bo.has_text(css("dialog"), "{verb} {deal}?")
    bo.click(verb)
    expect record(bo)[3] == "You chose to {verb.lower_ascii()} {deal}."
  })
}

// U+202E has a browser draw the rest of the line backward, so €10.99 would read as 99.01€.
test "the namer's name can't turn their price around" {
  play(() => {
    (pair, eve) = (matched_pair(), joined_as("eve", typed_name: "Eve\u{202e}"))
    shelve(eve, pair.work, [5, 6])
    id = invite(eve, pair.work, "ann")
    pair.ann.send(Server.invitations.accept(id))
    eve.send(Server.moves.name_price(id, 10.99))
    expect pair.ann.open_tab("/settlements/{id}").texts(css(".panel h2"))
      == ["Eve has named €10.99 a volume. Will you buy or sell?"]
  })
}

test "a call-off that's overtaken by the price is refused, and says why" {
  play(() => {
    pair = matched_pair()
    id = pair.agree()
    bo = pair.bo.open_tab("/settlements/{id}")
    bo.click("Call it off")
    bo.set_network(:late_request(2s))
    bo.click("Yes, call it off")
    pair.ann.send(Server.moves.name_price(id, 10))
    expect becomes_true(5s, () => bo.has_text(css("body"), "it's too late to call this off"))
  })
}

test "the namer is offered to close a price only once it's overdue" {
  play(() => {
    pair = matched_pair()
    address = "/settlements/{priced(pair)}"
    early = pair.ann.open_tab(address)
    expect not early.is_visible("Close it unanswered")
    early.close()

    wait(336h)
    late = pair.ann.open_tab(address)
    late.click("Close it unanswered")
    expect record(late)[3] == "You closed it, since the price went unanswered."
  })
}

test "each confirms what they receive, and their shelves then show the sale" {
  play(() => {
    pair = matched_pair()
    id = priced(pair)
    pair.bo.send(Server.moves.choose(id, :buy))
    (ann, bo) = (pair.ann.open_tab("/settlements/{id}"), pair.bo.open_tab("/settlements/{id}"))
    expect ann.is_visible("You sold 3 volumes to bo for €37.50")
    expect bo.is_visible("You bought 3 volumes from ann for €37.50")
    expect bo.texts(css(".exchange strong")) == ["The books: volumes 1–3", "The payment: €37.50"]
    expect bo.texts(css(".exchange small")) == ["From ann to you", "From you to ann"]
    expect bo.texts(css(".panel .bought .numeral")) == ["1", "2", "3"]
    expect not ann.is_visible("The volumes have come") and not bo.is_visible("The payment has come")

    ann.click("The payment has come")
    ann.click("Yes")
    expect ann.texts(css(".exchange .badge")) == ["Not received yet", "Received"]
    wait(4s)
    bo.click("The volumes have come")
    bo.click("Yes")
    expect bo.count(css(".steps .done")) == 4
    expect record(bo)[4..]
      == ["ann received the payment.", "You received the volumes.", "The volumes changed hands."]

    bo.click("Shelves")
    ann.click("Shelves")
    expect bo.is_visible("Your set of 6 is complete.")
    expect ann.is_visible("You have 1 of 6, and lack volumes 1–3, 5–6.")
  })
}

test "the longest work fits a phone, and its dearest sale adds up" {
  play(() => {
    work = cataloged(Details { title: "Thesaurus", language: "Latin", volume_count: 200 })
    pair = Pair {
      work,
      ann: owner_of("ann", work, List.filled_by(199, i => i + 1)),
      bo: owner_of("bo", work, [200]),
    }

    id = pair.agree()
    pair.ann.send(Server.moves.name_price(id, 100_000))
    revise(work, was => Details { ..was, title: "W".repeat(150), edition: "W".repeat(200) })
    bo = pair.bo.open_tab("/settlements/{id}")
    bo.resize(390, 800)
    expect bo.texts(css(".total")) == ["You pay €19,900,000.00", "You receive €100,000.00"]
    expect bo.has_text(css(".selling"), "You send volume 200 to ann, and keep no volumes.")
    expect not bo.overflows_horizontally(css("main"))
  })
}

test "a sale in francs goes on after each question that's turned down" {
  play(() => {
    pair = glossary_pair()
    ann = pair.ann.open_tab("/works/{pair.work}")
    ann.click("Invite bo")
    ann.type("Currency", "Swiss francs")
    ann.click("Send the invitation")
    id = copy pair.bo.send(Server.settlements.mine())[0].id
    pair.bo.send(Server.invitations.accept(id))

    ann.reload()
    ann.click("Call it off")
    ann.click("Go on with it")
    ann.type("Price per volume", "12,50")
    ann.click("Name this price")
    expect ann.texts(css("dialog"))[0].contains("You'll either receive CHF 37.50 or pay CHF 62.50.")
    ann.click("Name it")
    pair.bo.send(Server.moves.choose(id, :sell))

    ann.reload()
    ann.click("The volumes have come")
    ann.click("Not yet")
    wait(5s)
    expect ann.texts(css(".exchange .badge")) == ["Not received yet", "Not received yet"]
    expect record(ann).size == 4
    ann.visit("/settlements")
    expect ann.texts(css("tbody td"))[3] == "CHF 62.50"
  })
}
