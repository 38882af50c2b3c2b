// Settlements between two people who would still lack some volumes together.
import calls { Seen }
import test_tabs { BrowserTab, css }
import server/scenarios { TestClient, checkpoint, kill, last_as_reply, start, wait }
import ../share/sale { Sale }
import ./account { joined_as, signed_in }
import ./catalog { Details }
import ./helpers {
  Circle, Pair, agreed, cancel_as_admin, cataloged, circle, glossary, glossary_pair, invite, listed,
  listing_of, mail_to, nobody, owner_of, priced, prospect, recount, sell, shelve, switch_account,
}
import ./invitations
import ./main { play }
import ./referrals
import ./shelves
import ./board
import ./messages
import ./moves
import ./settlements

with scenarios, test_tabs

fn shows_gaps(tab: BrowserTab, gaps: Str) -> Bool {
  tab.texts(css(".gaps")) == [
    "This settlement is partial. Of the 8 volumes, it leaves the buyer without volumes {gaps}.",
  ]
    and not tab.has_text(css("main"), "complete set")
    and not tab.has_text(css("main"), "completes")
}

test "nobody can invite someone who has all that they have, or has nothing more" {
  play(() => {
    Circle { work, ann, .. } = circle()
    expect invite(ann, work, each("di", "ed")) fails e
      and e.message == "To settle, each of you needs a volume that the other lacks."
  })
}

test "both see the gaps at each step, and the buyer gets just what the seller has" {
  play(() => {
    Circle { work, ann, bo, .. } = circle()
    anns = ann.open_tab("/works/{work}")
    anns.click("Invite bo")
    expect anns.texts(css("dialog hgroup p")) == [
      "This settlement would be partial. Whoever buys will still lack volumes 7–8. Either can back out until a price is named.",
    ]
    anns.click("Send the invitation")
    id = copy bo.send(Server.settlements.mine())[0].id
    bos = bo.open_tab("/settlements/{id}")
    expect shows_gaps(bos, "7–8") and bos.is_visible("Partial settlement with ann")
    bos.click("Accept")

    anns.reload()
    expect shows_gaps(anns, "7–8")
    anns.type("Price per volume", "40")
    anns.click("Name this price")
    expect anns.has_text(
      css("dialog"),
      "The buyer will still lack volumes 7–8. You'll either receive €80.00 or pay €120.00.",
    )
    anns.click("Name it")

    bos.reload()
    expect shows_gaps(bos, "7–8")
    expect prospect(bos, "buying")
      == "If you buy | You pay €80.00 | 2 volumes × €40.00 | You get volumes 1–2 from ann, and still lack volumes 7–8."
    expect prospect(bos, "selling")
      == "If you sell | You receive €120.00 | 3 volumes × €40.00 | You send volumes 4–6 to ann, and keep volume 3."
    bos.click("Sell mine")
    expect bos.has_text(css("dialog"), "Sell volumes 4–6 for €120.00?")
      and bos.has_text(css("dialog"), "The buyer will still lack volumes 7–8.")
    bos.click("Sell")

    ann.send(Server.moves.confirm_volumes(id))
    bo.send(Server.moves.confirm_payment(id))
    expect listing_of(ann, work).volumes == [1, 2, 3, 4, 5, 6]
      and listing_of(bo, work).volumes == [3]
    for tab in [anns, bos] {
      tab.reload()
      expect shows_gaps(tab, "7–8") and tab.count(css(".steps .done")) == 4
    }
  })
}

test "a cancellation after the volumes came moves just those that were sold" {
  play(() => {
    Circle { work, ann, bo, cy, .. } = circle()
    id = agreed(ann, work, cy)
    ann.send(Server.moves.name_price(id, 10.50))
    cy.send(Server.moves.choose(id, :buy))
    sale = (cy.send(Server.settlements.one(id)).deal else panic("he has chosen")).sale
    expect sale.volumes == [1, 2, 3] and sale.total == 31.50
    cy.send(Server.moves.confirm_volumes(id))
    ann.send(Server.referrals.ask(id, "Not paid"))

    desk = signed_in("admin").open_tab("/requests")
    expect desk.texts(css(".card .partial")) == ["Partial"]
    desk.click(css(".card a"))
    expect shows_gaps(desk, "4–5") and desk.is_visible("ann's partial settlement with cy")
    cancel_as_admin(id)
    expect listing_of(cy, work).volumes == [1, 2, 3, 6, 7, 8]
    expect not bo.send(Server.board.other_owners(work)).any(owner => owner.name == "ann")
  })
}

test "the catalog can fall below the agreed number of volumes, and the sale goes on as agreed" {
  play(() => {
    pair = glossary_pair(bo_has: [3, 4, 5, 6])
    (Pair { work, ann, bo }, id) = (pair, priced(pair, price: 40))
    expect recount(work, 5) fails e
      and e.message == "Someone has listed a volume with a higher number."
    recount(work, 6)
    expect shows_gaps(bo.open_tab("/settlements/{id}"), "7–8")
    sell(bo, ann, id)

    if each(false, true) {
      kill()
      start([])
    }

    tab = ann.open_tab("/settlements/{id}")
    expect shows_gaps(tab, "7–8") and tab.is_visible("You bought 3 volumes from bo for €120.00")
    expect tab.texts(css(".recounted"))
      == ["This settlement is for 8 volumes. The catalog now has 6."]
    expect tab.count(css(".next-step")) == 0
    tab.click("Shelves")
    expect tab.texts(css(".owned .numeral")) == ["1", "2", "3", "4", "5", "6"]
    expect tab.is_visible("Your set of 6 is complete.")
  })
}

test "two settlements make a set, and only the first is marked as partial" {
  play(() => {
    (Circle { work, ann, bo, cy, .. }, since) = (circle(), checkpoint())
    first = agreed(ann, work, bo)
    tab = ann.open_tab("/")
    expect tab.texts(css(".your-move .partial")) == ["Partial"]
    expect tab.texts(css(".cards .badge")) == ["In a partial settlement with bo"]
    tab.visit("/works/{work}")
    expect tab.is_visible("your partial settlement with bo")
    ann.send(Server.moves.name_price(first, 40))
    bo.send(Server.messages.send(first, "Hello"))
    sell(bo, ann, first)

    tab.visit("/settlements/{first}")
    expect tab.texts(css(".next-step h3")) == ["cy"]
    expect tab.texts(css(".stakes")) == ["You would buy volumes 7–8, or sell volumes 1–5."]
    expect bo.open_tab("/settlements/{first}").count(css(".next-step")) == 0
    tab.click("Invite cy")
    tab.click("Send the invitation")
    expect tab.is_visible("Waiting for cy to answer")

    second = copy cy.send(Server.settlements.mine())[0].id
    cy.send(Server.invitations.accept(second))
    tab.visit("/settlements/{first}")
    expect tab.texts(css(".next-step .end")) == ["Name the price"]
    ann.send(Server.moves.name_price(second, 50))
    sell(cy, ann, second)
    expect ann.send(Server.settlements.one(second)).deal?.sale
      == Sale { volumes: [7, 8], total: 100 }
    expect listing_of(ann, work).volumes == [1, 2, 3, 4, 5, 6, 7, 8]
      and listing_of(cy, work).volumes == [6]

    tab.visit("/settlements")
    expect tab.texts(css("tbody td")).chunks(5).map(row => row[..3].join(" | ")).list().sorted()
      == ["Glossary Partial | bo | Bought", "Glossary | cy | Bought"]
    tab.visit("/settlements/{first}")
    expect shows_gaps(tab, "7–8") and tab.count(css(".next-step")) == 0
    tab.visit("/settlements/{second}")
    expect tab.count(css(".gaps")) == 0 and tab.is_visible("One more complete set")

    headings = mail_to("ann", since).map(text => copy text.lines()[0])
    expect headings
      == List<Text>.filled(4, "Glossary, with bo (a partial settlement)")
        + List<Text>.filled(3, "Glossary, with cy")
    expect mail_to("bo", since)
      .all(text => text.starts_with("Glossary, with ann (a partial settlement)"))
    for (name, noun) in [("bo", "partial settlement"), ("cy", "settlement")] {
      latest = last_as_reply(since.outgoing_calls("MAIL {name}@example.com"))
      expect latest.header("subject").starts_with("Your {noun}: ")
    }
  })
}

test "a work's screen lists each partial match, with its stakes, its gaps and its finishers" {
  play(() => {
    Circle { work, ann, .. } = circle()
    tab = ann.open_tab("/works/{work}")
    expect tab.is_visible("No match yet")
    expect listed(tab) == [
      "bo: Could finish the set today: cy.",
      "cy: Could finish the set today: bo.",
      "abe: {nobody}",
    ]
    expect tab.texts(css(".stakes")) == [
      "You would buy volumes 4–6, or sell volumes 1–2.",
      "You would buy volumes 6–8, or sell volumes 1–3.",
      "You would buy volumes 5–7, or sell volumes 1, 3.",
    ]
    expect tab.texts(css(".gaps strong")) == ["volumes 7–8", "volumes 4–5", "volumes 4, 8"]
    expect tab.texts(css(".others strong")) == ["ed", "di"]
    expect tab.has_text(css(".partial-matches"), "isn't reserved or told, and has promised nothing")
  })
}

test "five partial matches and three finishers are shown, in order of name" {
  play(() => {
    work = glossary()
    ann = owner_of("ann", work, [1, 2, 3])
    for i, name in ["Zoe", "de Vries", "Émile", "Fay", "Cy"] {
      shelve(joined_as("owner{i}", typed_name: name), work, [7, 8])
    }

    _ = (owner_of("bo", work, [4, 5, 6]), owner_of("al", work, [4, 5, 7]))
    tab = ann.open_tab("/works/{work}")
    expect listed(tab)[0] == "bo: Could finish the set today: Cy, de Vries, Émile and 2 more."
    expect tab.texts(css(".match h3")) == ["bo", "Cy", "de Vries", "Émile", "Fay"]
    tab.click("Show 2 more")
    expect tab.texts(css(".match h3"))[5..] == ["Zoe", "al"]
      and not tab.has_text(css("main"), "Show ")
  })
}

// The badges on their first screen's shelves.
fn counts(member: TestClient) -> List<Text> { member.open_tab("/").texts(css(".cards .badge")) }

test "the first screen counts both kinds of match, apart from those who are in a settlement" {
  play(() => {
    Circle { work, ann, bo, cy, abe } = circle()
    expect counts(ann) == ["3 partial matches"]
    _ = agreed(cy, work, abe)
    expect counts(ann) == ["1 partial match"]
    tab = ann.open_tab("/works/{work}")
    expect listed(tab) == ["bo: {nobody}", "cy: Could finish the set today: bo.", "abe: {nobody}"]
    expect tab.texts(css(".match .end"))
      == ["Invite bo", "In another settlement", "In another settlement"]
    flo = owner_of("flo", work, [4, 5, 6, 7, 8])
    expect counts(ann) == ["1 person can complete it", "1 partial match"]
    _ = agreed(flo, work, bo)
    expect counts(ann).is_empty()
  })
}

fn finishers_of(member: TestClient, id: Str) -> List<Text> {
  member.open_tab("/settlements/{id}").texts(css(".finishers"))
}

test "an invitation keeps its gaps when its finisher goes, and can still be accepted" {
  play(() => {
    Circle { work, ann, bo, cy, .. } = circle()
    id = invite(ann, work, "bo")
    shelve(bo, work, [3, 4, 5, 6, 7])
    expect bo.send(Server.invitations.accept(id)) fails e and e.message.contains("have changed")
    expect shows_gaps(bo.open_tab("/settlements/{id}"), "7–8")

    // He has the gaps himself now, but isn't a third owner.
    shelve(bo, work, [3, 4, 5, 6, 7, 8])
    expect finishers_of(ann, id) == ["Could finish the set today: cy."]

    shelve(bo, work, [3, 4, 5, 6])
    cy.send(Server.shelves.remove(work, Seen.of(listing_of(cy, work))))
    tab = bo.open_tab("/settlements/{id}")
    expect shows_gaps(tab, "7–8") and tab.texts(css(".finishers")) == [nobody]
    tab.click("Accept")
    expect tab.is_visible("Waiting for ann to name a price")
  })
}

test "only the parties see the finishers, until there's a direction or an ending" {
  play(() => {
    (Circle { work, ann, bo, cy, .. }, since) = (circle(), checkpoint())
    id = agreed(ann, work, bo)
    ann.send(Server.moves.name_price(id, 40))
    ann.send(Server.referrals.ask(id, "Who is he?"))
    tab = bo.open_tab("/settlements/{id}")
    expect tab.has_text(css(".unfinished"), "isn't reserved or told, and has promised nothing")
    expect finishers_of(each(ann, bo), id) == ["Could finish the set today: cy."]
    expect finishers_of(signed_in("admin"), id).is_empty()

    if each(true, false) { bo.send(Server.moves.choose(id, :buy)) } else { cancel_as_admin(id) }
    tab.reload()
    expect shows_gaps(tab, "7–8") and tab.count(css(".finishers")) == 0
    expect mail_to("cy", since).is_empty() and cy.send(Server.settlements.mine()).is_empty()
  })
}

test "a finisher is free to settle, and goes by today's catalog" {
  play(() => {
    Circle { work, ann, bo, cy, abe } = circle()
    id = agreed(ann, work, bo)
    expected: List<Text> = match each(1, 2, 3) {
      1 => {
        _ = agreed(cy, work, abe)
        []
      }
      2 => {
        switch_account("cy", is_disabled: true)
        []
      }
      else => {
        recount(work, 9)
        shelve(abe, work, [7, 8, 9])
        ["abe"]
      }
    }

    shown = ann.send(Server.settlements.one(id))
    expect shown.gaps == [7, 8] and shown.finishers?.names.map(name => Text(name)) == expected
    ann.send(Server.moves.name_price(id, 40))
  })
}

test "the buyer isn't offered anyone before the sale is complete, or anyone who is busy" {
  play(() => {
    Circle { work, ann, bo, cy, abe } = circle()
    id = agreed(ann, work, bo)
    ann.send(Server.moves.name_price(id, 40))
    bo.send(Server.moves.choose(id, :sell))
    ann.send(Server.moves.confirm_volumes(id))
    tab = ann.open_tab("/settlements/{id}")
    expect tab.count(css(".next-step")) == 0

    bo.send(Server.moves.confirm_payment(id))
    _ = agreed(cy, work, abe)
    tab.reload()
    expect tab.texts(css(".next-step p"))
      == ["Nobody who is free to settle is a match for you today. See the other owners."]
  })
}

test "an invitation that's being written outlasts a new order, but isn't sent on unseen gaps" {
  play(() => {
    Circle { work, ann, bo, .. } = circle()
    tab = ann.open_tab("/works/{work}")
    tab.resize(390, 800)
    tab.click("Invite bo")
    shelve(bo, work, [4])
    wait(5s)
    expect tab.texts(css(".match h3")) == ["abe", "cy", "bo"]
      and tab.count(css("dialog:modal")) == 1
    expect tab.texts(css("dialog strong")) == ["volumes 5–8"]
    tab.click("Send the invitation")
    expect bo.send(Server.settlements.mine()).is_empty()
    tab.click("Send the invitation")
    expect shows_gaps(tab, "5–8")
  })
}

test "the most gaps and the longest names fit a phone" {
  play(() => {
    work = cataloged(Details { title: "Thesaurus", language: "Latin", volume_count: 200 })
    (ann, bo) =
      (owner_of("ann", work, List.filled_by(99, i => i * 2 + 1)), owner_of("bo", work, [200]))
    shelve(joined_as("cy", typed_name: "W".repeat(100)), work, List.filled_by(199, i => i + 2))
    tab = ann.open_tab("/settlements/{invite(ann, work, "bo")}")
    tab.resize(390, 800)
    expect tab.has_text(css(".finishers"), "WWW") and not tab.overflows_horizontally(css("main"))

    bo.send(Server.account.set_complete_sets_only(true))
    tab.visit("/settlements")
    expect tab.is_visible("On hold for complete sets only")
      and not tab.overflows_horizontally(css("main"))
  })
}

test "the welcome page explains partial matches" {
  play(() => {
    expect test_tabs.open_tab("/").has_text(css("main"), "a partial match, who has only some")
  })
}
