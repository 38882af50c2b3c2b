import test_tabs { css }
import server/scenarios { TestClient, becomes_true, checkpoint, kill, start, wait }
import ./account { joined, joined_as, signed_in }
import ./catalog { Details }
import ./helpers {
  Pair, cancel_as_admin, disputed, invite, mail_to, matched_pair, owner_of, priced, revise, shelve,
  statuses,
}
import ./invitations
import ./main { play }
import ./moves
import ./referrals

with scenarios

test "each party is told where it stands, and whether it's their turn" {
  play(() => {
    pair = matched_pair()
    (ann, bo, cy) = (pair.ann, pair.bo, owner_of("cy", pair.work, [5, 6]))
    _ = invite(ann, pair.work, "cy")
    expect statuses(ann) == ["Waiting for their answer"]
      and statuses(cy) == ["! Answer the invitation"]

    id = pair.agree()
    expect statuses(ann) == ["On hold", "! Name the price"] and statuses(cy) == ["On hold"]
    expect statuses(bo) == ["Waiting for their price"]
    ann.send(Server.moves.name_price(id, 10))
    expect statuses(ann)[1] == "Waiting for their choice" and statuses(bo) == ["! Buy or sell"]
    wait(336h)
    expect statuses(ann)[1] == "! Their answer is overdue"

    bo.send(Server.moves.choose(id, :sell))
    expect statuses(ann)[1] == "! Pay, and confirm the volumes"
    expect statuses(bo) == ["! Send, and confirm the payment"]
    bo.send(Server.moves.confirm_payment(id))
    expect statuses(bo) == ["Waiting for their confirmation"]
    ann.send(Server.moves.confirm_volumes(id))
    expect statuses(ann) == ["Out of date", "Bought"] and statuses(bo) == ["Sold"]
  })
}

test "the list has each settlement's total, and the first screen those that wait for you"
    with test_tabs {
  play(() => {
    pair = matched_pair()
    pair.ann.send(Server.invitations.decline(invite(pair.bo, pair.work, "ann")))
    tab = pair.ann.open_tab("/")
    id = priced(pair)
    wait(1s)
    expect tab.count(css(".your-move")) == 0 and tab.count(css("nav .badge")) == 0

    pair.bo.send(Server.moves.choose(id, :buy))
    expect becomes_true(5s, () => tab.texts(css("nav .badge")) == ["1"])
    expect tab.texts(css(".your-move .badge")) == ["Send, and confirm the payment"]
    tab.visit("/settlements")
    expect tab.texts(css("tbody td")).chunks(5).map(row => row[1..4].join(" | ")).list()
      == ["bo | Send, and confirm the payment | €37.50", "bo | Declined | "]
    expect joined("cy").open_tab("/settlements").is_visible("No settlements yet")
  })
}

test "a settlement keeps its title and edition for good, wherever it's shown" with test_tabs {
  play(() => {
    (pair, agreed) = (matched_pair(), "English Dialect Dictionary")
    revise(pair.work, was => Details { ..was, edition: "2nd, 1989" })
    id = priced(pair, price: 40)
    tab = pair.ann.open_tab("/settlements/{id}")
    expect tab.count(css(".revised")) == 0

    revise(pair.work, was => Details { ..was, title: "Dialect Words", edition: "Reprint, 1961" })
    wait(10s)
    expect tab.texts(css("h1, h1 + p")) == [agreed, "2nd, 1989"]
    expect tab.texts(css(".revised"))
      == ["The catalog now lists this work as Dialect Words (Reprint, 1961)."]
    tab.close()

    since = checkpoint()
    pair.bo.send(Server.moves.choose(id, :sell))
    expect mail_to("ann", since)[0].lines()[0] == "{agreed}, with bo"
    pair.bo.send(Server.referrals.ask(id, "Which edition?"))
    expect signed_in("admin").send(Server.referrals.waiting())[0].title == agreed

    pair.ann.send(Server.moves.confirm_volumes(id))
    pair.bo.send(Server.moves.confirm_payment(id))
    kill()
    start([])
    for party in [copy pair.ann, copy pair.bo] {
      expect party.send(Server.settlements.mine())[0].title == agreed
      expect party.open_tab("/settlements/{id}").texts(css("h1, h1 + p")) == [agreed, "2nd, 1989"]
    }
  })
}

// Whether anything with an address of Ann's or Bo's reaches this person's browser.
fn is_sent_an_address(member: TestClient, work_id: Str, id: Str) -> Bool {
  tab = member.open_tab("/")
  for path in ["/works/{work_id}", "/settlements", "/settlements/{id}"] { tab.visit(path) }
  ["ann@example.com", "bo@example.com"].any(address => tab.received_text().contains(address))
}

test "partners see each other's address from the acceptance on, and nobody else does"
    with test_tabs {
  play(() => {
    Pair { work, ann, bo } = matched_pair()
    (cy, id) = (owner_of("cy", work, [1, 2, 3, 4]), invite(ann, work, "bo"))
    other_bo = joined_as("stranger", typed_name: "bo")
    shelve(other_bo, work, [4, 5, 6])
    expect not is_sent_an_address(ann, work, id) and not is_sent_an_address(bo, work, id)

    bo.send(Server.invitations.accept(id))
    if each(true, false) { ann.send(Server.moves.call_off(id)) }
    expect ann.open_tab("/settlements/{id}").texts(css(".address")) == ["bo@example.com"]
    expect bo.open_tab("/settlements/{id}").texts(css(".address")) == ["ann@example.com"]
    expect is_sent_an_address(ann, work, id)
    expect not is_sent_an_address(cy, work, id) and not is_sent_an_address(other_bo, work, id)
  })
}

test "an invitation that was never accepted shows no address" with test_tabs {
  play(() => {
    Pair { work, ann, bo } = matched_pair()
    id = invite(ann, work, "bo")
    if each(true, false) {
      bo.send(Server.invitations.decline(id))
    } else {
      ann.send(Server.invitations.withdraw(id))
    }

    expect not is_sent_an_address(ann, work, id) and not is_sent_an_address(bo, work, id)
  })
}

test "the addresses outlast a cancellation, and aren't in its mail or on the librarian's screen"
    with test_tabs {
  play(() => {
    pair = matched_pair()
    since = checkpoint()
    id = disputed(pair)
    expect not is_sent_an_address(signed_in("admin"), pair.work, id)
    cancel_as_admin(id)
    expect pair.ann.send(Server.settlements.one(id)).partner_address == "bo@example.com"
    expect not mail_to("ann", since).any(text => text.contains("bo@example.com"))
  })
}

// Its second letter is Cyrillic.
test "an address that only looks like another is pointed out" with test_tabs {
  play(() => {
    pair = matched_pair()
    impostor = joined_as("b\u{43e}", typed_name: "Bo")
    shelve(impostor, pair.work, [5, 6])
    id = invite(impostor, pair.work, "ann")
    pair.ann.send(Server.invitations.accept(id))
    expect pair.ann.open_tab("/settlements/{id}")
      .has_text(css(".partner"), "letters other than a to z")
  })
}
