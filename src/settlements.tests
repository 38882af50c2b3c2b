import test_tabs { css }
import server/scenarios { TestClient, becomes_true, wait }
import ./account { joined }
import ./invitations { invite, matched_pair }
import ./main { play }
import ./moves { priced }
import ./shelves { owner_of }

with scenarios

fn statuses(party: TestClient) -> List<Text> {
  party.send(Server.settlements.mine())
    .map(it => if it.is_turn { "! {it.status}" } else { copy it.status })
}

test "each party is told where it stands, and whether it's their turn" {
  play(() => {
    pair = matched_pair()
    (ann, bo, cy) = (pair.ann, pair.bo, owner_of("cy", pair.work, [5, 6]))
    _ = invite(ann, pair.work, "cy")
    expect statuses(ann) == ["Waiting for their answer"]
      and statuses(cy) == ["! Answer the invitation"]

    id = pair.agree()
    expect statuses(ann) == ["On hold", "! Name the price"] and statuses(cy) == ["On hold"]
    expect statuses(bo) == ["Waiting for their price"]
    ann.send(Server.moves.name_price(id, 10))
    expect statuses(ann)[1] == "Waiting for their choice" and statuses(bo) == ["! Buy or sell"]
    wait(336h)
    expect statuses(ann)[1] == "! Their answer is overdue"

    bo.send(Server.moves.choose(id, :sell))
    expect statuses(ann)[1] == "! Pay, and confirm the volumes"
    expect statuses(bo) == ["! Send, and confirm the payment"]
    bo.send(Server.moves.confirm_payment(id))
    expect statuses(bo) == ["Waiting for their confirmation"]
    ann.send(Server.moves.confirm_volumes(id))
    expect statuses(ann) == ["Out of date", "Bought"] and statuses(bo) == ["Sold"]
  })
}

test "the list has each settlement's total, and the first screen those that wait for you"
    with test_tabs {
  play(() => {
    pair = matched_pair()
    pair.ann.send(Server.invitations.decline(invite(pair.bo, pair.work, "ann")))
    tab = pair.ann.open_tab("/")
    id = priced(pair)
    wait(1s)
    expect tab.count(css(".your-move")) == 0 and tab.count(css("nav .badge")) == 0

    pair.bo.send(Server.moves.choose(id, :buy))
    expect becomes_true(5s, () => tab.texts(css("nav .badge")) == ["1"])
    expect tab.texts(css(".your-move .badge")) == ["Send, and confirm the payment"]
    tab.visit("/settlements")
    expect tab.texts(css("tbody td")).chunks(5).map(row => row[1..4].join(" | ")).list()
      == ["bo | Send, and confirm the payment | €37.50", "bo | Declined | "]
    expect joined("cy").open_tab("/settlements").is_visible("No settlements yet")
  })
}
