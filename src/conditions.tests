// What becomes of an owner's words about their shelf when a settlement moves volumes.
import calls { Edit, Seen }
import test_tabs { css }
import server/scenarios { TestClient, wait }
import ./account { joined }
import ./helpers { Pair, cancel_as_admin, chosen, glossary, listing_of, owner_of, priced, sell }
import ./holding { Listing }
import ./main { play }
import ./moves
import ./referrals
import ./shelves

with scenarios, test_tabs

fn owner_with(name: Str, work_id: Str, listing: Listing) -> TestClient {
  owner = joined(name)
  _ = owner.send(Server.shelves.save(work_id, Edit.of(Listing {}, listing)))
  owner
}

fn described_pair(anns: Str = "Mint, unopened", bos: Str = "Water damage") -> Pair {
  work = glossary()
  Pair {
    work,
    ann: owner_with("ann", work, Listing { volumes: [1, 2, 3], place: "Leiden", condition: anns }),
    bo: owner_with("bo", work, Listing { volumes: [3, 4, 5, 6], place: "Graz", condition: bos }),
  }
}

fn expect_moved(pair: Pair) {
  expect listing_of(pair.ann, pair.work) == Listing { volumes: [1, 2, 3, 4, 5, 6], place: "Leiden" }
  expect listing_of(pair.bo, pair.work)
    == Listing { volumes: [3], place: "Graz", condition: "Water damage" }
}

fn is_asked(party: TestClient, id: Str) -> Bool {
  party.open_tab("/settlements/{id}").is_visible("describe your shelf again")
}

test "a sale clears the buyer's Condition, and she's asked for another until she writes one" {
  play(() => {
    pair = described_pair()
    (Pair { work, ann, bo }, id) = (pair, priced(pair, price: 40))
    cy = owner_of("cy", work, [7, 8]).open_tab("/works/{work}")
    sell(bo, ann, id)
    expect_moved(pair)
    expect is_asked(ann, id) and not is_asked(bo, id)
    cy.reload()
    expect cy.texts(css(".match .remarks")) == ["Leiden", "Graz · Water damage"]

    tab = ann.open_tab("/settlements/{id}")
    expect tab.texts(css(".party .remarks")) == ["Leiden · Mint, unopened", "Graz · Water damage"]
    tab.click("describe your shelf again")
    tab.click("Edit")
    tab.type("Condition", "1–3 mint, 4–6 stained")
    tab.click("Save my shelf")
    cy.reload()
    expect cy.texts(css(".match .remarks"))[0] == "Leiden · 1–3 mint, 4–6 stained"
    expect not is_asked(ann, id)
  })
}

test "a cancellation clears the buyer's Condition just if it moves the shelves" {
  play(() => {
    (pair, is_taken_back) = (described_pair(), each(false, true))
    (Pair { work, ann, bo }, id) = (pair, chosen(pair))
    ann.send(Server.moves.confirm_volumes(id))
    ann.send(Server.referrals.ask(id, "Stuck"))
    if is_taken_back { ann.send(Server.moves.take_back(id)) }
    cancel_as_admin(id)
    if is_taken_back {
      expect listing_of(ann, work)
        == Listing { volumes: [1, 2, 3], place: "Leiden", condition: "Mint, unopened" }
    } else {
      expect_moved(pair)
    }

    expect is_asked(ann, id) != is_taken_back and not is_asked(bo, id)
  })
}

test "whichever of them buys is asked, just if either had a Condition, and while they have a shelf" {
  play(() => {
    (anns, bos) = each(("", " "), ("Mint", ""), ("", "Foxed"))
    pair = described_pair(anns, bos)
    (Pair { work, ann, bo }, id) = (pair, priced(pair))
    bo.send(Server.moves.choose(id, :buy))
    bo.send(Server.moves.confirm_volumes(id))
    expect not is_asked(bo, id)
    ann.send(Server.moves.confirm_payment(id))
    expect listing_of(bo, work).condition == "" and listing_of(ann, work).condition == anns
    expect is_asked(bo, id) == (bos != " ") and not is_asked(ann, id)

    bo.send(Server.shelves.remove(work, Seen.of(listing_of(bo, work))))
    expect not is_asked(bo, id)
  })
}

test "a form that was open during the sale doesn't put the old Condition back" {
  play(() => {
    pair = described_pair()
    tab = pair.ann.open_tab("/works/{pair.work}")
    tab.click("Edit")
    tab.type("Where they are", "Delft")
    tab.set_network(each(:ok, :offline))
    sell(pair.bo, pair.ann, priced(pair))
    wait(5s)
    tab.set_network(:ok)
    tab.click("Save my shelf")
    wait(10s)
    listing = listing_of(pair.ann, pair.work)
    expect listing.volumes == [1, 2, 3, 4, 5, 6] and listing.condition == ""
  })
}
