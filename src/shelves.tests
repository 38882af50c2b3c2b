import test_tabs { css }
import server/scenarios
import ./account { joined }
import ./helpers { cataloged, listing_of, owner_of, shelve }
import ./main { play }

with scenarios

test "volumes are saved in order and once each, and only on their owner's shelf" {
  play(() => {
    work = cataloged()
    (ann, bo) = (owner_of("ann", work, [5, 1, 5, 2]), joined("bo"))
    expect ann.send(Server.shelves.mine()).map(shelf => copy shelf.listing.volumes) == [[1, 2, 5]]
    expect bo.send(Server.shelves.mine()).is_empty()
    bo.send(Server.shelves.remove(work, Seen.of(Listing {})))
    expect listing_of(ann, work).volumes == [1, 2, 5]
  })
}

test "a holding needs a cataloged work, and volumes that it has" {
  play(() => {
    (work, ann) = (cataloged(), joined("ann"))
    expect shelve(ann, work, []) fails e and e.message == "Pick at least one volume."
    expect shelve(ann, work, [1, each(0, 7, -1)]) fails e
      and e.message == "This work's volumes are numbered from 1 to 6."
    first_volume = Edit.of(Listing {}, Listing { volumes: [1] })
    expect ann.send(Server.shelves.save("unknown", first_volume)) fails e and e.kind is :not_found
  })
}

test "a page that's behind can't overwrite or remove a newer listing" {
  play(() => {
    work = cataloged()
    ann = owner_of("ann", work, [1])
    was = listing_of(ann, work)
    shelve(ann, work, [1, 2])
    expect ann.send(Server.shelves.save(work, Edit.of(was, Listing { volumes: [3] }))) fails e
      and e.code == "changed_elsewhere"
    expect ann.send(Server.shelves.remove(work, Seen.of(was))) fails e
      and e.code == "changed_elsewhere"
    ann.send(Server.shelves.remove(work, Seen.of(listing_of(ann, work))))
    expect ann.send(Server.shelves.mine()).is_empty()
  })
}

// ## Through the page

test "a scholar picks their volumes, changes them and unlists them" with test_tabs {
  play(() => {
    _ = cataloged()
    tab = joined("ann").open_tab("/")
    tab.click("Browse the catalog")
    tab.click("English Dialect Dictionary")
    expect tab.texts(css(".headwords")) == ["A–C", "D–G", "H–L", "M–Q", "R–S", "T–Z"]
    tab.click("Save my shelf")
    expect tab.is_visible("Pick at least one volume.")

    for volume in [5, 1, 2] { tab.click("Volume {volume}") }
    expect tab.is_visible("3 of 6 picked")
    tab.type("Where they are", "Leeds")
    tab.type("Condition", "Rebacked")
    tab.click("Save my shelf")
    expect tab.texts(css(".owned .numeral")) == ["1", "2", "5"]
    expect tab.is_visible("You have 3 of 6, and lack volumes 3–4, 6.")
    expect tab.is_visible("Leeds · Rebacked")

    tab.click("Edit")
    tab.click("Pick all")
    tab.click("Volume 4")
    tab.click("Save my shelf")
    tab.click("Shelves")
    expect tab.texts(css(".owned .numeral")) == ["1", "2", "3", "5", "6"]
    expect tab.is_visible("You have 5 of 6, and lack volume 4.")

    tab.click("English Dialect Dictionary")
    tab.click("Unlist")
    tab.click("Take them off")
    expect tab.is_visible("0 of 6 picked")
    tab.click("Shelves")
    expect tab.is_visible("Your shelves are bare")
  })
}
