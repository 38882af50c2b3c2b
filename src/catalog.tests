import test_tabs { css }
import server/scenarios { anonymous }
import ./account { joined, signed_in }
import ./main { play }

with scenarios

pub fn dialect_dictionary() -> Details {
  Details {
    title: "English Dialect Dictionary",
    edition: "Wright, 1898–1905",
    language: "English",
    volume_count: 6,
    contents: "A–C\nD–G\nH–L\nM–Q\nR–S\nT–Z",
  }
}

// Has the admin catalog a work, and returns its id.
pub fn cataloged(work: Details = dialect_dictionary()) -> Text {
  signed_in("admin").send(Server.catalog.add(work))
}

test "a librarian catalogs a work, and is told if its contents don't fit" with test_tabs {
  play(() => {
    tab = signed_in("admin").open_tab("/catalog")
    tab.click("Catalog a work")
    tab.type("Title", "Altfranzösisches Wörterbuch")
    tab.type("Language", "French")
    tab.type("Number of volumes", "3")
    tab.type(css("textarea"), "A–B\n\nC–D")
    tab.click("Add to the catalog")
    expect tab.is_visible("Give a line for each of the 3 volumes, or none. You have 2.")

    tab.type(css("textarea"), "A–B\nC–D\nE")
    tab.click("Add to the catalog")
    tab.visit("/catalog")
    expect tab.texts(css("tbody td")) == ["Altfranzösisches Wörterbuch", "French", "3", "0", ""]
  })
}

test "an edition is cataloged once, however it's typed" {
  play(() => {
    _ = cataloged()
    retyped = Details { ..dialect_dictionary(), title: " english dialect  DICTIONARY" }
    expect cataloged(retyped) fails e and e.message == "That edition is already in the catalog."
    _ = cataloged(Details { ..retyped, edition: "Reprint, 1961" })
  })
}

test "a scholar reads the catalog but can't add to it, and a visitor can do neither"
    with test_tabs {
  play(() => {
    ann = joined("ann")
    tab = ann.open_tab("/catalog")
    expect tab.is_visible("Nothing is cataloged yet") and not tab.is_visible("Catalog a work")
    expect ann.send(Server.catalog.add(dialect_dictionary())) fails e and e.kind is :forbidden
    expect anonymous().send(Server.catalog.list()) fails e and e.kind is :signed_out
  })
}
