// The limits on what people type count characters, so these use one that takes two bytes.
import test_tabs { css }
import server/scenarios
import ./helpers { glossary_pair, listing_of, priced }
import ./main { play }

with scenarios, test_tabs

test "a shelf's place takes 80 characters, and its Condition 500" {
  play(() => {
    (label, limit) = each(("Where they are", 80), ("Condition", 500))
    pair = glossary_pair()
    tab = pair.ann.open_tab("/works/{pair.work}")
    tab.click("Edit")
    tab.type(label, "ö".repeat(limit + 1))
    tab.click("Save my shelf")
    expect tab.is_visible("Keep this to {limit} characters.")

    tab.type(label, "ö".repeat(limit))
    tab.click("Save my shelf")
    saved = listing_of(pair.ann, pair.work)
    expect (if limit == 80 { saved.place[..] } else { saved.condition[..] }) == "ö".repeat(limit)
  })
}

test "a message takes 2,000 characters, and can't be blank" {
  play(() => {
    pair = glossary_pair()
    address = "/settlements/{pair.agree()}"
    tab = pair.ann.open_tab(address)
    tab.type("Message to bo", each("ö".repeat(2_001), "   "))
    tab.click("Send")
    expect tab.is_visible("Write a message of up to 2,000 characters.")

    tab.type("Message to bo", "ö".repeat(2_000))
    tab.click("Send")
    expect pair.bo.open_tab(address).texts(css(".message p")) == ["ö".repeat(2_000)]
  })
}

test "a reason for asking for help takes 1,000 characters, and can't be blank" {
  play(() => {
    pair = glossary_pair()
    tab = pair.ann.open_tab("/settlements/{priced(pair)}")
    tab.click("Is something stuck? Ask a librarian")
    tab.type("What has gone wrong?", each("ö".repeat(1_001), "   "))
    tab.click("Ask for help")
    expect tab.is_visible("Say why, in up to 1,000 characters.")

    tab.type("What has gone wrong?", "ö".repeat(1_000))
    tab.click("Ask for help")
    expect tab.texts(css(".referral .written")) == ["ö".repeat(1_000)]
  })
}
