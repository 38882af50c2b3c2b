import calls { Seen }
import test_tabs { css }
import server/scenarios
import ./account { joined }
import ./catalog { Details }
import ./helpers {
  cataloged, dialect_dictionary, invite, matched_pair, owner_of, pairing, shelve, switch_account,
}
import ./invitations
import ./main { play }

with scenarios, test_tabs

test "a scholar sees whose shelf completes theirs, and how near the others come" {
  play(() => {
    work = cataloged()
    ann = owner_of("ann", work, [1, 2, 3, 4])
    _ = (owner_of("far", work, [1]), owner_of("near", work, [2, 5]))
    _ = (owner_of("cy", work, [2, 3, 4, 5, 6]), owner_of("bo", work, [5, 6]))
    _ = (owner_of("whole", work, [1, 2, 3, 4, 5, 6]), owner_of("more", work, [1, 2, 3, 4, 5]))
    _ = owner_of("reprint", cataloged(Details { ..dialect_dictionary(), edition: "1961" }), [5, 6])

    tab = ann.open_tab("/")
    expect tab.texts(css(".badge")) == ["2 people can complete it", "1 partial match"]
    tab.click("English Dialect Dictionary")
    expect tab.texts(css(".match h3")) == ["bo", "cy", "near"]
    expect tab.texts(css(".match .stakes")) == [
      "You would buy volumes 5–6, or sell volumes 1–4.",
      "You would buy volumes 5–6, or sell volume 1.",
      "You would buy volume 5, or sell volumes 1, 3–4.",
    ]
    expect tab.texts(css(".match .theirs .owned")) == ["5", "6", "2", "3", "4", "5", "6", "2", "5"]
    expect tab.texts(css(".match .mine .owned"))
      == ["1", "2", "3", "4", "1", "2", "3", "4", "1", "2", "3", "4"]
    expect tab.texts(css(".others .owned"))
      == ["1", "2", "3", "4", "5", "6", "1", "2", "3", "4", "5", "1"]
    expect tab.texts(css(".others strong")) == ["whole", "more", "far"]
    expect tab.texts(css(".others .verdict")) == [
      "Has a complete set",
      "Together you'd still lack volume 6",
      "Together you'd still lack volumes 5–6",
    ]

    tab.click("Catalog")
    expect tab.texts(css("tbody td")).chunks(5).map(row => row[2..].join(" | ")).list()
      == ["6 | 7 | 4 of 6", "6 | 1 | "]
  })
}

test "a match appears on an open page when someone lists the missing volumes" {
  play(() => {
    work = cataloged()
    tab = owner_of("ann", work, [1, 2, 3]).open_tab("/works/{work}")
    bo = owner_of("bo", work, [4, 5])
    expect scenarios.becomes_true(2s, () => tab.texts(css(".partial-matches h3")) == ["bo"])
    expect tab.is_visible("No match yet")
    shelve(bo, work, [4, 5, 6])
    expect scenarios.becomes_true(2s, () => not tab.is_visible("No match yet"))
    expect tab.texts(css(".match h3")) == ["bo"] and tab.count(css(".partial-matches")) == 0
  })
}

test "someone with no volumes, or with all of them, has no matches" {
  play(() => {
    work = cataloged()
    (_, whole) = (owner_of("ann", work, [1, 2]), owner_of("bo", work, [1, 2, 3, 4, 5, 6]))
    for member in [whole, joined("cy")] {
      expect not member.send(Server.board.other_owners(work)).any(owner => owner.is_match)
      expect member.open_tab("/works/{work}").has_text(css(".others"), "Has 2 of 6")
    }
  })
}

test "someone whose account is disabled is off the board until it's enabled" {
  play(() => {
    pair = matched_pair()
    (id, with_bo) = (invite(pair.bo, pair.work, "ann"), pairing(pair.ann, pair.work, "bo"))
    switch_account("bo", is_disabled: true)

    expect pair.ann.send(Server.board.other_owners(pair.work)).is_empty()
    expect pair.ann.send(Server.catalog.list())[0].owner_count == 1
    expect pair.ann.send(Server.invitations.send(Seen.of(with_bo), :namer, :eur)) fails e
      and e.message == "They have left the board."
    expect pair.ann.send(Server.invitations.accept(id)) fails e
      and e.message == "They have left the board."

    switch_account("bo", is_disabled: false)
    pair.ann.send(Server.invitations.accept(id))
  })
}

test "a settlement of one work leaves the same people's other shelves free" {
  play(() => {
    pair = matched_pair()
    other = cataloged(Details { ..dialect_dictionary(), title: "Glossary" })
    shelve(pair.ann, other, [1])
    shelve(pair.bo, other, [2, 3, 4, 5, 6])
    _ = pair.agree()

    tab = pair.ann.open_tab("/")
    expect tab.texts(css(".cards .badge"))
      == ["In a settlement with bo", "1 person can complete it"]
    tab.click("Glossary")
    expect tab.is_visible("Edit")
    tab.click("Invite bo")
    tab.click("Send the invitation")
    expect tab.is_visible("Waiting for bo to answer")
  })
}
