import test_tabs { css }
import server/scenarios { anonymous }
import ./account { joined, signed_in }
import ./helpers {
  Pair, cataloged, dialect_dictionary, invite, listing_of, matched_pair, owner_of, priced, recount,
  revise,
}
import ./main { play }
import ./moves
import ./shelves

with scenarios

test "a librarian catalogs a work, and is told if its contents don't fit" with test_tabs {
  play(() => {
    tab = signed_in("admin").open_tab("/catalog")
    tab.click("Catalog a work")
    tab.type("Title", "Altfranzösisches Wörterbuch")
    tab.type("Language", "French")
    tab.type("Number of volumes", "3")
    tab.type(css("textarea"), "A–B\n\nC–D")
    tab.click("Add to the catalog")
    expect tab.is_visible("Give a line for each of the 3 volumes, or none. You have 2.")

    tab.type(css("textarea"), "A–B\nC–D\nE")
    tab.click("Add to the catalog")
    tab.visit("/catalog")
    expect tab.texts(css("tbody td")) == ["Altfranzösisches Wörterbuch", "French", "3", "0", ""]
  })
}

test "an edition is cataloged once, however it's typed" {
  play(() => {
    _ = cataloged()
    title = each(
      " english dialect  DICTIONARY",
      "English\u{a0}Dialect\u{202f}Dictionary",
      "English\tDialect Dictionary",
    )
    retyped = Details { ..dialect_dictionary(), title }
    expect cataloged(retyped) fails e and e.message == "That edition is already in the catalog."
    _ = cataloged(Details { ..retyped, edition: "Reprint, 1961" })
  })
}

const twin_refusal = "That edition is already in the catalog."

// Catalogs the standard works, and returns the entry whose title has this word.
fn standard_entry(word: Str) -> Details {
  admin = signed_in("admin")
  admin.send(Server.catalog.add_standard_works())
  listed = admin.send(Server.catalog.list())
  found = listed.first_where(it => it.title.contains(word)) else panic("no title has that word")
  admin.send(Server.catalog.details(found.id))
}

fn retyped(entry: Details, from: Str, to: Str) -> Details {
  Details {
    ..entry,
    title: entry.title.replace(from, to),
    edition: entry.edition.replace(from, to),
  }
}

test "punctuation and invisible characters don't make another edition" {
  play(() => {
    (word, from, to) = each(
      ("Deutsches", "buch", "\u{ad}buch"),
      ("Deutsches", "buch", "\u{200b}buch"),
      ("Dictionnaire", "l'ancienne", "l’ancienne"),
      ("Dialect", "1898–1905", "1898-1905"),
      ("Dialect", "Joseph Wright. London, 1898–1905", "Joseph Wright, London, 1898–1905."),
    )

    entry = standard_entry(word)
    expect retyped(entry, from, to) != entry
    expect cataloged(retyped(entry, from, to)) fails e and e.message == twin_refusal
  })
}

test "a digit, a letter or an accent does, and an edit can't then make it a twin" {
  play(() => {
    later = cataloged(retyped(standard_entry("Dialect"), "1898–1905", "1898–1906"))
    expect revise(later, was => retyped(was, "1898–1906", "1898-1905")) fails e
      and e.message == twin_refusal
    _ = cataloged(retyped(standard_entry("Deutsches"), "ö", each("oe", "o")))
  })
}

// Whether it's still the same edition with this character at that place in its title or edition.
// The ö is in two parts, so that something can come between them.
fn is_same_with(c: Char, at: Int) -> Bool {
  text = "Wo\u{308}rter 12"
  var changed = ""
  for i, own in text.chars.list() {
    if i == at { changed.push_char(c) }
    changed.push_char(own)
  }

  if at >= text.char_count() { changed.push_char(c) }
  work = Work { title: text, edition: text, language: "German", volume_count: 2 }
  is_same = is_same_edition(work, Work { ..work, title: changed })
  expect is_same_edition(work, Work { ..work, edition: changed }) == is_same
  is_same
}

test "no punctuation mark, space or invisible character makes a difference, wherever it's put" {
  property = each("P", "Z", "Cc", "Cf", "Default_Ignorable_Code_Point")
  for range in (unicode.property_ranges(property) else panic("it's a property")).chunks(2) {
    for code in range[0]..=range[1] {
      for at in [0, 2, 9, 10] { expect is_same_with(Char(code), at) }
    }
  }
}

// They aren't punctuation to Unicode, but are typed or pasted for a dash or an apostrophe.
expect is_same_with(each('−', '´', '`', 'ʼ'), at: 9)

type Position = Int where 0 <= it <= 10

test "any letter, accent or digit that can be seen makes a difference" (c: Char, at: Position) {
  if unicode.is_word_char(c) and not unicode.is_default_ignorable(c) and c != 'ʼ' {
    expect not is_same_with(c, at)
  }
}

expect not is_same_with(each('\u{301}', 'ж', '語', '٣', '²', 'Ⅷ', '+'), at: each(1, 9))

test "a scholar reads the catalog but can't add to it, and a visitor can do neither"
    with test_tabs {
  play(() => {
    ann = joined("ann")
    tab = ann.open_tab("/catalog")
    expect tab.is_visible("Nothing is cataloged yet") and not tab.is_visible("Catalog a work")
    tab.visit("/catalog/new")
    expect tab.is_visible("Only librarians can catalog a work.") and not tab.is_visible("Title")
    expect ann.send(Server.catalog.add(dialect_dictionary())) fails e and e.kind is :forbidden
    expect anonymous().send(Server.catalog.list()) fails e and e.kind is :signed_out
  })
}

test "a librarian starts with the standard works, corrects one and removes it" with test_tabs {
  play(() => {
    admin = signed_in("admin")
    tab = admin.open_tab("/catalog")
    tab.click("Start with some standard dictionaries")
    admin.send(Server.catalog.add_standard_works())
    expect tab.count(css("tbody cite")) == 6

    tab.click("Deutsches Wörterbuch")
    tab.click("Edit this entry")
    tab.type("Number of volumes", "32")
    tab.click("Save")
    expect tab.count(css(".picker .slot")) == 32

    tab.click("Edit this entry")
    tab.click("Remove from the catalog")
    tab.click("Remove")
    expect tab.address() == "/catalog" and tab.count(css("tbody cite")) == 5
  })
}

expect standard_works
  .all()
  .all(work => work.headwords.size is 0 or work.headwords.size == work.volume_count)

test "a work can grow, but can't lose a volume that someone has listed" {
  play(() => {
    work = cataloged()
    _ = owner_of("ann", work, [2, 5])
    recount(work, 7)
    recount(work, 5)
    expect recount(work, 4) fails e
      and e.message == "Someone has listed a volume with a higher number."

    admin = signed_in("admin")
    seen = Seen.of(admin.send(Server.catalog.details(work)))
    expect admin.send(Server.catalog.remove(work, seen)) fails e
      and e.message == "Someone has listed volumes of this work, so it has to stay."
  })
}

test "a work can grow during a settlement, which goes on with the number that was agreed"
    with test_tabs {
  play(() => {
    pair = matched_pair()
    (Pair { work, ann, bo }, id) = (pair, priced(pair, price: 40))
    recount(work, 7)
    expect recount(work, 5) fails e
      and e.message == "Someone has listed a volume with a higher number."

    tab = bo.open_tab("/settlements/{id}")
    expect tab.texts(css(".buying .result"))
      == ["You get volumes 1–3 from ann, which gives you all 6 that you agreed on."]
    tab.click("Buy theirs")
    tab.click("Buy")
    expect tab.texts(css(".exchange strong")) == ["The books: volumes 1–3", "The payment: €120.00"]
    bo.send(Server.moves.confirm_volumes(id))
    ann.send(Server.moves.confirm_payment(id))
    expect listing_of(bo, work).volumes == [1, 2, 3, 4, 5, 6]
    expect listing_of(ann, work).volumes == [4]

    tab.reload()
    expect tab.texts(css(".recounted"))
      == ["This settlement is for 6 volumes. The catalog now has 7."]
    expect not tab.is_visible("One more complete set")
    tab.click("Shelves")
    expect tab.is_visible("You have 6 of 7, and lack volume 7.")
  })
}

test "a work that's in someone's records stays, even when nobody owns it" {
  play(() => {
    (pair, admin) = (matched_pair(), signed_in("admin"))
    _ = invite(pair.ann, pair.work, "bo")
    for owner in [copy pair.ann, copy pair.bo] {
      owner.send(Server.shelves.remove(pair.work, Seen.of(listing_of(owner, pair.work))))
    }

    seen = Seen.of(admin.send(Server.catalog.details(pair.work)))
    expect admin.send(Server.catalog.remove(pair.work, seen)) fails e
      and e.message == "This work is in people's records, so it has to stay."
  })
}
