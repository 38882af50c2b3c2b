// What the tests of more than one file share. The helpers that came with the starter are still
// where its guide says: `play` in main.tests, `joined` and `signed_in` in account.tests, and
// `invited` in people.tests.
import calls { Edit, Seen }
import test_tabs { BrowserTab, css }
import server/scenarios { Checkpoint, TestClient, checkpoint, last_as_reply, wait }
import ../share/sale { Price }
import ../share/seat { Seat }
import ./account { joined, signed_in }
import ./board
import ./catalog { Details }
import ./holding { Listing }
import ./invitations { Pairing }
import ./moves
import ./people { id_of }
import ./referrals { Standing }
import ./settlement { Ending, Offer, Outcome, Party, Settlement, Stage, Terms }
import ./settlements
import ./shelves
import ./work { Citation }

// ## People

// Has the admin disable their account, or enable it.
pub fn switch_account(name: Str, is_disabled: Bool) {
  admin = signed_in("admin")
  admin.send(Server.people.set_disabled(id_of(admin, name), is_disabled))
}

// ## The catalog

pub fn dialect_dictionary() -> Details {
  Details {
    title: "English Dialect Dictionary",
    edition: "Wright, 1898–1905",
    language: "English",
    volume_count: 6,
    contents: "A–C\nD–G\nH–L\nM–Q\nR–S\nT–Z",
  }
}

// Has the admin catalog a work, and returns its id.
pub fn cataloged(work: Details = dialect_dictionary()) -> Text {
  signed_in("admin").send(Server.catalog.add(work))
}

pub fn glossary() -> Text {
  cataloged(Details { title: "Glossary", language: "Latin", volume_count: 8 })
}

// Has the admin change a work's entry.
pub fn revise(id: Str, revised: fn(Details) -> Details) {
  admin = signed_in("admin")
  was = admin.send(Server.catalog.details(id))
  _ = admin.send(Server.catalog.update(id, Edit.of(was, revised(was))))
}

pub fn recount(id: Str, volume_count: Int) {
  revise(id, was => Details { ..was, volume_count, contents: "" })
}

// ## Shelves, and their owners

pub fn listing_of(owner: TestClient, work_id: Str) -> Listing {
  owner.send(Server.shelves.listing_for(work_id))
}

pub fn shelve(owner: TestClient, work_id: Str, owned: List<Int>) {
  was = listing_of(owner, work_id)
  _ = owner.send(Server.shelves.save(work_id, Edit.of(was, Listing { ..was, volumes: owned })))
}

// Has someone join, and list these volumes.
pub fn owner_of(name: Str, work_id: Str, owned: List<Int>) -> TestClient {
  owner = joined(name)
  shelve(owner, work_id, owned)
  owner
}

pub data Pair { work: Text, ann: TestClient, bo: TestClient }

// Of 6 volumes, Ann lacks 5 and 6, and Bo lacks 1, 2 and 3. Both have volume 4.
pub fn matched_pair() -> Pair {
  work = cataloged()
  Pair { work, ann: owner_of("ann", work, [1, 2, 3, 4]), bo: owner_of("bo", work, [4, 5, 6]) }
}

// Of 8 volumes, Ann has 1–3.
pub fn glossary_pair(bo_has: List<Int> = [4, 5, 6, 7, 8]) -> Pair {
  work = glossary()
  Pair { work, ann: owner_of("ann", work, [1, 2, 3]), bo: owner_of("bo", work, bo_has) }
}

pub data Circle { work: Text, ann: TestClient, bo: TestClient, cy: TestClient, abe: TestClient }

// Ann has no match, and matches Bo, Cy and Abe partly. She can't settle with Di or Ed.
pub fn circle() -> Circle {
  work = glossary()
  _ = (owner_of("di", work, [1, 2]), owner_of("ed", work, [1, 2, 3, 4, 5, 6, 7, 8]))
  Circle {
    work,
    ann: owner_of("ann", work, [1, 2, 3]),
    bo: owner_of("bo", work, [3, 4, 5, 6]),
    cy: owner_of("cy", work, [6, 7, 8]),
    abe: owner_of("abe", work, [2, 5, 6, 7]),
  }
}

// ## A settlement's steps

pub fn pairing(inviter: TestClient, work_id: Str, partner: Str) -> Pairing {
  owners = inviter.send(Server.board.other_owners(work_id))
  owner = owners.first_where(it => it.name == partner) else panic("they have none of it")
  work = inviter.send(Server.catalog.one(work_id))
  Pairing {
    work_id,
    citation: Citation { title: work.title, edition: work.edition },
    volume_count: work.volume_count,
    own: listing_of(inviter, work_id),
    partner_id: owner.id,
    theirs: owner.listing,
  }
}

pub fn invite(inviter: TestClient, work_id: Str, partner: Str, seat: Seat = :namer) -> Text {
  inviter.send(Server.invitations.send(Seen.of(pairing(inviter, work_id, partner)), seat, :eur))
}

// One invites and will name the price, and the other accepts. Returns the settlement's id.
pub fn agreed(inviter: TestClient, work_id: Str, invitee: TestClient) -> Text {
  id = invite(inviter, work_id, invitee.send(Server.account.my_name()))
  invitee.send(Server.invitations.accept(id))
  id
}

// Each of these four takes a pair one step further than the last, and returns the settlement's id.
pub fn Pair.agree(self) -> Text { agreed(@ann, @work, @bo) }

// Ann names the price.
pub fn priced(pair: Pair, price: Price = 12.50) -> Text {
  id = pair.agree()
  pair.ann.send(Server.moves.name_price(id, price))
  id
}

// The price is €40, and Bo chooses to sell.
pub fn chosen(pair: Pair) -> Text {
  id = priced(pair, price: 40)
  pair.bo.send(Server.moves.choose(id, :sell))
  id
}

// Bo asks for help.
pub fn disputed(pair: Pair) -> Text {
  id = chosen(pair)
  pair.bo.send(Server.referrals.ask(id, "She hasn't paid."))
  id
}

// A new `glossary_pair` whose handover has begun, and their settlement's id.
pub fn handover() -> (Pair, Text) {
  pair = glossary_pair()
  id = chosen(pair)
  (pair, id)
}

// Confirms whichever is theirs to confirm.
pub fn confirm(party: TestClient, id: Str) {
  shown = party.send(Server.settlements.one(id))
  if shown.seat == shown.deal?.buyer {
    party.send(Server.moves.confirm_volumes(id))
  } else {
    party.send(Server.moves.confirm_payment(id))
  }
}

// The chooser sells, and both confirm.
pub fn sell(chooser: TestClient, namer: TestClient, id: Str) {
  chooser.send(Server.moves.choose(id, :sell))
  namer.send(Server.moves.confirm_volumes(id))
  chooser.send(Server.moves.confirm_payment(id))
}

pub fn last_move(member: TestClient, id: Str) -> Seen<Standing> {
  shown = member.send(Server.settlements.one(id))
  Seen.of(Standing {
    moved_at: shown.moved_at,
    have_volumes_come: shown.volumes_confirmed_at is not none,
  })
}

// Has the admin cancel a settlement in which help was asked for.
pub fn cancel_as_admin(id: Str) {
  admin = signed_in("admin")
  admin.send(Server.referrals.cancel(id, last_move(admin, id), "Stuck"))
}

// ## What people are told

pub fn outcome_of(party: TestClient, id: Str) -> Outcome? {
  party.send(Server.settlements.one(id)).ending?.outcome
}

// Their statuses as the server sends them, oldest first, with "! " before any that's their turn.
pub fn statuses(party: TestClient) -> List<Text> {
  party.send(Server.settlements.mine())
    .map(it => if it.is_turn { "! {it.status}" } else { copy it.status })
}

// The statuses that the page shows them: those on the first screen, and then those in their list.
pub fn badges(party: TestClient) -> List<Text> {
  tab = party.open_tab("/")
  first_screen = tab.texts(css(".your-move .badge"))
  tab.visit("/settlements")
  in_list = tab.texts(css("tbody .badge"))
  tab.close()
  first_screen + in_list
}

pub fn record(tab: BrowserTab) -> List<Text> { tab.texts(css(".record span")) }

// What the user is told of the side on which they'd be "buying" or "selling".
pub fn prospect(tab: BrowserTab, side: Str) -> Text {
  tab.texts(css(".{side} > :is(h3, p)")).join(" | ")
}

pub const nobody = "Nobody who is free to settle could finish the set today."

// The partial matches on a work's screen, each with its finishers.
pub fn listed(tab: BrowserTab) -> List<Text> {
  (names, finishers) = (tab.texts(css(".partial-matches h3")), tab.texts(css(".finishers")))
  List.filled_by(names.size, i => "{names[i]}: {finishers[i]}")
}

// Returns the text of each mail that they've been sent.
pub fn mail_to(name: Str, since: Checkpoint) -> List<Text> {
  wait(10s)
  sent = since.outgoing_calls("MAIL {name}@example.com")
  List.filled_by(sent.size, i => copy last_as_reply(sent[..i + 1]).body)
}

// Returns the mail that `make_move` brings them, each on one line.
pub fn mail_after(name: Str, make_move: fn()) -> List<Text> {
  wait(10s)
  since = checkpoint()
  make_move()
  mail_to(name, since).map(text => text.lines().join(" | "))
}

// ## With no server

// Ann has invited Bo to settle the four volumes of "w", and will name the price. Once Bo has
// chosen, he's the buyer.
pub fn settlement_at(stage: Stage) -> Settlement {
  start = Moment.epoch()
  terms = Terms {
    work_id: "w",
    volume_count: 4,
    currency: :eur,
    namer: Party { id: "ann", listing: Listing { volumes: [1, 2] } },
    chooser: Party { id: "bo", listing: Listing { volumes: [2, 3, 4] } },
    inviter: :namer,
    citation: Citation { title: "Glossary", edition: "" },
    shares_addresses: true,
  }

  var saved = Settlement { terms, invited_at: start }
  if stage is :ended { saved.ending = Ending { outcome: :declined, at: start } }
  if stage is :pricing | :choosing | :handover { saved.agreed_at = start }
  if stage is :choosing | :handover { saved.offer = Offer { price: 30, at: start } }
  if stage is :handover { saved.deal = terms.deal(30, :buy, start) }
  saved
}
