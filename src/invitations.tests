import tasks
import server/scenarios { TestClient, wait }
import ./account { joined, signed_in }
import ./catalog { Details }
import ./helpers {
  Pair, cataloged, invite, listing_of, matched_pair, owner_of, pairing, recount, revise, shelve,
}
import ./main { play }
import ./shelves
import ./turns { Obstacle }
import ./work { Edition, Title }
import ./settlements
import ./moves

with scenarios

fn obstacle_to(party: TestClient, id: Str) -> Obstacle? {
  party.send(Server.settlements.one(id)).obstacle
}

test "only the invited person accepts, and nobody else can tell that they were asked" {
  play(() => {
    Pair { work, ann, bo } = matched_pair()
    id = invite(ann, work, "bo", seat: :chooser)
    expect ann.send(Server.invitations.accept(id)) fails e
      and e.message == "Only the person you invited can answer."
    expect bo.send(Server.invitations.withdraw(id)) fails e and e.kind is :forbidden
    for stranger in [joined("cy"), signed_in("admin")] {
      expect stranger.send(Server.invitations.accept(id)) fails e and e.kind is :not_found
      expect stranger.send(Server.settlements.one(id)) fails e and e.kind is :not_found
    }

    bo.send(Server.invitations.accept(id))
    expect bo.send(Server.settlements.one(id)).moves == [:call_off, :name_price, :write]
    expect ann.send(Server.invitations.withdraw(id)) fails e
      and e.message == "The invitation has already been accepted."
  })
}

test "an invitation is refused if it's no match, a repeat, out of date or to oneself" {
  play(() => {
    Pair { work, ann, bo } = matched_pair()
    _ = (owner_of("fewer", work, [2, 3]), owner_of("whole", work, [1, 2, 3, 4, 5, 6]))
    expect invite(ann, work, each("fewer", "whole")) fails e
      and e.message == "To settle, each of you needs a volume that the other lacks."

    to_herself = Seen.of(pairing(bo, work, "ann"))
    expect ann.send(Server.invitations.send(to_herself, :namer, :eur)) fails e
      and e.message == "You can't settle with yourself."

    stale = Seen.of(pairing(ann, work, "bo"))
    shelve(bo, work, [5, 6])
    expect ann.send(Server.invitations.send(stale, :namer, :eur)) fails e
      and e.code == "changed_elsewhere"

    _ = invite(ann, work, "bo")
    expect invite(bo, work, "ann") fails e and e.message.contains("already an invitation")
  })
}

test "an invitation can't be accepted once a holding or the work has changed" {
  play(() => {
    Pair { work, ann, bo } = matched_pair()
    id = invite(ann, work, "bo")
    shelve(bo, work, [4, 5, 6])
    expect obstacle_to(ann, id) is none

    match each(1, 2, 3) {
      1 => shelve(ann, work, [1, 2, 3])
      2 => ann.send(Server.shelves.remove(work, Seen.of(listing_of(ann, work))))
      else => recount(work, 7)
    }

    expect obstacle_to(bo, id) == :holding_changed
    expect bo.send(Server.settlements.one(id)).moves == [:decline, :write]
    expect bo.send(Server.invitations.accept(id)) fails e and e.message.contains("have changed")
  })
}

test "an invitation can't be accepted while its title or edition differs, but its language may" {
  play(() => {
    Pair { work, ann, bo } = matched_pair()
    revise(work, was => Details { ..was, edition: "2nd, 1989" })
    id = invite(ann, work, "bo")
    (title, edition): (Title, Edition) =
      each(("English Dialect Dictionary", "Reprint, 1961"), ("Dialect Words", "2nd, 1989"))
    revise(work, was => Details { ..was, title, edition })
    expect bo.send(Server.invitations.accept(id)) fails e
      and e.message == "The catalog's entry has changed since this was sent."
    expect bo.send(Server.settlements.one(id)).moves == [:decline, :write]

    revise(work, was => Details {
      ..was,
      title: "English Dialect Dictionary",
      edition: "2nd, 1989",
    })

    revise(work, was => Details { ..was, language: "Scots" })
    bo.send(Server.invitations.accept(id))
  })
}

test "nobody invites on an edition that they haven't seen, but they may invite afresh on it" {
  play(() => {
    Pair { work, ann, bo } = matched_pair()
    (_, stale) = (invite(ann, work, "bo"), Seen.of(pairing(ann, work, "bo")))
    revise(work, was => Details { ..was, edition: "Reprint, 1961" })
    expect ann.send(Server.invitations.send(stale, :namer, :eur)) fails e
      and e.code == "changed_elsewhere"

    id = invite(ann, work, "bo")
    bo.send(Server.invitations.accept(id))
    expect bo.send(Server.settlements.one(id)).citation.edition == "Reprint, 1961"
  })
}

test "a holding in a settlement can't be changed, unlisted or put in another" {
  play(() => {
    pair = matched_pair()
    Pair { work, ann, bo } = pair
    cy = owner_of("cy", work, [5, 6])
    earlier = invite(cy, work, "ann")
    current = pair.agree()

    expect ann.send(Server.invitations.accept(earlier)) fails e
      and e.message == "One of you is in another settlement for this work."
    expect invite(cy, work, "ann") fails e
      and e.message == "Their volumes are already in a settlement."
    expect invite(ann, work, "cy") fails e
      and e.message == "Your volumes are already in a settlement."
    expect shelve(bo, work, [5, 6]) fails e and e.message.contains("are in a settlement")
    expect ann.send(Server.shelves.remove(work, Seen.of(listing_of(ann, work)))) fails e
      and e.message.contains("are in a settlement")

    bo.send(Server.moves.call_off(current))
    ann.send(Server.invitations.accept(earlier))
  })
}

test "of three people who accept Ann's invitations at once, exactly one gets the settlement" {
  play(() => {
    simulate(only: [], () => {
      work = cataloged()
      ann = owner_of("ann", work, [1, 2, 3])
      names = ["bo", "cy", "di"]
      partners = names.map(name => owner_of(name, work, [4, 5, 6]))
      ids = names.map(name => invite(ann, work, name))
      replies = tasks.map_index(3, i => partners[i].post_call(Server.invitations.accept(ids[i])))
      expect replies.count(reply => reply.status() == 200) == 1
      expect ids.count(id => obstacle_to(ann, id) == :in_another_settlement) == 2
    })
  })
}

test "someone can be invited again after a refusal, but only 20 times in a day" {
  play(() => {
    Pair { work, ann, bo } = matched_pair()
    bo.send(Server.invitations.decline(invite(ann, work, "bo")))
    for _ in 2..=20 {
      ann.send(Server.invitations.withdraw(invite(ann, work, "bo")))
    }

    expect invite(ann, work, "bo") fails e and e.message.contains("Try again tomorrow")
    ann.send(Server.invitations.decline(invite(bo, work, "ann")))
    wait(24h)
    _ = invite(ann, work, "bo")
  })
}
