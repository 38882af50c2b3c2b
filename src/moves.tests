import tasks
import server/scenarios { TestClient, kill, start, wait }
import ./account { joined, signed_in }
import ./helpers {
  Pair, cancel_as_admin, invite, listing_of, matched_pair, outcome_of, owner_of, priced, recount,
  shelve,
}
import ./referrals
import ./invitations
import ./main { play }
import ./shelves
import ./turns { Move }
import ./settlements
import ./messages

with scenarios

test "a chooser who buys pays for the three they lack, and the seller keeps the spare" {
  play(() => {
    pair = matched_pair()
    (Pair { work, ann, bo }, id) = (pair, priced(pair))
    bo.send(Server.moves.choose(id, :buy))
    sale = (ann.send(Server.settlements.one(id)).deal else panic("he has chosen")).sale
    expect sale.volumes == [1, 2, 3] and sale.total == 37.50

    expect ann.send(Server.moves.confirm_volumes(id)) fails e
      and e.message.contains("Only the buyer")
    expect bo.send(Server.moves.confirm_payment(id)) fails e
      and e.message.contains("Only the seller")
    bo.send(Server.moves.confirm_volumes(id))
    expect listing_of(bo, work).volumes == [4, 5, 6] and outcome_of(bo, id) is none

    ann.send(Server.moves.confirm_payment(id))
    expect outcome_of(bo, id) == :completed
    expect listing_of(bo, work).volumes == [1, 2, 3, 4, 5, 6]
    expect listing_of(ann, work).volumes == [4]

    // Her spare volume is free for another settlement.
    _ = invite(owner_of("cy", work, [1, 2, 3, 5, 6]), work, "ann")
  })
}

test "a chooser who sells all that they have is left with no holding" {
  play(() => {
    pair = matched_pair()
    shelve(pair.bo, pair.work, [5, 6])
    (Pair { work, ann, bo }, id) = (pair, priced(pair))
    bo.send(Server.moves.choose(id, :sell))
    expect bo.send(Server.settlements.one(id)).deal?.sale.total == 25

    replies = tasks.map_index(2, i => {
      if i == 0 {
        ann.post_call(Server.moves.confirm_volumes(id))
      } else {
        bo.post_call(Server.moves.confirm_payment(id))
      }
    })

    expect replies.all(reply => reply.status() < 300)
    expect listing_of(ann, work).volumes == [1, 2, 3, 4, 5, 6]
    expect bo.send(Server.shelves.mine()).is_empty()
  })
}

test "only the namer names a price, only once, and only the other chooses" {
  play(() => {
    Pair { work, ann, bo } = matched_pair()
    id = invite(ann, work, "bo")
    expect ann.send(Server.moves.name_price(id, 10)) fails e
      and e.message.contains("hasn't been accepted")
    bo.send(Server.invitations.accept(id))
    expect bo.send(Server.moves.name_price(id, 10)) fails e
      and e.message.contains("partner would name")
    expect bo.send(Server.moves.choose(id, :buy)) fails e
      and e.message.contains("No price has been")

    ann.send(Server.moves.name_price(id, 10))
    expect ann.send(Server.moves.name_price(id, 11)) fails e
      and e.message == "The price has been named, and can't be changed."
    expect ann.send(Server.moves.choose(id, :buy)) fails e and e.message.contains("partner chooses")
    for stranger in [joined("cy"), signed_in("admin")] {
      expect stranger.send(Server.moves.choose(id, :buy)) fails e and e.kind is :not_found
    }

    bo.send(Server.moves.choose(id, :buy))
    expect bo.send(Server.moves.choose(id, :sell)) fails e
      and e.message.contains("choice has been made")
    expect bo.send(Server.settlements.one(id)).offer?.price == 10
  })
}

test "a price that's nothing, negative, too fine or too large is refused" {
  play(() => {
    pair = matched_pair()
    id = pair.agree()
    for price in ["0", "-5", "1.005", "100000.01"] {
      body = "\{\"id\": \"{id}\", \"price\": {price}}"
      expect pair.ann.post("/_calls/moves/name_price", body).status() == 400
    }

    expect pair.ann.post("/_calls/moves/name_price", "\{\"id\": \"{id}\", \"price\": 0.01}")
        .status()
      == 200
  })
}

test "either can call it off before the price, which frees both, and neither can after" {
  play(() => {
    pair = matched_pair()
    Pair { work, ann, bo } = pair
    first = pair.agree()
    bo.send(Server.moves.call_off(first))
    expect outcome_of(ann, first) == :called_off(:chooser)
    expect listing_of(ann, work).volumes == [1, 2, 3, 4]

    second = priced(pair)
    for party in [ann, bo] {
      expect party.send(Server.moves.call_off(second)) fails e and e.message.contains("too late")
    }
  })
}

test "a price can be closed once it has gone unanswered for 14 days, and not before" {
  play(() => {
    pair = matched_pair()
    (Pair { work, ann, bo }, id) = (pair, priced(pair))
    wait(335h)
    expect ann.send(Server.moves.close_unanswered(id)) fails e
      and e.message.contains("still has time")
    wait(1h)
    expect bo.send(Server.moves.close_unanswered(id)) fails e and e.kind is :forbidden
    ann.send(Server.moves.close_unanswered(id))
    expect bo.send(Server.moves.choose(id, :buy)) fails e and e.message.contains("has ended")
    shelve(ann, work, [1])
  })
}

test "of a price and a call-off, or two choices, that arrive together, just one counts" {
  play(() => {
    simulate(only: [], () => {
      pair = matched_pair()
      first = pair.agree()
      replies = tasks.map_index(2, i => {
        if i == 0 {
          pair.bo.post_call(Server.moves.call_off(first))
        } else {
          pair.ann.post_call(Server.moves.name_price(first, 9))
        }
      })

      expect replies.count(reply => reply.status() == 200) == 1

      id = if outcome_of(pair.ann, first) is none { first } else { priced(pair) }
      choices =
        tasks.map_index(2, i => pair.bo.post_call(Server.moves.choose(id, Direction.all[i])))
      expect choices.count(reply => reply.status() == 200) == 1
      expect (pair.bo.send(Server.settlements.one(id)).deal?.buyer == :chooser)
        == (choices[0].status() == 200)
    })
  })
}

test "a sale is completed once and in full, even if the server crashes or its disk fails" {
  play(() => {
    pair = matched_pair()
    (Pair { work, ann, bo }, id) = (pair, priced(pair))
    bo.send(Server.moves.choose(id, :sell))
    ann.send(Server.moves.confirm_volumes(id))
    kill()
    start([])

    same_call = bo.with_header("idempotency-key", "paid")
    _ = simulate(() => same_call.post_call(Server.moves.confirm_payment(id)))
    same_call.send(Server.moves.confirm_payment(id))
    expect listing_of(ann, work).volumes == [1, 2, 3, 4, 5, 6]
      and listing_of(bo, work).volumes == [4]
  })
}

// ## Whatever people do

// Someone tries a move, whether or not it's theirs to make, on one of the three invitations.
data Attempt { person: u8, invitation: u8, move: Move, direction: Direction }

fn make(party: TestClient, id: Str, move: Move, direction: Direction) {
  match move {
    :accept => party.send(Server.invitations.accept(id))
    :decline => party.send(Server.invitations.decline(id))
    :withdraw => party.send(Server.invitations.withdraw(id))
    :call_off => party.send(Server.moves.call_off(id))
    :name_price => party.send(Server.moves.name_price(id, 7))
    :choose => party.send(Server.moves.choose(id, direction))
    :close_unanswered => party.send(Server.moves.close_unanswered(id))
    :confirm_volumes => party.send(Server.moves.confirm_volumes(id))
    :confirm_payment => party.send(Server.moves.confirm_payment(id))
    :take_back => party.send(Server.moves.take_back(id))
    :ask_for_help => party.send(Server.referrals.ask(id, "Stuck"))
    :write => party.send(Server.messages.send(id, "Hello"))
  }
}

fn offered(party: TestClient, id: Str) -> List<Move> {
  (party.send(Server.settlements.one(id)) catch _ { return [] }).moves
}

test "the server allows just the moves that it offers, and no volume is made or lost" (
  attempts: List<Attempt>,
) {
  set_time_limit(5m)
  play(() => {
    Pair { work, ann, bo } = matched_pair()
    cy = owner_of("cy", work, [1, 2, 3, 5, 6])
    ids = [invite(ann, work, "bo"), invite(bo, work, "cy"), invite(cy, work, "ann", seat: :chooser)]
    people = [ann, bo, cy]
    for attempt in attempts[..min(attempts.size, 20)] {
      (party, id) = (people[attempt.person % 3], ids[attempt.invitation % 3])
      is_offered = offered(party, id).has(attempt.move)
      expect is_offered != (make(party, id, attempt.move, attempt.direction) fails _)

      // Few attempts succeed, so this takes the settlement a step further.
      for person in people {
        if offered(person, id).first_where(move => turns.is_turn([move])) is some(move) {
          make(person, id, move, attempt.direction)
          break
        }
      }
    }

    owned = people.flat_map(person => listing_of(person, work).volumes)
    expect owned.sorted() == [1, 1, 2, 2, 3, 3, 4, 4, 5, 5, 6, 6]
  })
}

type Count = Int where 4 <= it <= 9

// Before each step, a librarian tries to give the work another number of volumes.
test "any number that fits the shelves can be cataloged at any stage, and the sale is the same" (
  counts: [Count; 5],
  direction: Direction,
  is_canceled: Bool,
) {
  set_time_limit(5m)
  play(() => {
    pair = matched_pair()
    (Pair { work, ann, bo }, id) = (pair, pair.agree())
    (buyer, seller) = if direction is :buy { (bo, ann) } else { (ann, bo) }
    for step, count in counts {
      expect (recount(work, count) fails _) == (count < 6)
      match step {
        0 => ann.send(Server.moves.name_price(id, 40))
        1 => bo.send(Server.moves.choose(id, direction))
        2 => buyer.send(Server.moves.confirm_volumes(id))
        3 => seller.send(Server.referrals.ask(id, "Not paid yet"))
        4 if is_canceled => cancel_as_admin(id)
        else => seller.send(Server.moves.confirm_payment(id))
      }
    }

    shown = ann.send(Server.settlements.one(id))
    expect shown.agreed_count == 6
    expect shown.deal?.sale.total == if direction is :buy { 120 } else { 80 }
    expect listing_of(buyer, work).volumes == [1, 2, 3, 4, 5, 6]
    expect listing_of(seller, work).volumes == [4]
  })
}
