// Compares a work's screen and the first screen's counts with a slow model, which is written from
// the rules in NOTES.md. It calls nothing in share/volumes.stet.
import calls
import server/scenarios
import ./account
import ./catalog { Details }
import ./helpers { agreed, cataloged, owner_of, switch_account }
import ./main { play }
import ./shelves
import ./board

type Standing = free | settling | disabled | complete_sets_only
data Drawn { shelf: u8, standing: Standing }
data ModelOwner { name: Text, owned: List<Int>, standing: Standing }

const all_volumes: List<Int> = [1, 2, 3, 4, 5]

fn lacked(owned: [Int]) -> List<Int> { all_volumes.filter(volume => not owned.has(volume)) }
fn adds_to(giver: [Int], taker: [Int]) -> Bool { giver.any(volume => not taker.has(volume)) }

fn are_match(first: [Int], second: [Int]) -> Bool {
  lacked(first + second).is_empty()
    and not lacked(first).is_empty()
    and not lacked(second).is_empty()
}

fn are_partial_match(me: ModelOwner, other: ModelOwner) -> Bool {
  adds_to(me.owned, other.owned)
    and adds_to(other.owned, me.owned)
    and not lacked(me.owned + other.owned).is_empty()
    and me.standing is not :complete_sets_only
    and other.standing is not (:complete_sets_only | :disabled)
}

fn row(name: Str, gaps: [Int], named: [Text], more: Int) -> Text {
  "{name} leaves {gaps.map(gap => "{gap}").join(",")} for {named.join(",")} and {more} more"
}

// `owners` are in order of name.
fn expected_rows(me: ModelOwner, owners: [ModelOwner]) -> List<Text> {
  ranked = owners.filter(other => are_partial_match(me, other)).map(other => {
    together = me.owned + other.owned
    thirds = owners.filter(third => {
      third.name != me.name
        and third.name != other.name
        and third.standing is not (:settling | :disabled)
        and are_match(together, third.owned)
    })

    named = thirds[..min(thirds.size, 3)].map(third => copy third.name)
    rank = (other.standing is :settling, thirds.is_empty(), lacked(together).size, copy other.name)
    (rank, row(other.name, lacked(together), named, thirds.size - named.size))
  })

  ranked.sorted().map(it => copy it.1)
}

test "partial matches, finishers and counts agree with a slow model" (drawn: [Drawn; 8])
    with scenarios {
  set_time_limit(5m)
  play(() => {
    work = cataloged(Details { title: "Glossary", language: "Latin", volume_count: 5 })
    var owners = List<ModelOwner>()
    for i, it in drawn {
      // Generated numbers are mostly small, so this spreads them over all 31 shelves.
      bits = (Int(it.shelf) * 11 + i * 7) % 31 + 1
      owned = all_volumes.filter(volume => (bits >> (volume - 1)) % 2 == 1)
      owners.push(ModelOwner {
        name: "owner{i}",
        owned,
        standing: if it.standing is :settling { :free } else { it.standing },
      })
    }

    // They join in the other order, so that an order of ids isn't one of names.
    clients =
      owners.reversed().map(owner => owner_of(owner.name, work, copy owner.owned)).reversed()
    for i in 0..owners.size {
      if drawn[i].standing is not :settling or owners[i].standing is not :free { continue }
      me = copy owners[i]
      j = owners.find_where(
        other => other.standing is :free
          and adds_to(me.owned, other.owned)
          and adds_to(other.owned, me.owned)
      ) else continue
      _ = agreed(clients[i], work, clients[j])
      owners[i].standing = :settling
      owners[j].standing = :settling
    }

    for i, owner in owners {
      if owner.standing is :complete_sets_only {
        clients[i].send(Server.account.set_complete_sets_only(true))
      }

      if owner.standing is :disabled { switch_account(owner.name, is_disabled: true) }
    }

    for i, me in owners {
      if me.standing is :disabled { continue }
      rows = clients[i].send(Server.board.partial_matches(work)).map(it => {
        row(
          it.owner.name,
          it.owner.gaps,
          it.finishers.names.map(name => Text(name)),
          it.finishers.more,
        )
      })

      expect rows == expected_rows(me, owners)
      shelf = copy clients[i].send(Server.shelves.mine())[0]
      free = owners.filter(other => other.standing is not (:settling | :disabled))
      expect shelf.match_count == free.count(other => are_match(me.owned, other.owned))
      expect shelf.partial_match_count == free.count(other => are_partial_match(me, other))
    }
  })
}
