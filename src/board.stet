// Who else owns volumes of a work, and whose would complete the user's set, or add to it.
import extra/text_order
import server/backend { User }
import ../share/volumes
import ./access
import ./account
import ./finishers { Finishers, Pool }
import ./holding { Listing }
import ./settlement { Party }
import ./state { State }

// `gaps` are the volumes that would still be missing if their shelf and the user's were one.
pub data Owner {
  key id: Text,
  name: Text,
  listing: Listing,
  is_match: Bool,
  is_partial_match: Bool,
  is_settling: Bool,
  gaps: List<Int>,
}

// Those who come nearest to completing the user's set are first.
export query other_owners(user: User, db: State, work_id: Text) -> List<Owner> {
  claim succeeds == db.works.has(work_id)

  // It has just the other owners who aren't disabled, and calls just the right ones a match, or a
  // partial one.
  claim if succeeds {
    every owner in result { is_listed(db, user.id, work_id, owner) }
  }

  claim if succeeds {
    every id: Text {
      if db.holdings.row((work_id, id)) is not none
          and id != user.id
          and not db.departures.has(id) {
        any owner in result { owner.id == id }
      }
    }
  }

  count = access.work(db, work_id).volume_count
  own = db.holdings.get((work_id, user.id))?.listing.volumes else []
  var owners = List<Owner>()
  for row in db.holdings.all().under(work_id) {
    invariant every owner in owners { is_listed(db, user.id, work_id, owner) }
    invariant every other: Text {
      if db.holdings.row((work_id, other)) is not none
          and not _rest.rows_left().has((work_id, other))
          and other != user.id
          and not db.departures.has(other) {
        any owner in owners { owner.id == other }
      }
    }

    (id, listing) = (row.key().1, row.value().listing)
    if id == user.id or db.departures.has(id) { continue }
    owners.push(Owner {
      id,
      name: account.name_of(db, id),
      listing,
      is_match: volumes.is_match(count, own, listing.volumes),
      is_partial_match: db.allow_gaps(user.id, id)
        and volumes.is_partial_match(count, own, listing.volumes),
      is_settling: row.value().settlement_id is not none,
      gaps: volumes.gaps(count, own, listing.volumes),
    })
  }

  owners.sort_by(owner => (owner.gaps.size, owner.name[..]))
  owners
}

spec fn is_listed(db: State, user_id: Str, work_id: Str, owner: Owner) -> Bool {
  opaque
  own = db.holdings.row((work_id, user_id))?.listing.volumes else []
  owner.id != user_id
    and not db.departures.has(owner.id)
    and db.holdings.row((work_id, owner.id))?.listing == owner.listing
    and db.works.row(work_id) is some(work)
    and owner.is_match == volumes.is_match(work.volume_count, own, owner.listing.volumes)
    and owner.is_partial_match
      == (volumes.is_partial_match(work.volume_count, own, owner.listing.volumes)
        and not db.complete_sets_only.has(user_id)
        and not db.complete_sets_only.has(owner.id))
    and owner.gaps == volumes.gaps(work.volume_count, own, owner.listing.volumes)
}

pub data PartialMatch { owner: Owner, finishers: Finishers }

// The likeliest to lead to a complete set are first.
export query partial_matches(user: User, db: State, work_id: Text) -> List<PartialMatch> {
  pool = Pool(db, work_id)
  own = Party { id: user.id, listing: db.holdings.get((work_id, user.id))?.listing else Listing {} }
  var found = other_owners(user, db, work_id)
    .filter(owner => owner.is_partial_match)
    .map(owner => PartialMatch {
      owner,
      finishers: pool.finishers(own, Party { id: owner.id, listing: owner.listing }),
    })

  // The second sort is stable, so names break its ties.
  text_order.sort_by(edit found, it => it.owner.name)
  found.sort_by(it => (it.owner.is_settling, it.finishers.names.is_empty(), it.owner.gaps.size))
  found
}
