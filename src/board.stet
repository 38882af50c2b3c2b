// Who else owns volumes of a work, and whose would complete the user's set.
import server/backend { User }
import ../share/volumes
import ./access
import ./account
import ./holding { Listing }
import ./state { State }

// `gaps` are the volumes that would still be missing if their shelf and the user's were one.
pub data Owner {
  key id: Text,
  name: Text,
  listing: Listing,
  is_match: Bool,
  is_settling: Bool,
  gaps: List<Int>,
}

// Those who come nearest to completing the user's set are first.
export query other_owners(user: User, db: State, work_id: Text) -> List<Owner> {
  count = access.work(db, work_id).volume_count
  own = db.holdings.get((work_id, user.id))?.listing.volumes else []
  lacked = volumes.missing(count, own)
  var owners = List<Owner>()
  for row in db.holdings.all().under(work_id) {
    (id, listing) = (row.key().1, row.value().listing)
    if id == user.id or db.departures.has(id) { continue }
    owners.push(Owner {
      id,
      name: account.name_of(db, id),
      listing,
      is_match: volumes.is_match(count, own, listing.volumes),
      is_settling: row.value().settlement_id is not none,
      gaps: lacked.filter(volume => not listing.volumes.has(volume)),
    })
  }

  owners.sort_by(owner => (owner.gaps.size, owner.name[..]))
  owners
}
