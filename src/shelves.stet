// A member's own holdings.
import calls { Edit, Seen }
import server/backend { Tx, User }
import ../share/volumes
import ./access
import ./board
import ./catalog { ShownWork }
import ./holding { Holding, Listing }
import ./state { State }

// The counts leave out anyone who is in a settlement for that work, and so can't be invited.
pub data OwnShelf { work: ShownWork, listing: Listing, match_count: Int, partial_match_count: Int }

export query mine(user: User, db: State) -> List<OwnShelf> {
  work_ids = db.holdings.all_with_key(it => it.owner, user.id).keys().map(key => copy key.0)
  work_ids.map(work_id => own_shelf(db, user, work_id))
}

fn own_shelf(db: State, user: User, work_id: Str) -> OwnShelf {
  owners = board.other_owners(user, db, work_id)
  OwnShelf {
    work: catalog.shown(db, work_id),
    listing: listing_for(user, db, work_id),
    match_count: owners.count(owner => owner.is_match and not owner.is_settling),
    partial_match_count: owners.count(owner => owner.is_partial_match and not owner.is_settling),
  }
}

// It's blank if the user has none of this work.
export query listing_for(user: User, db: State, work_id: Text) -> Listing {
  db.holdings.get((work_id, user.id))?.listing else Listing {}
}

// Adds or changes a holding. An Edit can't undo what was saved since its form was opened.
export mutation save(edit db: State, edit tx: Tx, work_id: Text, change: Edit<Listing>) -> Listing {
  count = access.work(db, work_id).volume_count
  typed = change.over(access.listing_to_change(db, tx.user_id, work_id))
  if typed.volumes.is_empty() { fail calls.invalid("Pick at least one volume.") }
  if typed.volumes.any(volume => volume < 1 or volume > count) {
    fail calls.invalid("This work's volumes are numbered from 1 to {count}.")
  }

  listing = Listing { ..typed, volumes: volumes.present(count, typed.volumes) }
  db.holdings.put((work_id, tx.user_id), Holding { listing })
  listing
}

export mutation remove(edit db: State, edit tx: Tx, work_id: Text, seen: Seen<Listing>) {
  seen.check_unchanged(access.listing_to_change(db, tx.user_id, work_id))
  db.holdings.remove((work_id, tx.user_id))
}
