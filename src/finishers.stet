// Who could finish the set that a partial match would leave unfinished. Nothing here is saved, so
// nobody is reserved or told.
import bitset { BitSet }
import extra/text_order
import ../share/line { Line }
import ../share/volumes
import ./access
import ./account
import ./settlement { Party }
import ./state { State }

const max_named = 3

// The first few by name, and how many more there are.
pub data Finishers { names: List<Line>, more: Int }

data Candidate { id: Text, name: Line, shelf: BitSet }

// The owners of a work who are free to settle, in order of name. A work's screen asks about each of
// them for each partial match, so they're read just once.
pub type Pool { volume_count: Int, candidates: List<Candidate> }

pub fn Pool.new(db: State, work_id: Str) -> Pool {
  volume_count = access.work(db, work_id).volume_count
  var candidates = List<Candidate>()
  for row in db.holdings.all().under(work_id) {
    (id, holding) = (row.key().1, row.value())
    owned = holding.listing.volumes
    if db.departures.has(id) or holding.settlement_id is not none { continue }

    // A complete set is nobody's match.
    if volumes.missing(volume_count, owned).is_empty() { continue }
    candidates.push(Candidate { id, name: account.name_of(db, id), shelf: as_set(owned) })
  }

  text_order.sort_by(edit candidates, candidate => candidate.name)
  Pool { volume_count, candidates }
}

// Those who would be a match for these two shelves together, by today's catalog.
pub fn Pool.finishers(self, first: Party, second: Party) -> Finishers {
  gaps = volumes.gaps(@volume_count, first.listing.volumes, second.listing.volumes)
  var found = Finishers { names: [], more: 0 }
  if gaps.is_empty() { return found }

  needed = as_set(gaps)
  for candidate in @candidates {
    if candidate.id == first.id
        or candidate.id == second.id
        or not candidate.shelf.has_all(needed) {
      continue
    }

    if found.names.size < max_named { found.names.push(candidate.name) } else { found.more += 1 }
  }

  found
}

fn as_set(numbers: [Int]) -> BitSet { BitSet.of(numbers.map(number => Size(number))) }
