// Sums on sets of volumes. A work's volumes are numbered from 1 to its `count`, and `owned` lists
// the numbers on someone's shelf.

// Returns the volumes that would complete this shelf, in order.
pub fn missing(count: Size, owned: [Int]) -> List<Int> {
  claim every volume: Int {
    result.has(volume) == (1 <= volume <= count and not owned.has(volume))
  }

  claim every i in 1..result.size { result[i - 1] < result[i] }

  is_owned = marks(count, owned)
  var lacked = List<Int>()
  for volume in 1..=count {
    if not is_owned[volume] { lacked.push(volume) }
  }

  lacked
}

// Says at each volume's number whether it's on this shelf, which is quicker than a search.
fn marks(count: Size, owned: [Int]) -> List<Bool> {
  claim result.size == count + 1
  claim every volume in 1..=count { result[volume] == owned.has(volume) }

  var is_owned = List.filled(count + 1, false)
  for volume in owned {
    if 1 <= volume <= count { is_owned[volume] = true }
  }

  is_owned
}

// Returns the work's volumes that are on this shelf, in order and once each.
pub fn present(count: Size, owned: [Int]) -> List<Int> {
  claim every volume: Int {
    result.has(volume) == (1 <= volume <= count and owned.has(volume))
  }

  missing(count, missing(count, owned))
}

// Returns the volumes that the buyer lacks and the seller has, in order.
pub fn to_buy(count: Size, buyer: [Int], seller: [Int]) -> List<Int> {
  claim every volume: Int {
    result.has(volume) == (1 <= volume <= count and not buyer.has(volume) and seller.has(volume))
  }

  claim every i in 1..result.size { result[i - 1] < result[i] }

  is_offered = marks(count, seller)
  missing(count, buyer).filter(volume => is_offered[volume])
}

// Returns the volumes that neither shelf has, in order.
pub fn gaps(count: Size, first: [Int], second: [Int]) -> List<Int> {
  claim every volume: Int {
    result.has(volume)
      == (1 <= volume <= count and not first.has(volume) and not second.has(volume))
  }

  is_supplied = marks(count, second)
  missing(count, first).filter(volume => not is_supplied[volume])
}

// Whether each shelf has a volume that the other lacks, so that either owner could be the buyer.
pub fn can_settle(count: Size, first: [Int], second: [Int]) -> Bool {
  claim result
    == ((any volume in 1..=count { second.has(volume) and not first.has(volume) })
      and (any volume in 1..=count { first.has(volume) and not second.has(volume) }))

  not to_buy(count, first, second).is_empty() and not to_buy(count, second, first).is_empty()
}

// Whether two shelves make a complete set together, and neither is complete by itself.
pub fn is_match(count: Size, first: [Int], second: [Int]) -> Bool {
  claim result
    == ((every volume in 1..=count { first.has(volume) or second.has(volume) })
      and (any volume in 1..=count { not first.has(volume) })
      and (any volume in 1..=count { not second.has(volume) }))

  gaps(count, first, second).is_empty() and can_settle(count, first, second)
}

// Whether two shelves can settle, but would still lack something together.
pub fn is_partial_match(count: Size, first: [Int], second: [Int]) -> Bool {
  claim result
    == (can_settle(count, first, second)
      and any volume in 1..=count { not first.has(volume) and not second.has(volume) })

  not gaps(count, first, second).is_empty() and can_settle(count, first, second)
}

// Writes volumes that are in order as a bookseller would, as in "1–3, 5, 8–9".
pub fn ranges(volumes: [Int]) -> Text {
  var runs = List<(Int, Int)>()
  for volume in volumes {
    if runs.last() is some((_, last)) and last == volume - 1 {
      runs[runs.size - 1].1 = volume
    } else {
      runs.push((volume, volume))
    }
  }

  runs.map(((first, last)) => if first == last { "{first}" } else { "{first}–{last}" }).join(", ")
}

// The same with a noun, as in "volume 4" or "volumes 1–3, 5".
pub fn describe(volumes: [Int]) -> Text {
  match volumes.size {
    0 => "no volumes"
    1 => "volume {ranges(volumes)}"
    else => "volumes {ranges(volumes)}"
  }
}
