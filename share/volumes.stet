// Sums on sets of volumes. A work's volumes are numbered from 1 to its `count`, and `owned` lists
// the numbers on someone's shelf.
import bitset { BitSet }

// Returns the volumes that would complete this shelf, in order.
pub fn missing(count: Int, owned: [Int]) -> List<Int> {
  claim every volume: Int {
    result.has(volume) == (1 <= volume <= count and not owned.has(volume))
  }

  claim every i in 1..result.size { result[i - 1] < result[i] }

  shelved = as_set(count, owned)
  var lacked = List<Int>()
  for volume in 1..=count {
    if not shelved.has(volume) { lacked.push(volume) }
  }

  lacked
}

// The work's volumes that are on this shelf, in a form that's quick to search.
pub fn as_set(count: Int, owned: [Int]) -> BitSet {
  claim every volume: Int {
    result.has(volume) == (1 <= volume <= count and owned.has(volume))
  }

  var shelved = BitSet.new()
  for volume in owned {
    if 1 <= volume <= count { shelved.add(volume) }
  }

  shelved
}

// Returns the work's volumes that are on this shelf, in order and once each.
pub fn present(count: Int, owned: [Int]) -> List<Int> {
  claim every volume: Int {
    result.has(volume) == (1 <= volume <= count and owned.has(volume))
  }

  missing(count, missing(count, owned))
}

// Returns the volumes that the buyer lacks and the seller has, in order.
pub fn to_buy(count: Int, buyer: [Int], seller: [Int]) -> List<Int> {
  claim every volume: Int {
    result.has(volume) == (1 <= volume <= count and not buyer.has(volume) and seller.has(volume))
  }

  claim every i in 1..result.size { result[i - 1] < result[i] }

  missing(count, buyer + missing(count, seller))
}

// Returns the volumes that neither shelf has, in order.
pub fn gaps(count: Int, first: [Int], second: [Int]) -> List<Int> {
  claim every volume: Int {
    result.has(volume)
      == (1 <= volume <= count and not first.has(volume) and not second.has(volume))
  }

  missing(count, first + second)
}

// Whether each shelf has a volume that the other lacks, so that either owner could be the buyer.
pub fn can_settle(count: Int, first: [Int], second: [Int]) -> Bool {
  claim result
    == ((any volume in 1..=count { second.has(volume) and not first.has(volume) })
      and (any volume in 1..=count { first.has(volume) and not second.has(volume) }))

  not to_buy(count, first, second).is_empty() and not to_buy(count, second, first).is_empty()
}

// Whether two shelves make a complete set together, and neither is complete by itself.
pub fn is_match(count: Int, first: [Int], second: [Int]) -> Bool {
  claim result
    == ((every volume in 1..=count { first.has(volume) or second.has(volume) })
      and (any volume in 1..=count { not first.has(volume) })
      and (any volume in 1..=count { not second.has(volume) }))

  gaps(count, first, second).is_empty() and can_settle(count, first, second)
}

// Whether two shelves can settle, but would still lack something together.
pub fn is_partial_match(count: Int, first: [Int], second: [Int]) -> Bool {
  claim result
    == (can_settle(count, first, second)
      and any volume in 1..=count { not first.has(volume) and not second.has(volume) })

  not gaps(count, first, second).is_empty() and can_settle(count, first, second)
}

// Writes volumes that are in order as a bookseller would, as in "1–3, 5, 8–9".
pub fn ranges(volumes: [Int]) -> Text {
  var runs = List<(Int, Int)>()
  for volume in volumes {
    if runs.last() is some((_, last)) and last == volume - 1 {
      runs[runs.size - 1].1 = volume
    } else {
      runs.push((volume, volume))
    }
  }

  runs.map(((first, last)) => if first == last { "{first}" } else { "{first}–{last}" }).join(", ")
}

// The same with a noun, as in "volume 4" or "volumes 1–3, 5".
pub fn describe(volumes: [Int]) -> Text {
  match volumes.size {
    0 => "no volumes"
    1 => "volume {ranges(volumes)}"
    else => "volumes {ranges(volumes)}"
  }
}
