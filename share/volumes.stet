// Sums on sets of volumes. A work's volumes are numbered from 1 to its `count`, and `owned` lists
// the numbers on someone's shelf.

// Returns the volumes that would complete this shelf, in order.
pub fn missing(count: Int, owned: [Int]) -> List<Int> {
  claim every volume: Int {
    result.has(volume) == (1 <= volume <= count and not owned.has(volume))
  }

  claim every i in 1..result.size { result[i - 1] < result[i] }

  var lacked = List<Int>()
  for volume in 1..=count {
    if not owned.has(volume) { lacked.push(volume) }
  }

  lacked
}

// Returns the work's volumes that are on this shelf, in order and once each.
pub fn present(count: Int, owned: [Int]) -> List<Int> {
  claim every volume: Int {
    result.has(volume) == (1 <= volume <= count and owned.has(volume))
  }

  missing(count, missing(count, owned))
}

// Whether two shelves make a complete set together, and neither is complete by itself.
pub fn is_match(count: Int, first: [Int], second: [Int]) -> Bool {
  claim result
    == ((every volume in 1..=count { first.has(volume) or second.has(volume) })
      and (any volume in 1..=count { not first.has(volume) })
      and (any volume in 1..=count { not second.has(volume) }))

  first_lacks = missing(count, first)
  not first_lacks.is_empty()
    and not missing(count, second).is_empty()
    and first_lacks.all(volume => second.has(volume))
}

// Writes volumes that are in order as a bookseller would, as in "1–3, 5, 8–9".
pub fn ranges(volumes: [Int]) -> Text {
  var runs = List<(Int, Int)>()
  for volume in volumes {
    if runs.last() is some((_, last)) and last == volume - 1 {
      runs[runs.size - 1].1 = volume
    } else {
      runs.push((volume, volume))
    }
  }

  runs.map(((first, last)) => if first == last { "{first}" } else { "{first}–{last}" }).join(", ")
}

// The same with a noun, as in "volume 4" or "volumes 1–3, 5".
pub fn describe(volumes: [Int]) -> Text {
  match volumes.size {
    0 => "no volumes"
    1 => "volume {ranges(volumes)}"
    else => "volumes {ranges(volumes)}"
  }
}
