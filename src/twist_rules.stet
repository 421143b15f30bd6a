// Twist, as README.md defines it. None of these terms calls the code that it judges.
part of twist

pub spec fn cant_at(entries: [Entry], i: Int) -> Int? {
  :sample(reading) = (try entries.get(i)).record.event else return none
  Int(reading.cant)
}

// The difference in cant between two samples of one pass that are within `base`, or else 0.
spec fn cant_difference(entries: [Entry], base: Int, i: Int, j: Int) -> Int {
  a = cant_at(entries, i) else return 0
  b = cant_at(entries, j) else return 0
  rolled = rolled_between(entries, min(i, j), max(i, j)) else return 0
  if rolled <= base { max(a - b, b - a) } else { 0 }
}

// The largest such difference between entry `i` and any of the first `count` entries.
spec fn largest_difference(entries: [Entry], base: Int, i: Int, count: Int) -> Int {
  claim result >= 0 and every j in 0..count { cant_difference(entries, base, i, j) <= result }
  claim result == 0 or any j in 0..count { cant_difference(entries, base, i, j) == result }

  if count <= 0 { return 0 }
  max(largest_difference(entries, base, i, count - 1), cant_difference(entries, base, i, count - 1))
}

pub spec fn twist_at(entries: [Entry], base: Int, i: Int) -> Int {
  largest_difference(entries, base, i, entries.size)
}
