// Twist, as README.md defines it. None of these terms calls the code that it judges.
part of twist

pub spec fn cant_at(entries: [Entry], i: Int) -> Int? {
  :sample(reading) = (try entries.get(i)).record.event else return none
  Int(reading.cant)
}

// The difference in cant between two samples, or else 0.
spec fn cant_difference(entries: [Entry], i: Int, j: Int) -> Int {
  a = cant_at(entries, i) else return 0
  b = cant_at(entries, j) else return 0
  max(a - b, b - a)
}

// It counts toward twist if they're in one pass, and within `base` by the distance rolled.
spec fn difference_in_pass(entries: [Entry], base: Int, i: Int, j: Int) -> Int {
  rolled = rolled_between(entries, min(i, j), max(i, j)) else return 0
  if rolled <= base { cant_difference(entries, i, j) } else { 0 }
}

// It also counts if both are certain, and they're within `base` along known rails.
spec fn difference_along_rails(entries: [Entry], run: Run, base: Int, i: Int, j: Int) -> Int {
  distance = distance_along(run, i, j) else return 0
  if -base <= distance <= base { cant_difference(entries, i, j) } else { 0 }
}

spec fn counted_difference(entries: [Entry], run: Run, base: Int, i: Int, j: Int) -> Int {
  max(difference_in_pass(entries, base, i, j), difference_along_rails(entries, run, base, i, j))
}

// The largest such difference between entry `i` and any of the first `count` entries.
spec fn largest_difference(entries: [Entry], run: Run, base: Int, i: Int, count: Int) -> Int {
  claim result >= 0
    and every j in 0..count { counted_difference(entries, run, base, i, j) <= result }
  claim result == 0 or any j in 0..count { counted_difference(entries, run, base, i, j) == result }

  if count <= 0 { return 0 }
  max(
    largest_difference(entries, run, base, i, count - 1),
    counted_difference(entries, run, base, i, count - 1),
  )
}

pub spec fn twist_at(entries: [Entry], run: Run, base: Int, i: Int) -> Int {
  largest_difference(entries, run, base, i, entries.size)
}
