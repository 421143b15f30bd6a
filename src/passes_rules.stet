// Passes and twist, as README.md defines them. None of these terms calls the code that it judges.
part of passes

// Whether there's no reversal or break after entry `i`, up to entry `j`.
spec fn is_one_pass(entries: [Entry], i: Int, j: Int) -> Bool {
  every k in i + 1..j + 1 {
    follows(entries, k) and entries[k].record.event is not :reversal(_)
  }
}

// The distances of the first `count` entries, added up.
spec fn rolled_before(entries: [Entry], count: Int) -> Int {
  entry = entries.get(count - 1) else return 0
  rolled_before(entries, count - 1) + entry.record.rolled
}

// The distance rolled from entry `i` to a later entry `j`, if they're in one pass.
pub spec fn rolled_between(entries: [Entry], i: Int, j: Int) -> Int? {
  if not is_one_pass(entries, i, j) { return none }
  rolled_before(entries, j + 1) - rolled_before(entries, i + 1)
}

pub spec fn cant_at(entries: [Entry], i: Int) -> Int? {
  :sample(reading) = (try entries.get(i)).record.event else return none
  Int(reading.cant)
}

// The difference in cant between two samples of one pass that are within `base`, or else 0.
spec fn cant_difference(entries: [Entry], base: Int, i: Int, j: Int) -> Int {
  a = cant_at(entries, i) else return 0
  b = cant_at(entries, j) else return 0
  rolled = rolled_between(entries, min(i, j), max(i, j)) else return 0
  if rolled <= base { max(a - b, b - a) } else { 0 }
}

// The largest such difference between entry `i` and any of the first `count` entries.
spec fn largest_difference(entries: [Entry], base: Int, i: Int, count: Int) -> Int {
  claim result >= 0 and every j in 0..count { cant_difference(entries, base, i, j) <= result }
  claim result == 0 or any j in 0..count { cant_difference(entries, base, i, j) == result }

  if count <= 0 { return 0 }
  max(largest_difference(entries, base, i, count - 1), cant_difference(entries, base, i, count - 1))
}

pub spec fn twist_at(entries: [Entry], base: Int, i: Int) -> Int {
  largest_difference(entries, base, i, entries.size)
}
