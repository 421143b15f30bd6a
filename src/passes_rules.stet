// Passes, as README.md defines them. None of these terms calls the code that it judges.
part of passes

// Whether there's no reversal or break after entry `i`, up to entry `j`.
spec fn is_one_pass(entries: [Entry], i: Int, j: Int) -> Bool {
  every k in i + 1..j + 1 {
    follows(entries, k) and entries[k].record.event is not :reversal(_)
  }
}

// The distances of the first `count` entries, added up.
spec fn rolled_before(entries: [Entry], count: Int) -> Int {
  entry = entries.get(count - 1) else return 0
  rolled_before(entries, count - 1) + entry.record.rolled
}

// The distance rolled from entry `i` to a later entry `j`, if they're in one pass.
pub spec fn rolled_between(entries: [Entry], i: Int, j: Int) -> Int? {
  if not is_one_pass(entries, i, j) { return none }
  rolled_before(entries, j + 1) - rolled_before(entries, i + 1)
}
