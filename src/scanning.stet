// Finds the intact records in a log's bytes, and says what's damaged or missing between them.

import ./problem { Problem }
import ./record { Record, has_one_encoding, reads_back, record_size }

// An intact record, and the position of its first byte.
pub data Entry { at: Size, record: Record }

// After damage, this tries every byte, so it finds its way back even if bytes were lost or added.
pub fn find_entries(log: [u8]) -> List<Entry> {
  claim never panics
  claim terminates
  claim every entry in result { record_at(log, entry.at) == entry.record }
  claim every i in 1..result.size { result[i - 1].at + record_size <= result[i].at }

  // No intact record is passed over, unless it overlaps one that was found.
  claim every at in 0..log.size { record_at(log, at) is none or is_in_entry(result, at) }

  var entries = List<Entry>(), at: Size = 0
  while at < log.size {
    if record_at(log, at) is some(record) {
      entries.push(Entry { at, record })
      at += record_size
    } else {
      at += 1
    }
  }

  entries
}

fn record_at(log: [u8], at: Size) -> Record? { Record.decode(try log.slice(at, at + record_size)) }

// The claims above are in terms of `record_at`, so this says what that finds.
pub proof fn finds_just_what_was_written(log: [u8], at: Size, record: Record) {
  claim (record_at(log, at) == record) == appears_at(log, record.encode(), at)

  reads_back(record)
  if at + record_size <= log.size { has_one_encoding(log[at..at + record_size]) }
}

spec fn is_in_entry(entries: [Entry], at: Int) -> Bool {
  any entry in entries { entry.at <= at < entry.at + record_size }
}

// Where the entry at `index` would begin in an undamaged log, going by the one before it.
pub fn expected_at(entries: [Entry], index: Size) -> Size {
  if index == 0 { 0 } else { entries[index - 1].at + record_size }
}

fn expected_number(entries: [Entry], index: Size) -> Int {
  if index == 0 { 0 } else { Int(entries[index - 1].record.number) + 1 }
}

fn is_after_end(entries: [Entry], index: Size) -> Bool {
  index > 0 and entries[index - 1].record.event is :end(_, _)
}

// Only the numbers can tell this, since a whole record may vanish, and stray bytes may hide none.
// But what comes after an end is from another run, even if its number happens to fit.
pub fn is_in_sequence(entries: [Entry], index: Size) -> Bool {
  entries[index].record.number == expected_number(entries, index)
    and not is_after_end(entries, index)
}

fn sorted_numbers(entries: [Entry]) -> List<u32> {
  claim result.is_sorted()
  claim every entry in entries { result.has(entry.record.number) }
  claim every number in result {
    any entry in entries { entry.record.number == number }
  }

  entries.map(entry => entry.record.number).sorted()
}

// Whether any of the sorted numbers is at least `first`, and below `end`.
fn has_number_in(numbers: [u32], first: Int, end: Int) -> Bool {
  claim if numbers.is_sorted() {
    result == any number in numbers { first <= number < end }
  }

  numbers.get(numbers.partition_point(number => number < first)) is some(next) and next < end
}

// Lists what's wrong between the entries of a log that has `log_size` bytes, in the log's order.
pub fn find_damage(entries: [Entry], log_size: Size) -> List<Problem> {
  // Each gap in the bytes or in the numbering is reported at the byte where it begins.
  claim every i in 0..entries.size {
    if has_gap_before(entries, i) { is_reported(result, byte_after_previous(entries, i)) }
  }

  claim if log_size > byte_after_previous(entries, entries.size) {
    is_reported(result, byte_after_previous(entries, entries.size))
  }

  // So is a missing start, and whatever comes after an end.
  claim if entries.first() is some(first) and first.record.event is not :start(_, _) {
    is_reported(result, 0)
  }

  claim every i in 1..entries.size {
    if entries[i - 1].record.event is :end(_, _) {
      is_reported(result, byte_after_previous(entries, i))
    }
  }

  // Every problem that's listed is there, with the right size or numbers, and none is left out.
  claim every found in result {
    any i in 0..=entries.size { is_found_before(entries, log_size, i, found) }
  }

  claim every i in 0..=entries.size {
    every found: Problem {
      if is_found_before(entries, log_size, i, found) { result.has(found) }
    }
  }

  numbers = sorted_numbers(entries)
  var problems = List<Problem>()
  for index, entry in entries {
    invariant every i in 0..index {
      every listed: Problem {
        if is_found_before(entries, log_size, i, listed) { problems.has(listed) }
      }
    }

    at = expected_at(entries, index)
    if entry.at > at {
      problems.push(Problem { at, kind: :unreadable(entry.at - at) })
    }

    found = entry.record.number
    expected = expected_number(entries, index)
    if found >= expected and is_after_end(entries, index) {
      problems.push(Problem { at, kind: :after_end })
    } else if found > expected and not has_number_in(numbers, expected, found) {
      problems.push(Problem { at, kind: :missing(found - expected) })
    } else if found != expected {
      problems.push(Problem { at, kind: :out_of_order(found, expected) })
    } else if index == 0 and entry.record.event is not :start(_, _) {
      problems.push(Problem { at, kind: :no_start })
    }
  }

  at = expected_at(entries, entries.size)
  if log_size > at {
    problems.push(Problem { at, kind: :unreadable(log_size - at) })
  }

  if not (entries.last() is some(last) and last.record.event is :end(_, _)) {
    problems.push(Problem { at, kind: :no_end })
  }

  problems
}

spec fn byte_after_previous(entries: [Entry], i: Int) -> Int {
  previous = entries.get(i - 1) else return 0
  previous.at + record_size
}

spec fn has_gap_before(entries: [Entry], i: Int) -> Bool {
  entry = entries.get(i) else return false
  before = entries.get(i - 1) else return entry.at > 0 or entry.record.number > 0
  entry.at > before.at + record_size or entry.record.number != before.record.number + 1
}

// Whether the problem is just before entry `i`. At `entries.size`, that's the end of the log.
spec fn is_found_before(entries: [Entry], log_size: Int, i: Int, found: Problem) -> Bool {
  before = entries.get(i - 1)
  after = entries.get(i)
  due = if before is some(entry) { entry.record.number + 1 } else { 0 }
  has_ended = before is some(entry) and entry.record.event is :end(_, _)
  found.at == byte_after_previous(entries, i) and match found.kind {
    :unreadable(size) => size > 0
      and found.at + size == if after is some(entry) { entry.at } else { log_size }
    :missing(count) => count > 0
      and not has_ended
      and after is some(entry)
      and entry.record.number == due + count
      and are_absent(entries, due, due + count)
    :out_of_order(number, expected) => after is some(entry)
      and entry.record.number == number
      and expected == due
      and (number < due or (not has_ended and not are_absent(entries, due, number)))
    :no_start => before is none
      and after is some(entry)
      and entry.record.number == 0
      and entry.record.event is not :start(_, _)
    :after_end => has_ended and after is some(entry) and entry.record.number >= due
    :no_end => after is none and not has_ended
    :conflicting_equation(_) | :off_the_line(_) | :wrong_fix(_, _) | :reversal_without_change =>
      false
  }
}

// Whether the log has no record with a number from `first` up to `end`, wherever it might be.
spec fn are_absent(entries: [Entry], first: Int, end: Int) -> Bool {
  every entry in entries { entry.record.number < first or entry.record.number >= end }
}

spec fn is_reported(problems: [Problem], at: Int) -> Bool {
  any problem in problems { problem.at == at }
}
