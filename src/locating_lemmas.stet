// Steps in the proofs of locating's own claims.
part of locating

// Comparing a record with the counted location finds just the contradictions that NOTES.md lists.
proof fn contradiction_is_found(line: Line, entries: [Entry], i: Int, counted: Location) {
  require 0 <= i < entries.size, cause_of(counted) == doubt_arriving(line, entries, i)
  require if counted is :certain(pose) {
    tape_arriving(line, entries, i) is some(tape)
      and is_at(line, tape, pose)
      and line.has(pose.place)
  }

  claim (find_contradiction(line, counted, entries[i].record.event) is not none)
    == is_contradiction(line, entries, i)

  if counted is :certain(pose)
      and stated_by(entries[i]) is some(fix)
      and line.has(fix.place)
      and tape_arriving(line, entries, i) is some(tape)
      and is_at(line, tape, fix) {
    one_name_for_each_spot(line, pose.place, fix.place)
  }
}

// Entries that run into a break, or the end of the log, have no fix to be counted back from.
proof fn no_fix_ahead(entries: [Entry], first: Int, end: Int) {
  require 0 <= first <= end <= entries.size, not follows(entries, end)
  require every i in first..end { stated_by(entries[i]) is none }
  claim every i in first..end { fix_ahead(entries, i) is none }
}

// The entries of a stretch have the same fix ahead, and the same doubt.
proof fn stretch_is_alike(line: Line, entries: [Entry], first: Int, end: Int) {
  require is_stretch(entries, first, end)
  claim every i in first..=end { fix_ahead(entries, i) == end }
  claim every i in first..end { doubt_at(line, entries, i) == doubt_at(line, entries, first) }
  decreases end - first

  if first < end { stretch_is_alike(line, entries, first + 1, end) }
}

// So a stretch that goes back as far as it can is counted back whole, or not at all.
proof fn stretch_is_counted_back_whole(line: Line, entries: [Entry], first: Int, end: Int) {
  require is_stretch(entries, first, end)
  require not follows(entries, first) or stated_by(entries[first - 1]) is not none
  claim not is_counted_back(line, entries, end)
  claim every i in first..end {
    is_counted_back(line, entries, i)
      == (is_cut_off(line, entries, first)
        and doubt_at(line, entries, end) is none
        and every j in first..end { not is_wrong_reversal(entries, j) })
  }

  stretch_is_alike(line, entries, first, end)
}

proof fn contradictions_are_listed(line: Line, entries: [Entry], count: Int) {
  require 0 <= count <= entries.size
  claim every j in 0..count {
    if is_contradiction(line, entries, j) {
      contradictions_before(line, entries, count).has(entries[j].at)
    }
  }

  decreases count

  if count > 0 { contradictions_are_listed(line, entries, count - 1) }
}

// A sample that's on the line can only be ruled out by an equation whose records are all reported.
proof fn only_contradictions_rule_out(entries: [Entry], run: Run) {
  require is_line_of(entries, run.line)
  require run.contradictions.map(found => Int(found.at))
    == contradictions_before(run.line, entries, entries.size)
  claim every place: Place {
    if run.line.has(place) and is_ruled_out(entries, place) { not run.contradictions.is_empty() }
  }

  // Such an equation isn't in the line, which makes each of its records a contradiction.
  contradictions_are_listed(run.line, entries, entries.size)
}
