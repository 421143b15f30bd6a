// The terms that locating's claims are written in. They say what README.md and NOTES.md do, and
// none of them calls the code that they judge.
part of locating

// The line has every equation that's recorded and that conflicts with no other, and no more.
spec fn is_line_of(entries: [Entry], line: Line) -> Bool {
  every equation: Equation {
    line.has_equation(equation)
      == ((any entry in entries {
        entry.record.event is :equation(given, _) and given == equation
      })
        and every entry in entries {
          if entry.record.event is :equation(other, _) { can_both_be_true(equation, other) }
        })
  }
}

// The pose that a record states in full, if it's a fix.
spec fn stated_by(entry: Entry) -> Pose? {
  match entry.record.event {
    :start(at, direction) | :checkpoint(at, direction) | :end(at, direction) => Pose {
      place: Place { section: at.section, milepost: at.milepost },
      direction,
    }
    :equation(equation, direction) => Pose {
      place: Place { section: equation.section + 1, milepost: equation.ahead },
      direction,
    }
    :sample(_) | :reversal(_) => none
  }
}

// Whether entry `i` is the record that was written next after the entry before it.
pub spec fn follows(entries: [Entry], i: Int) -> Bool {
  0 < i < entries.size
    and entries[i].record.number == entries[i - 1].record.number + 1
    and entries[i - 1].record.event is not :end(_, _)
}

// Whether there's a fix at or before entry `i`, with no record lost since.
spec fn is_unbroken(entries: [Entry], i: Int) -> Bool {
  decreases i

  if not (0 <= i < entries.size) { return false }
  stated_by(entries[i]) is not none or (follows(entries, i) and is_unbroken(entries, i - 1))
}

// Whether the entries from `first` lead to a fix at `end`, with no break and no other fix.
spec fn is_stretch(entries: [Entry], first: Int, end: Int) -> Bool {
  0 <= first <= end < entries.size
    and stated_by(entries[end]) is not none
    and every i in first..end { stated_by(entries[i]) is none and follows(entries, i + 1) }
}

// The position of the first fix at or after entry `i`, unless a break comes before it.
spec fn fix_ahead(entries: [Entry], i: Int) -> Int? {
  claim if result is some(fix) { is_stretch(entries, i, fix) }

  decreases entries.size - i

  if not (0 <= i < entries.size) { return none }
  if stated_by(entries[i]) is not none { return i }
  if follows(entries, i + 1) { fix_ahead(entries, i + 1) } else { none }
}

spec fn is_joined_to_fix(entries: [Entry], i: Int) -> Bool {
  is_unbroken(entries, i) or fix_ahead(entries, i) is not none
}

// Where a log puts the vehicle, in terms of a tape measure that's laid along the rails. Equations
// don't affect a tape, so this only has to add and subtract distances.
spec data Tape { ticks: Int, direction: Direction, fix_section: Int }

// Where the intact records put the vehicle once entry `i` has been read, counting from the last
// fix. It leaves out whatever lost records said, and it's none before the first fix.
spec fn tape_at(line: Line, entries: [Entry], i: Int) -> Tape? {
  decreases (i, 1)

  if not (0 <= i < entries.size) { return none }
  if stated_by(entries[i]) is some(fix) {
    return Tape {
      ticks: line.along(fix.place),
      direction: fix.direction,
      fix_section: fix.place.section,
    }
  }

  tape = try tape_arriving(line, entries, i)
  if entries[i].record.event is :reversal(direction) { Tape { ..tape, direction } } else { tape }
}

// Where entry `i`'s distance takes the vehicle, whatever else that record says.
spec fn tape_arriving(line: Line, entries: [Entry], i: Int) -> Tape? {
  decreases (i, 0)

  if not (0 < i < entries.size) { return none }
  tape = try tape_at(line, entries, i - 1)
  rolled = entries[i].record.rolled
  Tape {
    ..tape,
    ticks: if tape.direction is :up { tape.ticks + rolled } else { tape.ticks - rolled },
  }
}

spec fn is_at(line: Line, tape: Tape, pose: Pose) -> Bool {
  line.along(pose.place) == tape.ticks
    and pose.direction == tape.direction
    and line.joins(tape.fix_section, pose.place.section)
}

spec fn is_counted(line: Line, entries: [Entry], i: Int, location: Location) -> Bool {
  (:certain(pose) | :estimated(pose, _)) = location else return true
  tape_at(line, entries, i) is some(tape) and is_at(line, tape, pose)
}

// Where the records from entry `i` to the fix ahead put the vehicle once entry `i` has been read.
spec fn tape_back(line: Line, entries: [Entry], i: Int) -> Tape? {
  decreases entries.size - i

  if not (0 <= i < entries.size) { return none }
  if stated_by(entries[i]) is not none { return tape_at(line, entries, i) }
  if not follows(entries, i + 1) { return none }

  tape = try tape_back(line, entries, i + 1)
  direction = try direction_arriving(entries, i + 1)
  rolled = entries[i + 1].record.rolled
  Tape {
    ..tape,
    ticks: if direction is :up { tape.ticks - rolled } else { tape.ticks + rolled },
    direction,
  }
}

// Which way the vehicle comes to entry `i`, going by the first reversal or fix from there on.
spec fn direction_arriving(entries: [Entry], i: Int) -> Direction? {
  decreases entries.size - i

  if not follows(entries, i) { return none }
  if stated_by(entries[i]) is some(fix) { return fix.direction }
  match entries[i].record.event {
    :reversal(:up) => Direction.down
    :reversal(:down) => Direction.up
    else => direction_arriving(entries, i + 1)
  }
}

// Whether entry `i` is a reversal that disagrees with the next reversal or fix.
spec fn is_wrong_reversal(entries: [Entry], i: Int) -> Bool {
  entries.get(i) is some(entry)
    and entry.record.event is :reversal(stated)
    and direction_arriving(entries, i + 1) is some(next)
    and stated != next
}

// Whether there's such a reversal anywhere in the stretch that leads to the same fix as entry `i`.
spec fn has_wrong_reversal(entries: [Entry], i: Int) -> Bool {
  fix = fix_ahead(entries, i) else return false
  any j in 0..fix {
    fix_ahead(entries, j) == fix and is_wrong_reversal(entries, j)
  }
}

// Whether counting on leaves entry `i` in a doubt that doesn't name a contradiction.
spec fn is_cut_off(line: Line, entries: [Entry], i: Int) -> Bool {
  doubt_at(line, entries, i) is some(cause)
    and not contradictions_before(line, entries, entries.size).has(cause)
}

spec fn is_counted_back(line: Line, entries: [Entry], i: Int) -> Bool {
  is_cut_off(line, entries, i)
    and fix_ahead(entries, i) is some(fix)
    and doubt_at(line, entries, fix) is none
    and not has_wrong_reversal(entries, i)
}

spec fn is_placed_back(line: Line, entries: [Entry], i: Int, location: Location) -> Bool {
  location is :certain(pose)
    and tape_back(line, entries, i) is some(tape)
    and is_at(line, tape, pose)
    and line.has(pose.place)
}

// Whether counting back made the change that it should to entry `i`'s location, and no other.
spec fn is_settled(
  line: Line,
  entries: [Entry],
  i: Int,
  before: Location,
  after: Location,
) -> Bool {
  if is_counted_back(line, entries, i) {
    is_placed_back(line, entries, i, after)
  } else {
    after == before
  }
}

// Whether entry `i` contradicts the line, or a count that's free of doubt.
spec fn is_contradiction(line: Line, entries: [Entry], i: Int) -> Bool {
  decreases (i, 1)

  if not (0 <= i < entries.size) { return false }
  event = entries[i].record.event
  stated = stated_by(entries[i])
  if event is :equation(equation, _) and not line.has_equation(equation) { return true }
  if stated is some(fix) and not line.has(fix.place) { return true }

  if doubt_arriving(line, entries, i) is not none { return false }
  tape = tape_arriving(line, entries, i) else return false
  (stated is some(fix) and not is_at(line, tape, fix))
    or (event is :reversal(direction) and direction == tape.direction)
}

// The byte positions of the contradictions among the first `count` entries.
spec fn contradictions_before(line: Line, entries: [Entry], count: Int) -> [Int] {
  if not (0 < count <= entries.size) { return [] }
  earlier = contradictions_before(line, entries, count - 1)
  if is_contradiction(line, entries, count - 1) {
    earlier + [Int(entries[count - 1].at)]
  } else {
    earlier
  }
}

// Whether all that a contradiction's message says is true of a record at its byte.
spec fn is_explained(line: Line, entries: [Entry], contradiction: Problem) -> Bool {
  any i in 0..entries.size {
    entries[i].at == contradiction.at and is_reason(line, entries, i, contradiction.kind)
  }
}

spec fn is_reason(line: Line, entries: [Entry], i: Int, kind: problem.Kind) -> Bool {
  entry = entries.get(i) else return false
  match kind {
    :conflicting_equation(section) => entry.record.event is :equation(equation, _)
      and equation.section == section
      and not line.has_equation(equation)
    :off_the_line(place) =>
      stated_by(entry) is some(fix) and fix.place == place and not line.has(place)
    :wrong_fix(stated, counted) => stated_by(entry) == stated
      and stated != counted
      and follows(entries, i)
      and tape_arriving(line, entries, i) is some(tape)
      and is_at(line, tape, counted)
      and line.has(counted.place)
    :reversal_without_change => entry.record.event is :reversal(direction)
      and follows(entries, i)
      and tape_arriving(line, entries, i) is some(tape)
      and tape.direction == direction
    :unreadable(_) | :missing(_) | :out_of_order(_, _) | :no_start | :after_end | :no_end => false
  }
}

// Each doubt below is the byte position of the problem that causes it, or none if there's no doubt.

spec fn cause_of(location: Location) -> Int? {
  match location {
    :certain(_) => none
    :estimated(_, cause) | :unknown(cause) => Int(cause)
  }
}

// The doubt about entry `i`'s location, once the whole log has been read, and before any is counted
// back.
spec fn doubt_at(line: Line, entries: [Entry], i: Int) -> Int? {
  doubt_leaving(line, entries, i) else doubt_from_ahead(line, entries, i)
}

// Doubt begins at a break in the records, and keeps its first cause.
spec fn doubt_arriving(line: Line, entries: [Entry], i: Int) -> Int? {
  decreases (i, 0)

  if not (0 < i < entries.size) { return 0 }  // Nothing is known before the first fix.
  if doubt_leaving(line, entries, i - 1) is some(cause) { return cause }
  if follows(entries, i) { none } else { entries[i - 1].at + record_size }
}

// It also begins at a contradiction, and it lasts until the next fix.
spec fn doubt_leaving(line: Line, entries: [Entry], i: Int) -> Int? {
  decreases (i, 2)

  if not (0 <= i < entries.size) { return 0 }
  if stated_by(entries[i]) is none and doubt_arriving(line, entries, i) is some(cause) {
    return cause
  }

  if is_contradiction(line, entries, i) { Int(entries[i].at) } else { none }
}

// A contradiction's doubt also reaches back, to the fix or the break before it. Only a miscount's
// goes further.
spec fn doubt_from_ahead(line: Line, entries: [Entry], i: Int) -> Int? {
  decreases entries.size - i

  if not follows(entries, i + 1) { return none }
  if is_contradiction(line, entries, i + 1) { return Int(entries[i + 1].at) }
  if stated_by(entries[i + 1]) is none {
    doubt_from_ahead(line, entries, i + 1)
  } else {
    miscount_ahead(line, entries, i)
  }
}

// A miscount's doubt reaches back to the equation's record or the break before it.
spec fn miscount_ahead(line: Line, entries: [Entry], i: Int) -> Int? {
  decreases entries.size - i

  if not follows(entries, i + 1) { return none }
  if is_miscount(line, entries, i + 1) { return Int(entries[i + 1].at) }
  if entries[i + 1].record.event is :equation(_, _) { return none }
  miscount_ahead(line, entries, i + 1)
}

// Whether entry `i` is a known equation that disagrees with the count, or another fix that a known
// equation rules out.
spec fn is_miscount(line: Line, entries: [Entry], i: Int) -> Bool {
  entry = entries.get(i) else return false
  if entry.record.event is :equation(equation, _) {
    return line.has_equation(equation) and is_contradiction(line, entries, i)
  }

  stated_by(entry) is some(fix) and not line.has(fix.place)
}

spec fn keeps_to_line(line: Line, entry: Entry, location: Location) -> Bool {
  match location {
    :certain(pose) => line.has(pose.place)
    :estimated(pose, _) => entry.record.event is not :sample(_) or line.has(pose.place)
    :unknown(_) => true
  }
}

// The place that an entry's row shows, if it has a row.
spec fn sample_place(entry: Entry, location: Location) -> Place? {
  if entry.record.event is not :sample(_) { return none }
  (:certain(pose) | :estimated(pose, _)) = location else return none
  pose.place
}

// Whether a sample whose place is ruled out has lost it, and any other location is as it was
// counted.
spec fn is_dropped_if_ruled_out(
  entries: [Entry],
  entry: Entry,
  counted: Location,
  final: Location,
) -> Bool {
  place = sample_place(entry, counted) else return final == counted
  if not is_ruled_out(entries, place) { return final == counted }
  :unknown(cause) = final else return false
  if cause_of(counted) is some(own) {
    cause == own
  } else {
    is_first_to_rule_out(entries, place, cause)
  }
}

spec fn was_at(locations: [Location], section: Int, milepost: Int) -> Bool {
  any location in locations {
    location is :certain(pose) and pose.place.section == section and pose.place.milepost == milepost
  }
}

// Whether the place lies between two certain locations of its own section.
spec fn is_known_track(locations: [Location], place: Place) -> Bool {
  (any low in locations {
    low is :certain(pose)
      and pose.place.section == place.section
      and pose.place.milepost <= place.milepost
  })
    and (any high in locations {
      high is :certain(pose)
        and pose.place.section == place.section
        and pose.place.milepost >= place.milepost
    })
}

spec fn is_founded(locations: [Location], location: Location) -> Bool {
  :estimated(estimate, _) = location else return true
  is_known_track(locations, estimate.place)
}

// Whether the count at entry `i` leads to track where the vehicle has certainly been.
spec fn has_estimate(line: Line, entries: [Entry], locations: [Location], i: Int) -> Bool {
  tape = tape_at(line, entries, i) else return false
  any pose: Pose {
    is_at(line, tape, pose) and is_known_track(locations, pose.place)
  }
}
