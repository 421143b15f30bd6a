// The terms that locating's claims are written in. They say what NOTES.md does, and none of them
// calls the code that they judge.
part of locating

// The line has every equation that's recorded and that no other contradicts, and has no others.
spec fn is_line_of(entries: [Entry], line: Line) -> Bool {
  every equation: Equation {
    line.has_equation(equation)
      == ((any entry in entries {
        entry.record.event is :equation(given, _) and given == equation
      })
        and every entry in entries {
          if entry.record.event is :equation(other, _) { can_both_be_true(equation, other) }
        })
  }
}

// What follows says where a log puts the vehicle, in terms of a tape measure that's laid along the
// rails. Equations don't affect a tape, so this only has to add and subtract distances.

spec data Tape { reading: Int, direction: Direction, fix_section: Int }

spec fn tape_of(line: Line, section: Int, milepost: Int, direction: Direction) -> Tape {
  Tape { reading: milepost + line.correction(section), direction, fix_section: section }
}

// Where the vehicle is at entry `i`. It's none if a record is lost between the last fix and there.
spec fn tape_at(line: Line, entries: [Entry], i: Int) -> Tape? {
  decreases i

  if not (0 <= i < entries.size) { return none }
  record = entries[i].record
  match record.event {
    :start(at, direction) | :checkpoint(at, direction) | :end(at, direction) =>
      return tape_of(line, at.section, at.milepost, direction)
    :equation(equation, direction) =>
      return tape_of(line, equation.section + 1, equation.ahead, direction)
    :sample(_) | :reversal(_) => {}
  }

  if i == 0 or record.number != entries[i - 1].record.number + 1 { return none }
  before = try tape_at(line, entries, i - 1)
  Tape {
    reading: if before.direction is :up {
      before.reading + record.rolled
    } else {
      before.reading - record.rolled
    },
    direction: if record.event is :reversal(direction) { direction } else { before.direction },
    fix_section: before.fix_section,
  }
}

spec fn is_true(line: Line, entries: [Entry], i: Int, location: Location) -> Bool {
  :certain(pose) = location else return true
  tape = tape_at(line, entries, i) else return false
  line.along(pose.place) == tape.reading
    and pose.direction == tape.direction
    and line.joins(tape.fix_section, pose.place.section)
}

spec fn is_on_line(line: Line, entry: Entry, location: Location) -> Bool {
  match location {
    :certain(pose) => line.has(pose.place)
    :estimated(pose, _) => entry.record.event is not :sample(_) or line.has(pose.place)
    :unknown(_) => true
  }
}

spec fn was_at(locations: [Location], section: Int, milepost: Int) -> Bool {
  any location in locations {
    location is :certain(pose) and pose.place.section == section and pose.place.milepost == milepost
  }
}

// An estimate has to lie between two certain locations of its own section.
spec fn is_founded(locations: [Location], location: Location) -> Bool {
  :estimated(estimate, _) = location else return true
  place = estimate.place
  (any low in locations {
    low is :certain(pose)
      and pose.place.section == place.section
      and pose.place.milepost <= place.milepost
  })
    and (any high in locations {
      high is :certain(pose)
        and pose.place.section == place.section
        and pose.place.milepost >= place.milepost
    })
}
