// What follows from `locate`'s claims. Rules 1, 2 and 5 in NOTES.md hold on the real railroad, and
// not just for the equations that a log gives, whichever of a faithful recorder's records are lost
// or repeated. And no location is in doubt without a report that says why.
part of locating

// Whether these records were written as FORMAT.md asks, by a vehicle on `railroad` that was really
// at `truth[i]` when it wrote entry `i`.
pub spec fn is_faithful(railroad: Line, entries: [Entry], truth: [Pose]) -> Bool {
  truth.size == entries.size
    and (every i in 0..entries.size { is_truthful(railroad, entries[i], truth[i]) })
    and every i in 1..entries.size {
      if follows(entries, i) {
        is_step(railroad, entries[i - 1], truth[i - 1], entries[i], truth[i])
      }
    }
}

spec fn is_truthful(railroad: Line, entry: Entry, pose: Pose) -> Bool {
  if entry.record.event is :equation(equation, _) and not railroad.has_equation(equation) {
    return false
  }

  if entry.record.event is :reversal(direction) and direction != pose.direction { return false }
  railroad.has(pose.place) and (stated_by(entry) is none or stated_by(entry) == pose)
}

// Whether two consecutive records tell all that the vehicle did between them. An equation's record
// is the first at its spot going up, and the last going down.
spec fn is_step(railroad: Line, before: Entry, from: Pose, after: Entry, to: Pose) -> Bool {
  distance = railroad.along(to.place) - railroad.along(from.place)
  (if from.direction is :up { distance } else { -distance }) == after.record.rolled
    and (match after.record.event {
      :reversal(direction) => to.direction == direction and from.direction != direction
      else => to.direction == from.direction
    })
    and (to.place.section == from.place.section
      or (to.place.section == from.place.section + 1 and after.record.event is :equation(_, _))
      or (to.place.section == from.place.section - 1 and before.record.event is :equation(_, _)))
}

pub proof fn a_faithful_log_is_located_truly(railroad: Line, entries: [Entry], truth: [Pose]) {
  require is_faithful(railroad, entries, truth)

  require locate(entries) returns _

  spec run = locate(entries)

  // A location that's marked certain is where the vehicle really was.
  claim every i in 0..entries.size {
    if run.locations[i] is :certain(pose) { pose == truth[i] }
  }

  // Damage is never taken for a contradiction, and only what it cuts off from every fix is
  // uncertain.
  claim run.contradictions.is_empty()
  claim every i in 0..entries.size {
    (run.locations[i] is :certain(_)) == is_joined_to_fix(entries, i)
  }

  // Every equation that's used is a real one.
  claim run.line.is_part_of(railroad)

  // Even an estimate is real track, though every record of an equation may be lost.
  claim every location in run.locations {
    if location is :certain(pose) | :estimated(pose, _) { railroad.has(pose.place) }
  }

  line = run.line
  line_is_real(railroad, entries, truth, line)
  prove every i in 0..entries.size { not is_contradiction(line, entries, i) } by {
    nothing_contradicts(railroad, entries, truth, line, i)
  }

  // Each reversal states the true direction, so none keeps its stretch from being counted back.
  prove every i in 0..entries.size { not is_wrong_reversal(entries, i) }

  prove every count in 0..=entries.size { contradictions_before(line, entries, count).is_empty() }
  prove every i in 0..entries.size {
    if run.locations[i] is :certain(pose) { pose == truth[i] }
  } by {
    if is_counted_back(line, entries, i) {
      tape_back_is_true(railroad, entries, truth, line, i)
    } else {
      tape_is_true(railroad, entries, truth, line, i)
    }

    if run.locations[i] is :certain(pose) {
      one_name_for_each_spot(line, pose.place, truth[i].place)
    }
  }
}

// The log's line has some of the real equations, including all that an intact record gives.
spec fn is_real_and_complete(line: Line, railroad: Line, entries: [Entry]) -> Bool {
  line.is_part_of(railroad) and every entry in entries {
    if entry.record.event is :equation(equation, _) { line.has_equation(equation) }
  }
}

proof fn line_is_real(railroad: Line, entries: [Entry], truth: [Pose], line: Line) {
  require is_faithful(railroad, entries, truth), is_line_of(entries, line)
  claim is_real_and_complete(line, railroad, entries)
}

// A step is as long on the log's line as on the real one, since it records what it crosses.
proof fn step_is_known(railroad: Line, entries: [Entry], truth: [Pose], line: Line, i: Int) {
  require is_faithful(railroad, entries, truth), is_real_and_complete(line, railroad, entries)
  require follows(entries, i)
  claim is_step(line, entries[i - 1], truth[i - 1], entries[i], truth[i])
  claim line.joins(truth[i - 1].place.section, truth[i].place.section)
}

proof fn tape_is_true(railroad: Line, entries: [Entry], truth: [Pose], line: Line, i: Int) {
  require is_faithful(railroad, entries, truth), is_real_and_complete(line, railroad, entries)
  require is_unbroken(entries, i)
  claim tape_at(line, entries, i) is some(tape) and is_at(line, tape, truth[i])
  decreases i

  if stated_by(entries[i]) is none {
    tape_is_true(railroad, entries, truth, line, i - 1)
    step_is_known(railroad, entries, truth, line, i)  // So the tape keeps up with the vehicle.
  }
}

proof fn direction_is_true(railroad: Line, entries: [Entry], truth: [Pose], i: Int) {
  require is_faithful(railroad, entries, truth)
  claim if direction_arriving(entries, i) is some(direction) { direction == truth[i - 1].direction }
  decreases entries.size - i

  if follows(entries, i) { direction_is_true(railroad, entries, truth, i + 1) }
}

proof fn tape_back_is_true(railroad: Line, entries: [Entry], truth: [Pose], line: Line, i: Int) {
  require is_faithful(railroad, entries, truth), is_real_and_complete(line, railroad, entries)
  require 0 <= i < entries.size
  claim if tape_back(line, entries, i) is some(tape) { is_at(line, tape, truth[i]) }
  decreases entries.size - i

  if stated_by(entries[i]) is none and follows(entries, i + 1) {
    tape_back_is_true(railroad, entries, truth, line, i + 1)
    direction_is_true(railroad, entries, truth, i + 1)

    // So the tape retraces the vehicle's step.
    step_is_known(railroad, entries, truth, line, i + 1)
  }
}

proof fn nothing_contradicts(railroad: Line, entries: [Entry], truth: [Pose], line: Line, i: Int) {
  require is_faithful(railroad, entries, truth), is_real_and_complete(line, railroad, entries)
  require 0 <= i < entries.size
  claim not is_contradiction(line, entries, i)
  claim if doubt_leaving(line, entries, i) is none { is_unbroken(entries, i) }
  decreases i

  if doubt_arriving(line, entries, i) is none {
    nothing_contradicts(railroad, entries, truth, line, i - 1)
    tape_is_true(railroad, entries, truth, line, i - 1)
    step_is_known(railroad, entries, truth, line, i)
  }
}

// The byte that an uncertain row gives is that of a problem that's reported, in any log at all.
pub proof fn every_doubt_is_reported(entries: [Entry], log_size: Size, i: Size) {
  require i < entries.size
  require locate(entries) returns _, scanning.find_damage(entries, log_size) returns _

  spec run = locate(entries)
  spec damage = scanning.find_damage(entries, log_size)
  claim if cause_of(run.locations[i]) is some(cause) {
    (any found in damage { found.at == cause })
      or any found in run.contradictions { found.at == cause }
  }

  doubt_leaving_has_cause(run.line, entries, i)
  doubt_from_ahead_has_cause(run.line, entries, i)
  contradictions_are_listed(run.line, entries, entries.size)
  if count_run(entries).locations[i] is :certain(pose) and run.locations[i] is :unknown(cause) {
    ruling_out_has_cause(run.line, entries, pose.place, cause)
  }

  prove every j in 0..entries.size {
    if is_contradiction(run.line, entries, j) {
      any found in run.contradictions { found.at == entries[j].at }
    }
  }
}

spec fn is_cause(line: Line, entries: [Entry], cause: Int) -> Bool {
  (cause == 0 and entries.first() is some(first) and stated_by(first) is none)
    or (any j in 1..entries.size {
      not follows(entries, j) and cause == entries[j - 1].at + record_size
    })
    or any j in 0..entries.size {
      is_contradiction(line, entries, j) and cause == entries[j].at
    }
}

proof fn doubt_leaving_has_cause(line: Line, entries: [Entry], i: Int) {
  require 0 <= i < entries.size
  claim if doubt_leaving(line, entries, i) is some(cause) { is_cause(line, entries, cause) }
  decreases i

  if i > 0 { doubt_leaving_has_cause(line, entries, i - 1) }
}

proof fn doubt_from_ahead_has_cause(line: Line, entries: [Entry], i: Int) {
  claim if doubt_from_ahead(line, entries, i) is some(cause) { is_cause(line, entries, cause) }
  claim if miscount_ahead(line, entries, i) is some(cause) { is_cause(line, entries, cause) }
  decreases entries.size - i

  if follows(entries, i + 1) { doubt_from_ahead_has_cause(line, entries, i + 1) }
}

proof fn ruling_out_has_cause(line: Line, entries: [Entry], place: Place, cause: Int) {
  require is_line_of(entries, line), line.has(place), is_first_to_rule_out(entries, place, cause)
  claim is_cause(line, entries, cause)
}
