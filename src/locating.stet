// Works out where the vehicle was at each record, and how far that can be trusted.

part locating_lemmas, locating_rules, locating_truth

import ./bounds { Bounds, is_first_objection, is_ruled_out, objection_is_right }
import ./line { Direction, Equation, Line, Place, Pose, can_both_be_true, one_name_for_each_spot }
import ./problem { Problem }
import ./record { Event, Record, record_size }
import ./scanning { Entry }

// `cause` is the byte position of the problem that put the location in doubt.
pub type Location = certain(Pose) | estimated(Pose, cause: Size) | unknown(cause: Size)

pub fn Location.pose(self) -> Pose? {
  match self {
    :certain(pose) | :estimated(pose, _) => pose
    :unknown(_) => none
  }
}

// A location that's already in doubt keeps its first cause.
fn Location.doubted(self, cause: Size) -> Location {
  if self is :certain(pose) { :estimated(pose, cause) } else { self }
}

// Changes the pose, if there is one, and leaves it as certain or as doubtful as it was.
fn Location.moved(self, move: fn(Pose) -> Pose) -> Location {
  match self {
    :certain(pose) => :certain(move(pose))
    :estimated(pose, cause) => :estimated(move(pose), cause)
    :unknown(_) => self
  }
}

fn Location.rolled(self, line: Line, distance: u32) -> Location {
  @moved(pose => Pose { ..pose, place: line.roll(pose.place, pose.direction.signed(distance)) })
}

fn Location.after(self, event: Event) -> Location {
  if event.fix() is some(pose) { return :certain(pose) }
  if event is :reversal(direction) { @moved(pose => Pose { ..pose, direction }) } else { self }
}

// Equations are taken from the whole log, so one crossing's record makes up for another's.
fn line_of(entries: [Entry]) -> Line {
  claim is_line_of(entries, result)

  Line.of(entries.filter_map(entry => equation_in(entry)))
}

fn equation_in(entry: Entry) -> Equation? {
  if entry.record.event is :equation(equation, _) { equation } else { none }
}

// Says how an intact record contradicts the line, or the location that the records before it lead
// to. That means a fault in the recorder, or a log that was spliced.
fn conflict(line: Line, counted: Location, event: Event) -> problem.Kind? {
  if event is :equation(equation, _) and not line.has_equation(equation) {
    return :disputed_equation(equation.section)
  }

  if event.fix() is some(stated) {
    if not line.has(stated.place) { return :off_the_line(stated.place) }
    if counted is :certain(pose) and pose != stated { return :wrong_fix(stated, pose) }
  }

  if event is :reversal(direction) and counted is :certain(pose) and pose.direction == direction {
    return :reversal_without_change
  }

  none
}

// Whether this event's conflict is between the recorder's count and an equation.
fn shows_miscount(kind: problem.Kind, event: Event) -> Bool {
  kind is :off_the_line(_) or (kind is :wrong_fix(_, _) and event is :equation(_, _))
}

// There's a location for each entry.
pub data Run { line: Line, locations: List<Location>, conflicts: List<Problem> }

pub fn locate(entries: [Entry]) -> Run {
  claim is_line_of(entries, result.line)
  claim result.locations.size == entries.size

  // No sample has a milepost that an equation rules out, even as an estimate.
  claim every i in 0..entries.size { is_on_line(result.line, entries[i], result.locations[i]) }

  // That goes for every equation that's recorded, even one that another contradicts.
  claim every i in 0..entries.size {
    if sample_place(entries[i], result.locations[i]) is some(place) {
      not is_ruled_out(entries, place)
    }
  }

  // In all else, the run is as it was counted.
  claim count_run(entries) returns _
  spec counted = count_run(entries)
  claim identical(result.line, counted.line) and result.conflicts == counted.conflicts
  claim every i in 0..entries.size {
    is_vetted(entries, entries[i], counted.locations[i], result.locations[i])
  }

  var run = count_run(entries)

  // Counting keeps to the line, so only a contradicted equation can rule a place out. This comes
  // last, so that it takes away no other sample's estimate.
  proof only_contradictions_object(entries, run)
  if not run.conflicts.is_empty() { drop_ruled_out_places(entries, edit run.locations) }
  run
}

fn drop_ruled_out_places(entries: [Entry], edit locations: List<Location>) {
  proved require locations.size == entries.size
  claim locations.size == entries.size
  claim every i in 0..entries.size {
    is_vetted(entries, entries[i], (old locations)[i], locations[i])
  }

  allowed = Bounds.of(entries)
  for index, entry in entries {
    invariant every i in 0..index {
      is_vetted(entries, entries[i], (old locations)[i], locations[i])
    }

    if entry.record.event is not :sample(_) { continue }
    pose = locations[index].pose() else continue
    proof objection_is_right(allowed, entries, pose.place)
    objection = allowed.objection(pose.place) else continue
    locations[index] =
      :unknown(if locations[index] is :estimated(_, cause) { cause } else { objection })
  }
}

// Counts each location on or back, along the equations that no other contradicts.
fn count_run(entries: [Entry]) -> Run {
  claim is_line_of(entries, result.line)
  claim result.locations.size == entries.size

  // A location that's counted back is certain, and is where the records up to the next fix lead
  // back to. Any other, whether it's certain or an estimate, is where those since the last fix
  // lead.
  claim every i in 0..entries.size {
    if is_counted_back(result.line, entries, i) {
      is_placed_back(result.line, entries, i, result.locations[i])
    } else {
      is_counted(result.line, entries, i, result.locations[i])
    }
  }

  // It's only certain if no break lies between it and the fix that it's counted from.
  claim every i in 0..entries.size {
    if result.locations[i] is :certain(_) {
      is_unbroken(entries, i) or is_counted_back(result.line, entries, i)
    }
  }

  // Nothing else is in doubt, unless records contradict each other.
  claim if result.conflicts.is_empty() {
    every i in 0..entries.size {
      if not has_wrong_reversal(entries, i) {
        (result.locations[i] is :certain(_)) == is_joined_to_fix(entries, i)
      }
    }
  }

  // Each record that contradicts the others is reported once, for a true reason, and no other is.
  claim result.conflicts.map(found => Int(found.at))
    == contradictions_before(result.line, entries, entries.size)
  claim every found in result.conflicts { is_explained(result.line, entries, found) }

  // Doubt reaches exactly as far as NOTES.md says, and names the problem that caused it.
  claim every i in 0..entries.size {
    if not is_counted_back(result.line, entries, i) {
      cause_of(result.locations[i]) == doubt_at(result.line, entries, i)
    }
  }

  // Every estimate is on track where the vehicle has certainly been.
  claim every location in result.locations { is_founded(result.locations, location) }

  // A sample is only left without a place if it can't have such an estimate.
  claim every i in 0..entries.size {
    if entries[i].record.event is :sample(_) and result.locations[i] is :unknown(_) {
      not has_estimate(result.line, entries, result.locations, i)
    }
  }

  // No sample has a milepost that the line rules out, even as an estimate.
  claim every i in 0..entries.size { is_on_line(result.line, entries[i], result.locations[i]) }

  line = line_of(entries)
  var (locations, conflicts) = count_on(line, entries)

  // The rest only changes locations that are in doubt, so an undamaged log needn't wait for it.
  if locations.all(location => location is :certain(_)) {
    return Run { line, locations, conflicts }
  }

  count_back(line, entries, conflicts, edit locations)

  spec counts = locations
  drop_unfounded_estimates(edit locations)
  prove every i in 0..entries.size {
    every pose: Pose {
      if entries[i].record.event is :sample(_)
          and tape_at(line, entries, i) is some(tape)
          and is_at(line, tape, pose)
          and is_known_track(locations, pose.place) {
        locations[i] is not :unknown(_)
      }
    }
  } by {
    if counts[i] is :estimated(estimate, _) {
      prove line.has(pose.place)
      one_name_for_each_spot(line, pose.place, estimate.place)
    }
  }

  Run { line, locations, conflicts }
}

// Counts each location on from the fix before it, and lists the contradictions that turn up.
fn count_on(line: Line, entries: [Entry]) -> (List<Location>, List<Problem>) {
  claim result.0.size == entries.size
  claim every i in 0..entries.size {
    is_counted(line, entries, i, result.0[i])
      and (result.0[i] is :unknown(_)) == (tape_at(line, entries, i) is none)
      and is_on_line(line, entries[i], result.0[i])
      and cause_of(result.0[i]) == doubt_at(line, entries, i)
  }

  claim every i in 0..entries.size {
    if result.0[i] is :certain(_) { is_unbroken(entries, i) }
  }

  claim if result.1.is_empty() {
    every i in 0..entries.size { (result.0[i] is :certain(_)) == is_unbroken(entries, i) }
  }

  claim result.1.map(found => Int(found.at)) == contradictions_before(line, entries, entries.size)
  claim every found in result.1 { is_explained(line, entries, found) }

  var locations = List<Location>(), conflicts = List<Problem>(), location = Location.unknown(0)
  var unconfirmed_from: Size = 0  // No fix has borne out the locations from this one on.
  var unchecked_from: Size = 0    // No equation has checked the count from this one on.
  for index, entry in entries {
    invariant locations.size == index and unchecked_from <= unconfirmed_from <= index
    invariant if index == 0 { location is :unknown(_) } else { location == locations[index - 1] }
    invariant every i in 0..index { is_counted(line, entries, i, locations[i]) }
    invariant every i in 0..index {
      (locations[i] is :unknown(_)) == (tape_at(line, entries, i) is none)
    }

    invariant every i in 0..index { is_on_line(line, entries[i], locations[i]) }
    invariant cause_of(location) == doubt_leaving(line, entries, index - 1)
    invariant every i in 0..unchecked_from { cause_of(locations[i]) == doubt_at(line, entries, i) }

    invariant every i in unchecked_from..unconfirmed_from {
      (cause_of(locations[i]) else miscount_ahead(line, entries, index - 1))
        == doubt_at(line, entries, i)
    }

    invariant every i in unconfirmed_from..index {
      cause_of(locations[i]) == doubt_leaving(line, entries, i)
        and doubt_from_ahead(line, entries, i) == doubt_from_ahead(line, entries, index - 1)
    }

    event = entry.record.event
    if not scanning.is_in_sequence(entries, index) {
      location = location.doubted(scanning.expected_at(entries, index))
      unconfirmed_from = index
      unchecked_from = index
    }

    counted = location.rolled(line, entry.record.rolled)
    location = counted.after(event)
    prove if counted is :certain(pose) {
      tape_arriving(line, entries, index) is some(tape)
        and is_at(line, tape, pose)
        and line.has(pose.place)
    }

    proof conflict_is_contradiction(line, entries, index, counted)

    if conflict(line, counted, event) is some(kind) {
      // Either side may be the wrong one, so the doubt reaches to the fix before and the fix after.
      conflicts.push(Problem { at: entry.at, kind })
      doubt_from(edit locations, unconfirmed_from, entry.at)
      location = location.doubted(entry.at)
      unconfirmed_from = index

      // A checkpoint only repeats the recorder's count, so it's no defense against an equation.
      if shows_miscount(kind, event) {
        doubt_from(edit locations, unchecked_from, entry.at)
        unchecked_from = index  // So that the next miscount doesn't go over them all again.
      }
    } else if event.fix() is not none {
      unconfirmed_from = index
    }

    if event is :equation(_, _) { unchecked_from = index }
    locations.push(location)
  }

  (locations, conflicts)
}

fn doubt_from(edit locations: List<Location>, first: Size, cause: Size) {
  claim locations.size == old locations.size
  claim every i in 0..locations.size {
    locations[i] == if i < first { (old locations)[i] } else { (old locations)[i].doubted(cause) }
  }

  for index in first..locations.size { locations[index] = locations[index].doubted(cause) }
}

// Places each stretch of entries that runs from a break to a fix, by counting back from that fix.
fn count_back(line: Line, entries: [Entry], conflicts: [Problem], edit locations: List<Location>) {
  proved require locations.size == entries.size
  proved require every i in 0..entries.size { cause_of(locations[i]) == doubt_at(line, entries, i) }
  proved require conflicts.map(found => Int(found.at))
    == contradictions_before(line, entries, entries.size)
  claim locations.size == entries.size
  claim every i in 0..entries.size {
    is_settled(line, entries, i, (old locations)[i], locations[i])
  }

  contradictions = Set.of(conflicts.map(found => Int(found.at)))
  var first: Size = 0  // The entries from this one on have no fix or break among them.
  for index, entry in entries {
    invariant locations.size == entries.size and first <= index
    invariant not follows(entries, first) or stated_by(entries[first - 1]) is not none
    invariant every i in first..index {
      stated_by(entries[i]) is none and (i == first or follows(entries, i))
    }

    invariant every i in 0..first {
      is_settled(line, entries, i, (old locations)[i], locations[i])
    }

    invariant every i in first..entries.size { locations[i] == (old locations)[i] }

    if not scanning.is_in_sequence(entries, index) {
      proof no_fix_ahead(entries, first, index)
      first = index
    }

    fix = entry.record.event.fix() else continue
    proof stretch_is_counted_back_whole(line, entries, first, index)

    // The entries of a stretch all have the same doubt, so the first speaks for the rest.
    if locations[index] is :certain(_)
        and locations[first] is :estimated(_, cause) | :unknown(cause)
        and not contradictions.has(cause)
        and reversals_agree(entries, first, index, fix.direction) {
      place_stretch(line, entries, first, index, fix, edit locations)
    }

    first = index + 1
  }

  proof no_fix_ahead(entries, first, entries.size)  // So what's left is rightly as it was.
}

// Whether each reversal from `first` up to `end` leads to the next, and the last to `direction`.
fn reversals_agree(entries: [Entry], first: Size, end: Size, direction: Direction) -> Bool {
  proved require is_stretch(entries, first, end)
  proved require stated_by(entries[end]) is some(fix) and fix.direction == direction
  claim result == every i in first..end { not is_wrong_reversal(entries, i) }

  var expected = direction
  for index in reverse first..end {
    invariant if index > first { direction_arriving(entries, index) == expected }

    :reversal(stated) = entries[index].record.event else continue
    if stated != expected { return false }
    expected = stated.opposite()
  }

  true
}

// Counts the locations from `first` up to `end` back from `fix`, which is the pose at `end`.
fn place_stretch(
  line: Line,
  entries: [Entry],
  first: Size,
  end: Size,
  fix: Pose,
  edit locations: List<Location>,
) {
  proved require is_stretch(entries, first, end) and stated_by(entries[end]) == fix
  proved require every i in first..end { not is_wrong_reversal(entries, i) }
  proved require locations.size == entries.size
  claim locations.size == entries.size
  claim every i in 0..entries.size {
    if first <= i < end {
      is_placed_back(line, entries, i, locations[i])
    } else {
      locations[i] == (old locations)[i]
    }
  }

  var pose = fix
  for index in reverse first..end {
    invariant tape_back(line, entries, index) is some(tape) and is_at(line, tape, pose)
    invariant every i in index..end { is_placed_back(line, entries, i, locations[i]) }

    pose = pose_before(line, entries[index + 1].record, pose)
    locations[index] = :certain(pose)
  }
}

// Undoes a record, which left the vehicle at `pose`. Its distance was rolled before any reversal.
fn pose_before(line: Line, record: Record, pose: Pose) -> Pose {
  direction = if record.event is :reversal(_) { pose.direction.opposite() } else { pose.direction }
  Pose { place: line.roll(pose.place, -direction.signed(record.rolled)), direction }
}

// The lowest and highest mileposts at which the vehicle is certain to have been, in one section.
type Span { low: Int, high: Int }

// A lost record may have been the only sign of an equation, and an estimate that carried on past it
// could be a skipped milepost. But a section has no gaps, so whatever lies between two of its
// certain locations is real track.
fn drop_unfounded_estimates(edit locations: List<Location>) {
  claim locations.size == old locations.size
  claim every i in 0..locations.size {
    if (old locations)[i] is :estimated(pose, cause)
        and not is_known_track(old locations, pose.place) {
      locations[i] == :unknown(cause)
    } else {
      locations[i] == (old locations)[i]
    }
  }

  claim every place: Place {
    is_known_track(locations, place) == is_known_track(old locations, place)
  }

  var spans = Map<Int, Span>()
  for at, location in locations {
    invariant every seen in locations[..at] {
      if seen is :certain(pose) {
        spans.get(pose.place.section) is some(span) and span.low <= pose.place.milepost <= span.high
      }
    }

    invariant every section, span in spans {
      was_at(locations, section, span.low) and was_at(locations, section, span.high)
    }

    :certain(pose) = location else continue
    milepost = pose.place.milepost
    edit span = spans.get_or_insert(pose.place.section, Span { low: milepost, high: milepost })
    span = Span { low: min(span.low, milepost), high: max(span.high, milepost) }
  }

  for edit location in locations {
    :estimated(pose, cause) = location else continue
    if not (spans.get(pose.place.section) is some(span)
        and span.low <= pose.place.milepost <= span.high) {
      location = :unknown(cause)
    }
  }
}
