// Counts on from each fix, and spreads the doubt from breaks and contradictions.
part of locating

// Counts each location on from the fix before it, and lists the contradictions that turn up.
fn count_on(line: Line, entries: [Entry]) -> (List<Location>, List<Problem>) {
  claim result.0.size == entries.size
  claim every i in 0..entries.size {
    is_counted(line, entries, i, result.0[i])
      and (result.0[i] is :unknown(_)) == (tape_at(line, entries, i) is none)
      and keeps_to_line(line, entries[i], result.0[i])
      and cause_of(result.0[i]) == doubt_at(line, entries, i)
  }

  claim every i in 0..entries.size {
    if result.0[i] is :certain(_) { is_unbroken(entries, i) }
  }

  claim if result.1.is_empty() {
    every i in 0..entries.size { (result.0[i] is :certain(_)) == is_unbroken(entries, i) }
  }

  claim result.1.map(found => Int(found.at)) == contradictions_before(line, entries, entries.size)
  claim every found in result.1 { is_explained(line, entries, found) }

  var locations = List<Location>(), contradictions = List<Problem>(), location = Location.unknown(0)

  // The first location that the next contradiction would put in doubt, if it's a miscount and if
  // it isn't. Each moves up past what it has doubted, so that none is gone over again and again.
  var miscount_doubts_from: Size = 0, other_doubts_from: Size = 0
  for index, entry in entries {
    invariant locations.size == index and miscount_doubts_from <= other_doubts_from <= index
    invariant if index == 0 { location is :unknown(_) } else { location == locations[index - 1] }
    invariant every i in 0..index { is_counted(line, entries, i, locations[i]) }
    invariant every i in 0..index {
      (locations[i] is :unknown(_)) == (tape_at(line, entries, i) is none)
    }

    invariant every i in 0..index { keeps_to_line(line, entries[i], locations[i]) }
    invariant cause_of(location) == doubt_leaving(line, entries, index - 1)
    invariant every i in 0..miscount_doubts_from {
      cause_of(locations[i]) == doubt_at(line, entries, i)
    }

    invariant every i in miscount_doubts_from..other_doubts_from {
      (cause_of(locations[i]) else miscount_ahead(line, entries, index - 1))
        == doubt_at(line, entries, i)
    }

    invariant every i in other_doubts_from..index {
      cause_of(locations[i]) == doubt_leaving(line, entries, i)
        and doubt_from_ahead(line, entries, i) == doubt_from_ahead(line, entries, index - 1)
    }

    event = entry.record.event
    if not scanning.is_in_sequence(entries, index) {
      location = location.doubted(scanning.expected_at(entries, index))
      other_doubts_from = index
      miscount_doubts_from = index
    }

    counted = location.rolled(line, entry.record.rolled)
    location = counted.after(event)

    proof contradiction_is_found(line, entries, index, counted)

    contradiction = find_contradiction(line, counted, event)
    has_miscounted = contradiction is some(kind) and shows_miscount(kind, event)
    if contradiction is some(kind) {
      // Either side may be the wrong one, so the doubt reaches both back and on.
      contradictions.push(Problem { at: entry.at, kind })
      first = if has_miscounted { miscount_doubts_from } else { other_doubts_from }
      doubt_from(edit locations, first, entry.at)
      location = location.doubted(entry.at)
    }

    // Only an equation stops a miscount's doubt, since a checkpoint just repeats the recorder's
    // count. Any fix stops that of another contradiction.
    if event is :equation(_, _) or has_miscounted { miscount_doubts_from = index }
    if event.fix() is not none or contradiction is not none { other_doubts_from = index }
    locations.push(location)
  }

  (locations, contradictions)
}

fn doubt_from(edit locations: List<Location>, first: Size, cause: Size) {
  claim locations.size == old locations.size
  claim every i in 0..locations.size {
    locations[i] == if i < first { (old locations)[i] } else { (old locations)[i].doubted(cause) }
  }

  for index in first..locations.size { locations[index] = locations[index].doubted(cause) }
}

// Says how an intact record contradicts the line, or the location that the records before it lead
// to. That means a fault in the recorder, or a log that was spliced.
fn find_contradiction(line: Line, counted: Location, event: Event) -> problem.Kind? {
  if event is :equation(equation, _) and not line.has_equation(equation) {
    return :conflicting_equation(equation.section)
  }

  if event.fix() is some(stated) {
    if not line.has(stated.place) { return :off_the_line(stated.place) }
    if counted is :certain(pose) and pose != stated { return :wrong_fix(stated, pose) }
  }

  if event is :reversal(direction) and counted is :certain(pose) and pose.direction == direction {
    return :reversal_without_change
  }

  none
}

// A miscount is a contradiction between the recorder's count and an equation.
fn shows_miscount(kind: problem.Kind, event: Event) -> Bool {
  kind is :off_the_line(_) or (kind is :wrong_fix(_, _) and event is :equation(_, _))
}

// A location that's already in doubt keeps its first cause.
fn Location.doubted(self, cause: Size) -> Location {
  if self is :certain(pose) { :estimated(pose, cause) } else { self }
}

// Changes the pose, if there is one, and leaves it as certain or as doubtful as it was.
fn Location.moved(self, move: fn(Pose) -> Pose) -> Location {
  match self {
    :certain(pose) => :certain(move(pose))
    :estimated(pose, cause) => :estimated(move(pose), cause)
    :unknown(_) => self
  }
}

fn Location.rolled(self, line: Line, distance: u32) -> Location {
  @moved(pose => Pose { ..pose, place: line.roll(pose.place, pose.direction.signed(distance)) })
}

fn Location.after(self, event: Event) -> Location {
  if event.fix() is some(pose) { return :certain(pose) }
  if event is :reversal(direction) { @moved(pose => Pose { ..pose, direction }) } else { self }
}
