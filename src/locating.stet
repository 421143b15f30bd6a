// Works out where the vehicle was at each record, and how far that can be trusted.

import ./line { Equation, Line, Pose }
import ./problem { Problem }
import ./record { Event }
import ./scanning { Entry }

// `cause` is the byte position of the problem that put the location in doubt.
pub type Location = certain(Pose) | estimated(Pose, cause: Size) | unknown(cause: Size)

pub fn Location.pose(self) -> Pose? {
  match self {
    :certain(pose) | :estimated(pose, _) => pose
    :unknown(_) => none
  }
}

// A location that's already in doubt keeps its first cause.
fn Location.doubted(self, cause: Size) -> Location {
  if self is :certain(pose) { :estimated(pose, cause) } else { self }
}

// Changes the pose, if there is one, and leaves it as certain or as doubtful as it was.
fn Location.moved(self, move: fn(Pose) -> Pose) -> Location {
  match self {
    :certain(pose) => :certain(move(pose))
    :estimated(pose, cause) => :estimated(move(pose), cause)
    :unknown(_) => self
  }
}

fn Location.rolled(self, line: Line, distance: u32) -> Location {
  @moved(pose => Pose { ..pose, place: line.roll(pose.place, pose.direction.signed(distance)) })
}

fn Location.after(self, event: Event) -> Location {
  if event.fix() is some(pose) { return :certain(pose) }
  if event is :reversal(direction) { @moved(pose => Pose { ..pose, direction }) } else { self }
}

// Equations are taken from the whole log, so one crossing's record makes up for another's.
pub fn line_of(entries: [Entry]) -> Line {
  Line.of(entries.filter_map(entry => equation_in(entry)))
}

fn equation_in(entry: Entry) -> Equation? {
  if entry.record.event is :equation(equation, _) { equation } else { none }
}

// Says how an intact record contradicts the line, or the location that the records before it lead
// to. That means a fault in the recorder, or a log that was spliced.
fn conflict(line: Line, counted: Location, event: Event) -> problem.Kind? {
  if event is :equation(equation, _) and not line.has_equation(equation) {
    return :disputed_equation(equation.section)
  }

  if event.fix() is some(stated) {
    if not line.has(stated.place) { return :off_the_line(stated.place) }
    if counted is :certain(pose) and pose != stated { return :wrong_fix(stated, pose) }
  }

  if event is :reversal(direction) and counted is :certain(pose) and pose.direction == direction {
    return :reversal_without_change
  }

  none
}

// There's a location for each entry.
pub data Run { locations: List<Location>, conflicts: List<Problem> }

pub fn locate(line: Line, entries: [Entry]) -> Run {
  var locations = List<Location>(), conflicts = List<Problem>(), location = Location.unknown(0)
  var unconfirmed_from: Size = 0  // No fix has borne out the locations from this one on.
  for index, entry in entries {
    event = entry.record.event
    if not scanning.is_in_sequence(entries, index) {
      location = location.doubted(scanning.expected_at(entries, index))
      unconfirmed_from = index
    }

    counted = location.rolled(line, entry.record.rolled)
    location = counted.after(event)
    if conflict(line, counted, event) is some(kind) {
      // Either side may be the wrong one, so the doubt reaches to the fix before and the fix after.
      conflicts.push(Problem { at: entry.at, kind })
      doubt_from(edit locations, unconfirmed_from, entry.at)
      location = location.doubted(entry.at)
      unconfirmed_from = index
    } else if event.fix() is not none {
      unconfirmed_from = index
    }

    locations.push(location)
  }

  drop_unfounded_estimates(edit locations)
  Run { locations, conflicts }
}

fn doubt_from(edit locations: List<Location>, first: Size, cause: Size) {
  for index in first..locations.size { locations[index] = locations[index].doubted(cause) }
}

// The lowest and highest mileposts at which the vehicle is certain to have been, in one section.
type Span { low: Int, high: Int }

// A lost record may have been the only sign of an equation, and an estimate that carried on past it
// could be a skipped milepost. But a section has no gaps, so whatever lies between two of its
// certain locations is real track.
fn drop_unfounded_estimates(edit locations: List<Location>) {
  var spans = Map<Int, Span>()
  for location in locations {
    :certain(pose) = location else continue
    milepost = pose.place.milepost
    edit span = spans.get_or_insert(pose.place.section, Span { low: milepost, high: milepost })
    span = Span { low: min(span.low, milepost), high: max(span.high, milepost) }
  }

  for edit location in locations {
    :estimated(pose, cause) = location else continue
    if not (spans.get(pose.place.section) is some(span)
        and span.low <= pose.place.milepost <= span.high) {
      location = :unknown(cause)
    }
  }
}
