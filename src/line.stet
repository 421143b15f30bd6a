// A railroad line's numbering, and how a place's name changes as a vehicle rolls along it.
//
// Equations cut the line into sections, which are numbered upward. Mileposts rise steadily inside a
// section, and jump between one section and the next. Mileposts and distances are whole numbers of
// ticks, and a tick is 0.00001 mile, so nothing is ever rounded.

import ./versions { Versions }

pub data Place { section: Size, milepost: Int }

// Up is toward higher mileposts.
pub type Direction = up | down

pub fn Direction.opposite(self) -> Direction {
  if self is :up { :down } else { :up }
}

// How far up the line a vehicle gets by rolling this way.
pub fn Direction.signed(self, distance: u32) -> Int {
  claim result == if self is :up { Int(distance) } else { -Int(distance) }

  match self {
    :up => distance
    :down => -Int(distance)
  }
}

// Where a vehicle is, and which way it's going.
pub data Pose { place: Place, direction: Direction }

// The spot where `section` ends at milepost `back`, and the next one begins at milepost `ahead`.
pub data Equation { section: u32, back: i32, ahead: i32 }

// The spot itself belongs to the section ahead, whichever way the vehicle is going.
pub fn Equation.place(self) -> Place { Place { section: Int(@section) + 1, milepost: @ahead } }

// The equations that are known, each under the number of the section that it ends.
pub type Line { equations: Map<Int, Equation>, offsets: Map<Int, Offset> }
  claim every section, equation in @equations { equation.section == section }

  // Every section has some length.
  claim every section, equation in @equations {
    if @equations.get(section + 1) is some(next) { equation.ahead < next.back }
  }

  claim every section, offset in @offsets { offset.is_right(@equations, section) }

// Adding `ticks` to a section's mileposts gives what they'd be if the numbering of section `origin`
// had run on. All the equations between the two are known.
type Offset { origin: Size, ticks: Int }

spec fn Offset.is_right(self, equations: Map<Int, Equation>, section: Int) -> Bool {
  @origin <= section
    and (every between in @origin..section { equations.has(between) })
    and @ticks == correction_by(equations, section) - correction_by(equations, @origin)
}

// Going in order gives one origin to all the sections that known equations join.
fn offsets_of(equations: Map<Int, Equation>) -> Map<Int, Offset> {
  proved require every section, equation in equations { equation.section == section }
  claim every section, offset in result { offset.is_right(equations, section) }

  var offsets = Map<Int, Offset>()
  for end in equations.values().sorted_by(equation => equation.section) {
    below = offsets.get(end.section) else Offset { origin: end.section, ticks: 0 }
    offsets[end.section] = below
    offsets[Int(end.section) + 1] = Offset { ..below, ticks: below.ticks + end.back - end.ahead }
  }

  offsets
}

// Equations may be repeated, and come in any order. Two conflict if they can't both be true.
// Nothing says which is wrong, so both are left out.
pub fn Line.of(equations: [Equation]) -> Line {
  claim every equation: Equation {
    result.has_equation(equation)
      == (equations.has(equation) and is_free_of_conflict(equations, equation))
  }

  versions = Versions.of(equations)
  var kept = Map<Int, Equation>()
  for at, equation in equations {
    invariant every section, known in kept {
      known.section == section and equations.has(known) and is_free_of_conflict(equations, known)
    }

    invariant every seen in equations[..at] {
      if is_free_of_conflict(equations, seen) { kept.get(seen.section) == seen }
    }

    prove versions.has_conflict(equation) == not is_free_of_conflict(equations, equation)
    if not versions.has_conflict(equation) { kept[equation.section] = equation }
  }

  offsets = offsets_of(kept)
  Line { equations: kept, offsets }
}

// A section has only one end, and that has to be above its beginning.
pub spec fn can_both_be_true(a: Equation, b: Equation) -> Bool {
  (a.section != b.section or a == b)
    and (a.section + 1 != b.section or a.ahead < b.back)
    and (b.section + 1 != a.section or b.ahead < a.back)
}

spec fn is_free_of_conflict(equations: [Equation], equation: Equation) -> Bool {
  every other in equations { can_both_be_true(equation, other) }
}

pub fn Line.equation_ending(self, section: Int) -> Equation? { @equations.get(section) }

pub fn Line.has_equation(self, equation: Equation) -> Bool {
  @equations.get(equation.section) == equation
}

// Returns false for a milepost that's outside its section, such as one that an equation skips.
pub fn Line.has(self, place: Place) -> Bool {
  claim result == every _, equation in @equations {
    (place.section != equation.section or place.milepost < equation.back)
      and (place.section != equation.section + 1 or place.milepost >= equation.ahead)
  }

  not @is_past_end(place) and not @is_before_start(place)
}

fn Line.is_past_end(self, place: Place) -> Bool {
  @equations.get(place.section) is some(end) and place.milepost >= end.back
}

fn Line.is_before_start(self, place: Place) -> Bool {
  @equations.get(place.section - 1) is some(start) and place.milepost < start.ahead
}

// Returns the place that's `distance` up the line from `from`, or down it if that's negative.
pub fn Line.roll(self, from: Place, distance: Int) -> Place {
  claim @along(result) == @along(from) + distance
  claim @has(result)
  claim @joins(from.section, result.section)

  counted = Place { ..from, milepost: from.milepost + distance }
  if @has(counted) { return counted }

  near = @leap(counted)
  var section = near.section, milepost = near.milepost
  while @equations.get(section) is some(end) and milepost >= end.back {
    milepost += Int(end.ahead) - end.back
    section += 1
  }

  while @equations.get(section - 1) is some(start) and milepost < start.ahead {
    milepost -= Int(start.ahead) - start.back
    section -= 1
  }

  Place { section, milepost }
}

// Renames a place that's far outside its section, to within a few sections of its own. A wrong fix
// can be any number of equations off, so this crosses them in strides that grow and then shrink.
fn Line.leap(self, from: Place) -> Place {
  claim @along(result) == @along(from) and @joins(from.section, result.section)

  var place = from, stride = 2
  while stride >= 2 {
    if @renamed(place, place.section + stride) is some(above) and @is_past_end(above) {
      place = above
      stride *= 2
    } else if @renamed(place, place.section - stride) is some(below) and @is_before_start(below) {
      place = below
      stride *= 2
    } else {
      stride /= 2
    }
  }

  place
}

// The same spot in another section's numbering, if known equations join the two.
fn Line.renamed(self, place: Place, section: Int) -> Place? {
  claim if result is some(other) {
    @along(other) == @along(place) and @joins(place.section, other.section)
  }

  from = try @offsets.get(place.section)
  to = try @offsets.get(section)
  if from.origin != to.origin { return none }
  Place { section, milepost: place.milepost + from.ticks - to.ticks }
}

// Returns how far up the line `to` is from `from`, along the rails. That can't be told if an
// equation between them isn't known.
pub fn Line.distance(self, from: Place, to: Place) -> Int? {
  require from.section <= to.section
  claim (result is not none) == @joins(from.section, to.section)
  claim if result is some(found) { found == @along(to) - @along(from) }

  var distance = to.milepost - from.milepost
  for section in from.section..to.section {
    end = try @equations.get(section)
    distance += Int(end.back) - end.ahead
  }

  distance
}

// What a tape measure that's laid along the rails reads at this place. Unlike mileposts, it never
// jumps.
pub spec fn Line.along(self, place: Place) -> Int { place.milepost + @correction(place.section) }

// How many more ticks were repeated than skipped, below this section.
pub spec fn Line.correction(self, section: Int) -> Int { correction_by(@equations, section) }

spec fn correction_by(equations: Map<Int, Equation>, section: Int) -> Int {
  if section <= 0 { return 0 }
  equation = equations.get(section - 1) else return correction_by(equations, section - 1)
  correction_by(equations, section - 1) + equation.back - equation.ahead
}

// Whether all the equations between two sections are known.
pub spec fn Line.joins(self, a: Int, b: Int) -> Bool {
  every section in min(a, b)..max(a, b) { @equations.has(section) }
}

// Whether each equation that's known is one of the railroad's.
pub spec fn Line.is_part_of(self, railroad: Line) -> Bool {
  every section: Int {
    if @equation_ending(section) is some(known) { railroad.equation_ending(section) == known }
  }
}

// Two places have the same section and milepost exactly when they're the same spot on the rails.
pub proof fn one_name_for_each_spot(line: Line, a: Place, b: Place) {
  require line.has(a), line.has(b), line.joins(a.section, b.section)
  claim (a == b) == (line.along(a) == line.along(b))

  // Of two places in different sections, one is always farther along.
  if a.section < b.section { sections_are_in_order(line, a, b) }
  if b.section < a.section { sections_are_in_order(line, b, a) }  // The mirror case.
}

// So sorting by section and then by milepost puts places in their order along the track.
pub proof fn sections_are_in_order(line: Line, low: Place, high: Place) {
  require line.has(low), line.has(high), line.joins(low.section, high.section)
  require low.section < high.section
  claim line.along(low) < line.along(high)
  decreases high.section - low.section

  if low.section + 1 < high.section and line.equations.get(low.section) is some(end) {
    sections_are_in_order(line, end.place(), high)
  }
}

// A vehicle that backs up as far as it came is where it started, whatever equations it crossed.
pub proof fn backing_up_returns(line: Line, start: Place, distance: i32) {
  require line.has(start)
  claim line.roll(line.roll(start, distance), -Int(distance)) == start

  one_name_for_each_spot(line, line.roll(line.roll(start, distance), -Int(distance)), start)
}

// Equations that aren't known make no difference to a distance that doesn't cross them.
pub proof fn known_distances_are_real(line: Line, railroad: Line, low: Int, high: Int) {
  require 0 <= low <= high, line.joins(low, high), line.is_part_of(railroad)
  claim line.correction(high) - line.correction(low)
    == railroad.correction(high) - railroad.correction(low)
  decreases high - low

  if low < high { known_distances_are_real(line, railroad, low, high - 1) }
}
