// Sums up the versions of each equation, which are all those that are given for the end of one
// section. Asking about them then takes no longer, however many there are.

import ./line { Equation, Place }

// The versions of one equation.
type Summary { first: Equation, differ: Bool, lowest_back: i32, highest_ahead: i32 }

fn Summary.of(first: Equation) -> Summary {
  Summary { first, differ: false, lowest_back: first.back, highest_ahead: first.ahead }
}

fn Summary.add(edit self, equation: Equation) {
  if equation != @first { @differ = true }
  @lowest_back = min(@lowest_back, equation.back)
  @highest_ahead = max(@highest_ahead, equation.ahead)
}

pub type Versions { by_section: Map<Int, Summary> }

pub fn Versions.of(equations: [Equation]) -> Versions {
  claim result.sum_up(equations)

  var by_section = Map<Int, Summary>()
  for at, equation in equations {
    invariant every seen in equations[..at] { is_covered(by_section, seen) }
    invariant every section, summary in by_section { summary.comes_from(equations, section) }

    by_section.get_or_insert(equation.section, Summary.of(equation)).add(equation)
  }

  Versions { by_section }
}

// Whether the equation has another version, or leaves no room for the section on one side of it.
pub fn Versions.has_conflict(self, equation: Equation) -> Bool {
  section = Int(equation.section)
  (@by_section.get(section) is some(own) and own.differ)
    or (@by_section.get(section - 1) is some(previous) and previous.highest_ahead >= equation.back)
    or (@by_section.get(section + 1) is some(next) and equation.ahead >= next.lowest_back)
}

// Whether some version of the equation that ends the place's section rules it out.
pub fn Versions.is_past_an_end(self, place: Place) -> Bool {
  @by_section.get(place.section) is some(end) and place.milepost >= end.lowest_back
}

// The same, for the equation that begins its section.
pub fn Versions.is_before_a_start(self, place: Place) -> Bool {
  @by_section.get(place.section - 1) is some(start) and place.milepost < start.highest_ahead
}

pub spec fn Versions.sum_up(self, equations: [Equation]) -> Bool {
  (every equation in equations { is_covered(@by_section, equation) })
    and every section, summary in @by_section { summary.comes_from(equations, section) }
}

spec fn is_covered(by_section: Map<Int, Summary>, equation: Equation) -> Bool {
  by_section.get(equation.section) is some(summary)
    and (summary.differ or equation == summary.first)
    and summary.lowest_back <= equation.back
    and equation.ahead <= summary.highest_ahead
}

spec fn Summary.comes_from(self, equations: [Equation], section: Int) -> Bool {
  @first.section == section
    and equations.has(@first)
    and (not @differ or any other in equations { other.section == section and other != @first })
    and (any other in equations { other.section == section and other.back == @lowest_back })
    and (any other in equations { other.section == section and other.ahead == @highest_ahead })
}
