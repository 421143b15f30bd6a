// Finds the places that the log's equations rule out. Unlike the line, this heeds an equation that
// conflicts with another, since either of them may be the true one.

part bounds_rules

import ./line { Equation, Place }
import ./scanning { Entry }
import ./versions { Versions }

// `first_at` has the byte of each equation's first record, under the section that it ends.
pub type Bounds { versions: Versions, first_at: Map<Int, Size> }

pub fn Bounds.of(entries: [Entry]) -> Bounds {
  claim result.sum_up(entries)

  var equations = List<Equation>(), first_at = Map<Int, Size>()
  for index, entry in entries {
    invariant equations == equations_in(entries[..index])
    invariant are_first_records(entries[..index], first_at)

    :equation(equation, _) = entry.record.event else continue
    equations.push(equation)
    edit at = first_at.get_or_insert(equation.section, entry.at)
    at = min(at, entry.at)
  }

  Bounds { versions: Versions.of(equations), first_at }
}

// If an equation rules out the place, returns the byte of the first record of any of its versions.
pub fn Bounds.ruled_out_by(self, place: Place) -> Size? {
  var first: Size? = none
  if @versions.is_past_an_end(place) { first = @first_at[place.section] }
  if @versions.is_before_a_start(place) {
    at = @first_at[place.section - 1]
    first = min(at, first else at)
  }

  first
}

pub proof fn ruled_out_by_is_right(bounds: Bounds, entries: [Entry], place: Place) {
  require bounds.sum_up(entries)
  claim (bounds.ruled_out_by(place) is not none) == is_ruled_out(entries, place)
  claim if bounds.ruled_out_by(place) is some(at) { is_first_to_rule_out(entries, place, at) }
}

pub spec fn Bounds.sum_up(self, entries: [Entry]) -> Bool {
  @versions.sum_up(equations_in(entries)) and are_first_records(entries, @first_at)
}

spec fn equations_in(entries: [Entry]) -> [Equation] {
  entries.filter_map(entry => if entry.record.event is :equation(given, _) { given } else { none })
}

spec fn are_first_records(entries: [Entry], first_at: Map<Int, Size>) -> Bool {
  (every entry in entries {
    if entry.record.event is :equation(equation, _) {
      first_at.get(equation.section) is some(at) and at <= entry.at
    }
  })
    and every section, at in first_at {
      any entry in entries { version_in(entry, section) is not none and entry.at == at }
    }
}
