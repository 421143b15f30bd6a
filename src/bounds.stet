// Finds the places that the log's equations rule out. Unlike the line, this heeds an equation that
// conflicts with another, since either of them may be the true one.

part bounds_rules

import ./line { Equation, Place }
import ./scanning { Entry }

// Sums up the records of the equation that ends one section. `first_at` is the first one's byte.
type Bound { first_at: Size, lowest_back: i32, highest_ahead: i32 }

pub type Bounds { by_section: Map<Int, Bound> }

pub fn Bounds.of(entries: [Entry]) -> Bounds {
  claim result.sum_up(entries)

  var by_section = Map<Int, Bound>()
  for index, entry in entries {
    invariant every seen in entries[..index] { is_covered(by_section, seen) }

    :equation(equation, _) = entry.record.event else continue
    own = Bound { first_at: entry.at, lowest_back: equation.back, highest_ahead: equation.ahead }
    edit bound = by_section.get_or_insert(equation.section, own)
    bound = Bound {
      first_at: min(bound.first_at, own.first_at),
      lowest_back: min(bound.lowest_back, own.lowest_back),
      highest_ahead: max(bound.highest_ahead, own.highest_ahead),
    }
  }

  Bounds { by_section }
}

// If an equation rules out the place, returns the byte of the first record of any of its versions.
pub fn Bounds.ruled_out_by(self, place: Place) -> Size? {
  var first: Size? = none
  if @by_section.get(place.section) is some(end) and place.milepost >= end.lowest_back {
    first = end.first_at
  }

  if @by_section.get(place.section - 1) is some(start) and place.milepost < start.highest_ahead {
    first = min(start.first_at, first else start.first_at)
  }

  first
}

pub proof fn ruled_out_by_is_right(bounds: Bounds, entries: [Entry], place: Place) {
  require bounds.sum_up(entries)
  claim (bounds.ruled_out_by(place) is not none) == is_ruled_out(entries, place)
  claim if bounds.ruled_out_by(place) is some(at) { is_first_to_rule_out(entries, place, at) }
}

pub spec fn Bounds.sum_up(self, entries: [Entry]) -> Bool {
  (every entry in entries { is_covered(@by_section, entry) })
    and every section, bound in @by_section { bound.comes_from(entries, section) }
}

spec fn is_covered(by_section: Map<Int, Bound>, entry: Entry) -> Bool {
  :equation(equation, _) = entry.record.event else return true
  by_section.get(equation.section) is some(bound)
    and bound.first_at <= entry.at
    and bound.lowest_back <= equation.back
    and equation.ahead <= bound.highest_ahead
}

spec fn Bound.comes_from(self, entries: [Entry], section: Int) -> Bool {
  (any entry in entries {
    version_in(entry, section) is not none and entry.at == @first_at
  })
    and (any entry in entries {
      version_in(entry, section) is some(given) and given.back == @lowest_back
    })
    and (any entry in entries {
      version_in(entry, section) is some(given) and given.ahead == @highest_ahead
    })
}
