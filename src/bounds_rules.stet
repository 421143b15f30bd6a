// The terms for places that are ruled out. They say what README.md and NOTES.md do, and none of
// them calls the code that they judge.
part of bounds

spec fn rules_out(equation: Equation, place: Place) -> Bool {
  (place.section == equation.section and place.milepost >= equation.back)
    or (place.section == equation.section + 1 and place.milepost < equation.ahead)
}

pub spec fn is_ruled_out(entries: [Entry], place: Place) -> Bool {
  any entry in entries {
    entry.record.event is :equation(equation, _) and rules_out(equation, place)
  }
}

// The entry's equation, if it's a version of the one that ends this section.
spec fn version_in(entry: Entry, section: Int) -> Equation? {
  :equation(equation, _) = entry.record.event else return none
  if equation.section == section { equation } else { none }
}

// Whether the entry gives an equation, of which some version rules out the place.
spec fn has_version_ruling_out(entries: [Entry], entry: Entry, place: Place) -> Bool {
  :equation(equation, _) = entry.record.event else return false
  any other in entries {
    version_in(other, equation.section) is some(version) and rules_out(version, place)
  }
}

pub spec fn is_first_to_rule_out(entries: [Entry], place: Place, at: Int) -> Bool {
  (any entry in entries {
    has_version_ruling_out(entries, entry, place) and entry.at == at
  })
    and every entry in entries {
      if has_version_ruling_out(entries, entry, place) { at <= entry.at }
    }
}
