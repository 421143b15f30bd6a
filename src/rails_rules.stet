// The terms for certain places, and for distances along the rails. None of them calls the code that
// they judge.
part of rails

// Entry `i`'s place, if that's certain.
pub spec fn place_at(locations: [Location], i: Int) -> Place? {
  :certain(pose) = try locations.get(i) else return none
  pose.place
}

pub spec fn is_certain_sample(entries: [Entry], run: Run, i: Int) -> Bool {
  entries.get(i) is some(entry)
    and entry.record.event is :sample(_)
    and place_at(run.locations, i) is not none
}

// Whether no certain location has a milepost that a known equation rules out.
pub spec fn are_certain_places_on_line(run: Run) -> Bool {
  every location in run.locations {
    if location is :certain(pose) { run.line.has(pose.place) }
  }
}

// How far up the line entry `j` is from entry `i`, if both are certain and known equations join
// them.
pub spec fn distance_along(run: Run, i: Int, j: Int) -> Int? {
  a = try place_at(run.locations, i)
  b = try place_at(run.locations, j)
  if run.line.joins(a.section, b.section) { run.line.along(b) - run.line.along(a) } else { none }
}
