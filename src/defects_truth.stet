// What follows from `find`'s claims on the real railroad, whichever of a faithful recorder's
// records are lost or repeated: a crew is never sent to the wrong place, or for the wrong length.
part of defects

// Whether entry `i` is a certain sample, and was really measured at its place.
pub spec fn is_true_sample(entries: [Entry], run: Run, truth: [Pose], i: Int) -> Bool {
  entries.get(i) is some(entry)
    and entry.record.event is :sample(_)
    and truth.get(i) is some(pose)
    and place_at(run.locations, i) == pose.place
}

// A defect has all three of its places or none. Each is where that sample was really measured, and
// the length is what a tape would read between the ends.
spec fn is_true_defect(
  railroad: Line,
  entries: [Entry],
  run: Run,
  truth: [Pose],
  defect: Defect,
) -> Bool {
  (from, to, worst) = (defect.from, defect.to, defect.worst.index)
  if place_at(run.locations, worst) is none {
    return place_at(run.locations, from) is none and place_at(run.locations, to) is none
  }

  is_true_sample(entries, run, truth, from)
    and is_true_sample(entries, run, truth, to)
    and is_true_sample(entries, run, truth, worst)
    and defect.length == railroad.along(truth[to].place) - railroad.along(truth[from].place)
}

pub proof fn a_faithful_logs_defects_are_true(
  railroad: Line,
  entries: [Entry],
  truth: [Pose],
  limits: Limits,
) {
  require locating.is_faithful(railroad, entries, truth)
  require locating.locate(entries) returns _

  spec run = locating.locate(entries)

  require find(entries, run, limits) returns _

  claim every defect in find(entries, run, limits) {
    is_true_defect(railroad, entries, run, truth, defect)
  }

  locating.a_faithful_log_is_located_truly(railroad, entries, truth)
  prove every defect in find(entries, run, limits) {
    is_true_defect(railroad, entries, run, truth, defect)
  } by {
    defect_is_true(railroad, entries, run, truth, limits, defect)
  }
}

proof fn defect_is_true(
  railroad: Line,
  entries: [Entry],
  run: Run,
  truth: [Pose],
  limits: Limits,
  defect: Defect,
) {
  require is_defect(entries, run, limits, defect)
  require truth.size == entries.size, run.locations.size == entries.size
  require every i in 0..entries.size {
    if run.locations[i] is :certain(pose) { pose == truth[i] }
  }

  require run.line.is_part_of(railroad)
  claim is_true_defect(railroad, entries, run, truth, defect)

  rails.known_distance_is_true(railroad, run, defect.from, defect.to)
}
