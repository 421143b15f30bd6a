// What follows from `find`'s claims on the real railroad, whichever of a faithful recorder's
// records are lost or repeated: a crew's order names real track, covers all of the bad track, takes
// no more than the margin of the good, and says how much that is.
part of work_limits

spec fn are_true_limits(
  railroad: Line,
  entries: [Entry],
  run: Run,
  truth: [Pose],
  margin: Int,
  defect: Defect,
  work: WorkLimits,
) -> Bool {
  if place_at(run.locations, defect.worst.index) is none {
    return place_at(run.locations, work.from.index) is none
      and place_at(run.locations, work.to.index) is none
  }

  [work.from.index, defect.from, defect.to, work.to.index].all(
    i => defects.is_true_sample(entries, run, truth, i)
  )
    and 0 <= true_distance(railroad, truth, work.from.index, defect.from) <= margin
    and 0 <= true_distance(railroad, truth, defect.to, work.to.index) <= margin
    and work.from.margin == true_distance(railroad, truth, work.from.index, defect.from)
    and work.to.margin == true_distance(railroad, truth, defect.to, work.to.index)
}

// What a tape would read from where entry `i` was really written up to where entry `j` was.
spec fn true_distance(railroad: Line, truth: [Pose], i: Int, j: Int) -> Int {
  railroad.along(truth[j].place) - railroad.along(truth[i].place)
}

pub proof fn a_faithful_logs_work_limits_are_true(
  railroad: Line,
  entries: [Entry],
  truth: [Pose],
  limits: Limits,
  margin: Amount,
) {
  require locating.is_faithful(railroad, entries, truth)
  require locating.locate(entries) returns _

  spec run = locating.locate(entries)

  require defects.find(entries, run, limits) returns _

  spec found = defects.find(entries, run, limits)

  require find(entries, run, found, margin) returns _

  spec work = find(entries, run, found, margin)
  claim every nth in 0..found.size {
    are_true_limits(railroad, entries, run, truth, margin, found[nth], work[nth])
  }

  locating.a_faithful_log_is_located_truly(railroad, entries, truth)
  defects.a_faithful_logs_defects_are_true(railroad, entries, truth, limits)
  prove every nth in 0..found.size {
    are_true_limits(railroad, entries, run, truth, margin, found[nth], work[nth])
  } by {
    rails.known_distance_is_true(railroad, run, found[nth].from, work[nth].from.index)
    rails.known_distance_is_true(railroad, run, found[nth].to, work[nth].to.index)
  }
}
