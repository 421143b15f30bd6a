// The terms that the claims on work limits are written in. They say what README.md does, and none
// of them calls the code that they judge.
part of work_limits

// How far entry `i` lies beyond entry `end`, along the rails and through known equations only.
spec fn beyond(run: Run, way: Direction, end: Int, i: Int) -> Int? {
  distance = try distance_along(run, end, i)
  if way is :up { distance } else { -distance }
}

// Whether `limit` is the furthest certain sample that's no more than the margin beyond `end`, and
// says how far beyond it is.
spec fn is_limit(
  entries: [Entry],
  run: Run,
  margin: Int,
  way: Direction,
  end: Int,
  limit: WorkLimit,
) -> Bool {
  if not is_certain_sample(entries, run, end) { return limit.index == end and limit.margin is none }
  given = beyond(run, way, end, limit.index) else return false
  is_certain_sample(entries, run, limit.index)
    and limit.margin == given
    and 0 <= given <= margin
    and every i in 0..entries.size {
      if is_certain_sample(entries, run, i) and beyond(run, way, end, i) is some(other) {
        other <= given or other > margin
      }
    }
}
