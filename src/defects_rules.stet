// The terms that the claims on defects are written in. They say what README.md does, and none of
// them calls the code that they judge.
part of defects

// Entry `i`'s gauge, signed cant or twist, if it's a sample.
spec fn measurement(entries: [Entry], run: Run, limits: Limits, kind: Kind, i: Int) -> Int? {
  :sample(reading) = (try entries.get(i)).record.event else return none
  match kind {
    :wide | :tight => Int(reading.gauge)
    :cant => Int(reading.cant)
    :twist => twist.twist_at(entries, run, limits.base, i)
  }
}

// How far a measurement is over its limit. It's 0 if that kind isn't checked.
spec fn excess(limits: Limits, kind: Kind, value: Int) -> Int {
  match kind {
    :wide => if limits.wide is some(limit) { value - limit } else { 0 }
    :tight => if limits.tight is some(limit) { limit - value } else { 0 }
    :cant => if limits.cant is some(limit) { max(value, -value) - limit } else { 0 }
    :twist => if limits.twist is some(limit) { value - limit } else { 0 }
  }
}

spec fn is_over(entries: [Entry], run: Run, limits: Limits, kind: Kind, i: Int) -> Bool {
  measurement(entries, run, limits, kind, i) is some(value) and excess(limits, kind, value) > 0
}

spec fn is_exceedance(
  entries: [Entry],
  run: Run,
  limits: Limits,
  kind: Kind,
  sample: Exceedance,
) -> Bool {
  measurement(entries, run, limits, kind, sample.index) == sample.value
    and excess(limits, kind, sample.value) > 0
}

spec fn times_counted(defects: [Defect], kind: Kind, i: Int) -> Int {
  defects.sum(defect => if defect.kind == kind {
    defect.members.count(sample => sample.index == i)
  } else {
    0
  })
}

spec fn is_below(a: Place, b: Place) -> Bool {
  a.section < b.section or (a.section == b.section and a.milepost < b.milepost)
}

// Certain samples are taken in track order, and then uncertain ones in the log's.
spec fn comes_before(run: Run, i: Int, j: Int) -> Bool {
  if place_at(run.locations, i) == place_at(run.locations, j) { return i < j }
  a = place_at(run.locations, i) else return false
  b = place_at(run.locations, j) else return true
  is_below(a, b)
}

// Whether, of the samples that are over a limit, entry `j` comes next after entry `i`.
spec fn is_next(entries: [Entry], run: Run, limits: Limits, kind: Kind, i: Int, j: Int) -> Bool {
  is_over(entries, run, limits, kind, j)
    and comes_before(run, i, j)
    and every k in 0..entries.size {
      not (is_over(entries, run, limits, kind, k)
        and comes_before(run, i, k)
        and comes_before(run, k, j))
    }
}

// Certain samples are measured along the rails, through known equations only. Uncertain ones are
// measured by the distance rolled in one pass.
spec fn distance_between(entries: [Entry], run: Run, i: Int, j: Int) -> Int? {
  match (place_at(run.locations, i), place_at(run.locations, j)) {
    (some(_), some(_)) => distance_along(run, i, j)
    (none, none) => passes.rolled_between(entries, i, j)
    else => none
  }
}

// Whether two certain samples are within the base along known rails, and their cants differ by more
// than the limit.
spec fn are_twisted(entries: [Entry], run: Run, limits: Limits, i: Int, j: Int) -> Bool {
  a = twist.cant_at(entries, i) else return false
  b = twist.cant_at(entries, j) else return false
  low = place_at(run.locations, i) else return false
  high = place_at(run.locations, j) else return false
  limit = limits.twist else return false
  run.line.joins(low.section, high.section)
    and 0 <= run.line.along(high) - run.line.along(low) <= limits.base
    and (a - b > limit or b - a > limit)
}

spec fn is_in_reach(
  entries: [Entry],
  run: Run,
  limits: Limits,
  kind: Kind,
  i: Int,
  j: Int,
) -> Bool {
  distance_between(entries, run, i, j) is some(gap)
    and (gap <= limits.join or (kind is :twist and gap <= limits.base))
}

// Whether the defect's ends, length, count and worst sample are those of its members.
spec fn is_summed_up(entries: [Entry], run: Run, limits: Limits, defect: Defect) -> Bool {
  members = defect.members
  worst = excess(limits, defect.kind, defect.worst.value)
  defect.samples == members.size
    and members.size > 0
    and defect.from == members[0].index
    and defect.to == members[members.size - 1].index
    and distance_between(entries, run, defect.from, defect.to) == defect.length
    and members.has(defect.worst)
    and every sample in members {
      (place_at(run.locations, sample.index) is none)
          == (place_at(run.locations, defect.from) is none)
        and (excess(limits, defect.kind, sample.value) < worst
          or (excess(limits, defect.kind, sample.value) == worst
            and defect.worst.index <= sample.index))
    }
}

// Its members are over the limit, and each leads to the next that is, until that's out of reach.
spec fn is_defect(entries: [Entry], run: Run, limits: Limits, defect: Defect) -> Bool {
  (kind, members) = (defect.kind, defect.members)
  is_summed_up(entries, run, limits, defect)
    and (every sample in members { is_exceedance(entries, run, limits, kind, sample) })
    and (every k in 1..members.size {
      is_next(entries, run, limits, kind, members[k - 1].index, members[k].index)
        and is_in_reach(entries, run, limits, kind, members[k - 1].index, members[k].index)
    })
    and every j in 0..entries.size {
      if is_next(entries, run, limits, kind, defect.to, j) {
        not is_in_reach(entries, run, limits, kind, defect.to, j)
      }
    }
}

// Whether `a`'s row may be above `b`'s. Entries are in the order of their bytes.
spec fn may_precede(run: Run, a: Defect, b: Defect) -> Bool {
  by_kind = Int(a.kind) <= Int(b.kind)
  match (place_at(run.locations, a.from), place_at(run.locations, b.from)) {
    (some(first), some(second)) => is_below(first, second) or (first == second and by_kind)
    (none, none) => a.worst.index < b.worst.index or (a.worst.index == b.worst.index and by_kind)
    (some(_), none) => true
    (none, some(_)) => false
  }
}
