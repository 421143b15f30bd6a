// Finds the samples that are over a limit, and groups them into defects.

part defects_lemmas, defects_rules, defects_truth

import ./line { Line, Place, Pose }
import ./locating { Run }
import ./passes { is_progress_of }
import ./rails { are_certain_places_on_line, certain_place, distance_along, place_at, track_order }
import ./scanning { Entry }
import ./tape { TapePoint }
import ./twist

pub type Kind = wide | tight | cant | twist

// The higher this is, the worse a measurement of this kind is.
fn Kind.severity(self, value: Int) -> Int {
  match self {
    :wide | :twist => value
    :tight => -value
    :cant => value.abs()
  }
}

pub type Amount = Int where it >= 0

// The limits are in thousandths of an inch, and `base` and `join` are in ticks.
pub data Limits {
  wide: Amount? = none,
  tight: Amount? = none,
  cant: Amount? = none,
  twist: Amount? = none,
  base: Amount,
  join: Amount,
}

fn Limits.on(self, kind: Kind) -> Amount? {
  match kind {
    :wide => @wide
    :tight => @tight
    :cant => @cant
    :twist => @twist
  }
}

fn Limits.reach(self, kind: Kind) -> Amount {
  if kind is :twist { max(@join, @base) } else { @join }
}

// A sample that's over a limit. `index` is its position among the log's entries, and `value` is its
// gauge, its signed cant or its twist.
pub data Exceedance { index: Size, value: Int }

// `from` and `to` are the positions of its end samples among the log's entries. `members` are the
// samples that it counts.
pub data Defect {
  kind: Kind,
  from: Size,
  to: Size,
  length: Int,
  samples: Size,
  worst: Exceedance,
  members: ProofOnly<List<Exceedance>>,
}

// Returns the defects in the order of their rows.
pub fn find(entries: [Entry], run: Run, limits: Limits) -> List<Defect> {
  require run.locations.size == entries.size
  proved require are_certain_places_on_line(run)

  // A sample is counted in one defect of each kind whose limit it's over, and in no other.
  claim every kind: Kind {
    every i in 0..entries.size {
      times_counted(result, kind, i) == if is_over(entries, run, limits, kind, i) { 1 } else { 0 }
    }
  }

  // No twist between certain samples goes unlisted, whatever the vehicle did between them.
  claim every i in 0..entries.size {
    every j in 0..entries.size {
      if are_twisted(entries, run, limits, i, j) {
        times_counted(result, :twist, i) == 1 and times_counted(result, :twist, j) == 1
      }
    }
  }

  // Each defect has the samples that it should, and all that it says of them is true.
  claim every defect in result { is_defect(entries, run, limits, defect) }
  claim every j in 0..result.size {
    every i in 0..j { may_precede(run, result[i], result[j]) }
  }

  progress = passes.progress_of(entries)
  var defects = List<Defect>()
  for kind in Kind.all {
    defects.append(find_kind(entries, run, progress, limits, kind))
  }

  // The sort is stable, so ties stay in the order of their kinds.
  defects.sort_by(defect => track_order(run.locations[defect.from], defect.worst.index))
  defects
}

fn find_kind(
  entries: [Entry],
  run: Run,
  progress: [TapePoint],
  limits: Limits,
  kind: Kind,
) -> List<Defect> {
  proved require run.locations.size == entries.size and is_progress_of(entries, progress)
  proved require are_certain_places_on_line(run)
  claim every defect in result {
    defect.kind == kind and is_defect(entries, run, limits, defect)
  }

  claim every other: Kind {
    every i in 0..entries.size {
      times_counted(result, other, i)
        == if other == kind and is_over(entries, run, limits, kind, i) { 1 } else { 0 }
    }
  }

  var over = exceedances(entries, run, progress, limits, kind)

  // The sort is stable, so uncertain samples stay in the log's order.
  over.sort_by(sample => track_order(run.locations[sample.index], 0))
  prove are_exceedances(entries, run, limits, kind, over)
  prove is_in_grouping_order(run, over)

  var defects = List<Defect>(), first: Size = 0
  while first < over.size {
    invariant every other: Kind {
      every i in 0..entries.size {
        times_counted(defects, other, i)
          == if other == kind { over[..first].count(sample => sample.index == i) } else { 0 }
      }
    }

    defect = first_defect(entries, run, progress, limits, kind, over[first..])
    proof is_whole_defect(entries, run, limits, over, first, defect)
    first += defect.samples
    defects.push(defect)
  }

  prove every i in 0..entries.size {
    over.count(sample => sample.index == i)
      == if is_over(entries, run, limits, kind, i) { 1 } else { 0 }
  }

  defects
}

// The samples that are over this kind's limit, in the log's order.
fn exceedances(
  entries: [Entry],
  run: Run,
  progress: [TapePoint],
  limits: Limits,
  kind: Kind,
) -> List<Exceedance> {
  proved require run.locations.size == entries.size and is_progress_of(entries, progress)
  proved require are_certain_places_on_line(run)
  claim are_exceedances(entries, run, limits, kind, result)
  claim every j in 0..result.size {
    every i in 0..j { result[i].index < result[j].index }
  }

  limit = limits.on(kind) else return []
  twists = if kind is :twist { twist.twists(entries, run, progress, limits.base) } else { [] }

  var over = List<Exceedance>()
  for index, entry in entries {
    :sample(reading) = entry.record.event else continue
    value: Int = match kind {
      :wide | :tight => reading.gauge
      :cant => reading.cant
      :twist => twists[index]
    }

    if kind.severity(value) > kind.severity(limit) { over.push(Exceedance { index, value }) }
  }

  over
}

// Makes a defect of the first sample and those after it, as far as each is within reach of the
// last.
fn first_defect(
  entries: [Entry],
  run: Run,
  progress: [TapePoint],
  limits: Limits,
  kind: Kind,
  over: [Exceedance],
) -> Defect {
  proved require run.locations.size == entries.size and is_progress_of(entries, progress)
  proved require not over.is_empty() and is_in_grouping_order(run, over)
  proved require every sample in over { is_exceedance(entries, run, limits, kind, sample) }
  claim result.kind == kind
    and 1 <= result.samples <= over.size
    and result.members == over[..result.samples]
  claim is_summed_up(entries, run, limits, result)
  claim every k in 1..result.samples {
    is_in_reach(entries, run, limits, kind, over[k - 1].index, over[k].index)
  }

  claim if over.get(result.samples) is some(next) {
    not is_in_reach(entries, run, limits, kind, result.to, next.index)
  }

  var defect = Defect.of(kind, over[0])
  while over.get(defect.samples) is some(next)
      and distance(run, progress, defect.to, next.index) is some(gap)
      and gap <= limits.reach(kind) {
    proof distances_add_up(entries, run, defect.from, defect.to, next.index)
    defect.extend(next, gap)
  }

  defect
}

// Returns none for two entries that can't be in one defect, however great the reach.
fn distance(run: Run, progress: [TapePoint], from: Size, to: Size) -> Int? {
  match (certain_place(run.locations[from]), certain_place(run.locations[to])) {
    (some(low), some(high)) => run.line.distance(low, high)
    (none, none) => progress[from].distance_to(progress[to])
    else => none
  }
}

fn Defect.of(kind: Kind, sample: Exceedance) -> Defect {
  Defect {
    kind,
    from: sample.index,
    to: sample.index,
    length: 0,
    samples: 1,
    worst: sample,
    members: proof_only([sample]),
  }
}

fn Defect.extend(edit self, sample: Exceedance, gap: Int) {
  @to = sample.index
  @length += gap
  @samples += 1
  @members = proof_only(@members + [sample])

  // Samples come in track order, so one that ties may be earlier in the log.
  (severity, worst) = (@kind.severity(sample.value), @kind.severity(@worst.value))
  if severity > worst or (severity == worst and sample.index < @worst.index) { @worst = sample }
}
