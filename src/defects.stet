// Finds the samples that are over a limit, and groups them into defects.

import ./line { Place }
import ./locating { Location, Run }
import ./passes { Progress }
import ./scanning { Entry }

pub type Kind = wide | tight | cant | twist

// The higher this is, the worse a measurement of this kind is.
fn Kind.severity(self, value: Int) -> Int {
  match self {
    :wide | :twist => value
    :tight => -value
    :cant => value.abs()
  }
}

pub type Amount = Int where it >= 0

// The limits are in thousandths of an inch, and `base` and `join` are in ticks.
pub data Limits {
  wide: Amount? = none,
  tight: Amount? = none,
  cant: Amount? = none,
  twist: Amount? = none,
  base: Amount,
  join: Amount,
}

fn Limits.on(self, kind: Kind) -> Amount? {
  match kind {
    :wide => @wide
    :tight => @tight
    :cant => @cant
    :twist => @twist
  }
}

fn Limits.reach(self, kind: Kind) -> Amount {
  if kind is :twist { max(@join, @base) } else { @join }
}

// A sample that's over a limit. `index` is its position among the log's entries, and `value` is its
// gauge, its signed cant or its twist.
pub data Exceedance { index: Size, value: Int }

// `from` and `to` are the positions of its end samples among the log's entries.
pub data Defect { kind: Kind, from: Size, to: Size, length: Int, samples: Size, worst: Exceedance }

// Returns the defects in the order of their rows.
pub fn find(entries: [Entry], run: Run, limits: Limits) -> List<Defect> {
  require run.locations.size == entries.size

  progress = passes.progress_of(entries)
  var defects = List<Defect>()
  for kind in Kind.all {
    var over = exceedances(entries, progress, limits, kind)

    // The sort is stable, so uncertain samples stay in the log's order.
    over.sort_by(sample => track_order(run.locations[sample.index], 0))
    defects.append(group(run, progress, kind, limits.reach(kind), over))
  }

  // So is this one, so ties stay in the order of their kinds.
  defects.sort_by(defect => track_order(run.locations[defect.from], defect.worst.index))
  defects
}

// Certain locations go in track order. Uncertain ones follow, in the order of `rank`.
fn track_order(location: Location, rank: Int) -> (Bool, Int, Int) {
  place = certain_place(location) else return (true, rank, 0)
  (false, place.section, place.milepost)
}

// An estimate is never used, since it can be miles off.
pub fn certain_place(location: Location) -> Place? {
  if location is :certain(pose) { pose.place } else { none }
}

// The samples that are over this kind's limit, in the log's order.
fn exceedances(
  entries: [Entry],
  progress: [Progress],
  limits: Limits,
  kind: Kind,
) -> List<Exceedance> {
  limit = limits.on(kind) else return []
  twists = if kind is :twist { passes.twists(entries, progress, limits.base) } else { [] }

  var over = List<Exceedance>()
  for index, entry in entries {
    :sample(reading) = entry.record.event else continue
    value: Int = match kind {
      :wide | :tight => reading.gauge
      :cant => reading.cant
      :twist => twists[index]
    }

    if kind.severity(value) > kind.severity(limit) { over.push(Exceedance { index, value }) }
  }

  over
}

// Cuts the samples into defects, wherever two neighbors aren't within reach of each other.
fn group(
  run: Run,
  progress: [Progress],
  kind: Kind,
  reach: Int,
  over: [Exceedance],
) -> List<Defect> {
  var defects = List<Defect>()
  for sample in over {
    if edit defects.last() is some(defect)
        and distance(run, progress, defect.to, sample.index) is some(gap)
        and gap <= reach {
      defect.extend(sample, gap)
    } else {
      defects.push(Defect.of(kind, sample))
    }
  }

  defects
}

// Returns none for two entries that can't be in one defect, however great the reach.
fn distance(run: Run, progress: [Progress], from: Size, to: Size) -> Int? {
  match (certain_place(run.locations[from]), certain_place(run.locations[to])) {
    (some(low), some(high)) => run.line.distance(low, high)
    (none, none) => progress[from].rolled_to(progress[to])
    else => none
  }
}

fn Defect.of(kind: Kind, sample: Exceedance) -> Defect {
  Defect { kind, from: sample.index, to: sample.index, length: 0, samples: 1, worst: sample }
}

fn Defect.extend(edit self, sample: Exceedance, gap: Int) {
  @to = sample.index
  @length += gap
  @samples += 1

  // Samples come in track order, so one that ties may be earlier in the log.
  (severity, worst) = (@kind.severity(sample.value), @kind.severity(@worst.value))
  if severity > worst or (severity == worst and sample.index < @worst.index) { @worst = sample }
}
