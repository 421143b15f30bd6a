// A slow and obvious list of defects, written from README.md, to compare the program with. It tries
// every pair of samples for twist, and measures along the rails by walking them a tick at a time.

import ./line { Direction, Equation }
import ./model { Spot, miles }
import ./plain { Found, Located, inches }

pub type Amount = Int where 0 <= it <= 12

// `limits` are those for wide, tight, cant and twist.
pub data Criteria { limits: [Amount?; 4], base: Amount, join: Amount, margin: Amount? }

const kinds: List<Text> = ["wide", "tight", "cant", "twist"]

pub fn Criteria.options(self) -> Text {
  var options = "--base {miles(@base)} --join {miles(@join)}"
  for nth, kind in kinds {
    if @limits[nth] is some(limit) { options.add(" --{kind} {inches(limit)}") }
  }

  if @margin is some(margin) { options.add(" --margin {miles(margin)}") }
  options
}

pub fn Criteria.are_refused(self) -> Bool {
  @limits.all(limit => limit is none)
    or (@limits[0] is some(wide) and @limits[1] is some(tight) and tight > wide)
}

// The distance rolled between two records, in either order, if they're in one pass.
fn rolled_between(run: [Located], a: Int, b: Int) -> Int? {
  var rolled = 0
  for index in min(a, b) + 1..=max(a, b) {
    record = run[index].found.record
    if record.event is :reversal(_) or not plain.follows(run[index - 1].found.record, record) {
      return none
    }

    rolled += record.rolled
  }

  rolled
}

// The spots that are within the base of a certain location, either way.
fn spots_near(equations: [Equation], here: Located, base: Int) -> List<Spot> {
  if here.cause is not none { return [] }
  spot = here.spot else panic("a certain location has a spot")
  var spots = List<Spot>()
  for way in Direction.all {
    for ticks in 0..=base { spots.push(plain.walk(equations, spot, way, ticks)) }
  }

  spots
}

fn twist(run: [Located], equations: [Equation], index: Int, cant: Int, base: Int) -> Int {
  near = spots_near(equations, run[index], base)
  var largest = 0
  for other, there in run {
    :sample(reading) = there.found.record.event else continue
    if (there.cause is none and there.spot is some(spot) and near.has(spot))
        or (rolled_between(run, index, other) is some(rolled) and rolled <= base) {
      largest = max(largest, (reading.cant - cant).abs())
    }
  }

  largest
}

// `spot` is none if the sample is uncertain.
data Over { index: Int, spot: Spot?, value: Int, excess: Int }

fn samples_over(
  run: [Located],
  equations: [Equation],
  kind: Str,
  limit: Int,
  base: Int,
) -> List<Over> {
  var over = List<Over>()
  for index, here in run {
    :sample(reading) = here.found.record.event else continue
    (gauge, cant) = (Int(reading.gauge), Int(reading.cant))
    (value, excess) = match kind {
      "wide" => (gauge, gauge - limit)
      "tight" => (gauge, limit - gauge)
      "cant" => (cant, cant.abs() - limit)
      else => {
        largest = twist(run, equations, index, cant, base)
        (largest, largest - limit)
      }
    }

    spot = if here.cause is none { here.spot } else { none }
    if excess > 0 { over.push(Over { index, spot, value, excess }) }
  }

  over
}

// How far it is from one sample to another, if that's no more than `limit`.
fn distance(run: [Located], equations: [Equation], a: Over, b: Over, limit: Int) -> Int? {
  var spot = a.spot else {
    rolled = try rolled_between(run, a.index, b.index)
    return if rolled <= limit { rolled } else { none }
  }

  for ticks in 0..=limit {
    if spot == b.spot { return ticks }
    spot = plain.walk(equations, spot, :up, 1)
  }

  none
}

fn cells(spot: Spot?) -> Text { spot.map(at => "{at.section},{miles(at.milepost)}") else "," }

// Walks the margin from one end of a defect, and returns the last certain sample's spot on the way,
// and the ticks that were walked to it.
fn work_limit(
  run: [Located],
  equations: [Equation],
  end: Spot?,
  way: Direction,
  margin: Int,
) -> (Spot?, Int?) {
  var spot = end else return (none, none)
  var limit = spot, walked = 0
  for ticks in 1..=margin {
    spot = plain.walk(equations, spot, way, 1)
    if run.any(
      here => here.found.record.event is :sample(_) and here.cause is none and here.spot == spot
    ) {
      limit = spot
      walked = ticks
    }
  }

  (limit, walked)
}

// Rows are sorted by `position`, and then by `kind`.
data Row { position: (Int, Int, Int), kind: Int, text: Text }

fn row(run: [Located], equations: [Equation], kind: Int, defect: [Over], margin: Int?) -> Row {
  (from, to) = (defect[0], defect[defect.size - 1])
  length = distance(run, equations, from, to, 1_000_000) else panic("a defect's ends are joined")
  worst = defect.sorted_by(sample => (-sample.excess, sample.index))[0]
  here = run[worst.index]
  var texts: List<Text> = [
    kinds[kind],
    if here.cause is none { "certain" } else { "uncertain" },
    cells(from.spot),
    cells(to.spot),
    miles(length),
    "{defect.size}",
    inches(worst.value),
    cells(worst.spot),
    "{here.found.at}",
    here.cause.map(at => "{at}") else "",
  ]
  if margin is some(ticks) {
    (work_from, before) = work_limit(run, equations, from.spot, :down, ticks)
    (work_to, after) = work_limit(run, equations, to.spot, :up, ticks)
    for limit in [work_from, work_to] { texts.push(cells(limit)) }
    for walked in [before, after] { texts.push(walked.map(miles) else "") }
  }

  position = from.spot.map(at => (0, at.section, at.milepost)) else (1, here.found.at, 0)
  Row { position, kind, text: texts.join(",") + "\n" }
}

// The rows, without the header.
pub fn rows(records: [Found], criteria: Criteria) -> Text {
  (run, _) = plain.locate(records)
  equations = plain.believed_equations(records)
  var all = List<Row>()
  for nth, kind in kinds {
    limit = criteria.limits[nth] else continue
    reach = if kind == "twist" and criteria.base > criteria.join {
      criteria.base
    } else {
      criteria.join
    }

    over = samples_over(run, equations, kind, limit, criteria.base)
    certain = over
      .filter(sample => sample.spot is not none)
      .sorted_by(sample => (sample.spot?.section else 0, sample.spot?.milepost else 0))
    for samples in [certain, over.filter(sample => sample.spot is none)] {
      var first = 0
      for end in 1..=samples.size {
        if end == samples.size
            or distance(run, equations, samples[end - 1], samples[end], reach) is none {
          all.push(row(run, equations, nth, samples[first..end], criteria.margin))
          first = end
        }
      }
    }
  }

  all.sorted_by(found => (found.position, found.kind)).map(found => found.text).join("")
}
