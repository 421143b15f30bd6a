// A slow and obvious decoder, written from README.md and NOTES.md, to compare the program with.
// It's told where the intact records are, and walks from one to the next a tick at a time.

import ./line { Direction, Equation }
import ./model { Spot, miles }
import ./record { Event, Record }

pub data Found { at: Int, record: Record }

// `cause` is none if the location is certain.
pub data Located { found: Found, spot: Spot?, direction: Direction, cause: Int? }

pub data Message { at: Int, text: Text }

fn clash(a: Equation, b: Equation) -> Bool {
  (a.section == b.section and a != b) or (a.section + 1 == b.section and a.ahead >= b.back)
}

pub fn believed_equations(records: [Found]) -> List<Equation> {
  var all = List<Equation>()
  for found in records {
    if found.record.event is :equation(equation, _) { all.push_unique(equation) }
  }

  all.filter(a => not all.any(b => clash(a, b) or clash(b, a)))
}

fn spot_of(equation: Equation) -> Spot {
  Spot { section: Int(equation.section) + 1, milepost: equation.ahead }
}

pub fn walk(equations: [Equation], from: Spot, direction: Direction, ticks: Int) -> Spot {
  var spot = from
  for _ in 0..ticks {
    if direction is :up {
      spot.milepost += 1
      if equations.first_where(e => e.section == spot.section and e.back == spot.milepost)
          is some(end) {
        spot = spot_of(end)
      }
    } else {
      if equations.first_where(e => spot_of(e) == spot) is some(start) {
        spot = Spot { section: start.section, milepost: start.back }
      }

      spot.milepost -= 1
    }
  }

  spot
}

// A milepost that's past an end of its section is taken to be that far beyond the equation.
fn on_the_line(equations: [Equation], spot: Spot) -> Spot {
  for equation in equations {
    if equation.section == spot.section and spot.milepost >= equation.back {
      return walk(equations, spot_of(equation), :up, spot.milepost - equation.back)
    }

    if equation.section + 1 == spot.section and spot.milepost < equation.ahead {
      return walk(equations, spot_of(equation), :down, equation.ahead - spot.milepost)
    }
  }

  spot
}

fn fix_in(event: Event) -> (Spot, Direction)? {
  match event {
    :start(at, way) | :checkpoint(at, way) | :end(at, way) =>
      (Spot { section: at.section, milepost: at.milepost }, way)
    :equation(equation, way) => (spot_of(equation), way)
    :sample(_) | :reversal(_) => none
  }
}

pub fn follows(before: Record, after: Record) -> Bool {
  after.number == before.number + 1 and before.event is not :end(_, _)
}

// Carries a location on to the next record, by that record's distance alone.
fn count_on(equations: [Equation], before: Located, found: Found) -> Located {
  spot = before.spot.map(from => {
    walk(equations, on_the_line(equations, from), before.direction, found.record.rolled)
  })

  is_lost = before.cause is none and not follows(before.found.record, found.record)
  Located {
    ..before,
    found,
    spot,
    cause: if is_lost { before.found.at + 28 } else { before.cause },
  }
}

// Whether a record that's a contradiction sets the recorder's count against a believed equation.
fn is_against_the_line(equations: [Equation], event: Event) -> Bool {
  if event is :equation(equation, _) { return equations.has(equation) }
  fix_in(event) is some((stated, _)) and on_the_line(equations, stated) != stated
}

// Doubts what leads up to a contradiction, as far back as a fix or a lost record. If the count is
// against the line, that fix has to be an equation.
fn doubt_back(equations: [Equation], edit run: List<Located>, contradiction: Found) {
  needs_equation = is_against_the_line(equations, contradiction.record.event)
  var after = contradiction.record
  for index in reverse 0..run.size {
    edit earlier = run[index]
    if not follows(earlier.found.record, after) { return }
    earlier.cause = earlier.cause else contradiction.at
    after = earlier.found.record
    if after.event is :equation(_, _) { return }
    if fix_in(after.event) is not none and not needs_equation { return }
  }
}

fn name(spot: Spot) -> Text { "section {spot.section} milepost {miles(spot.milepost)}" }

fn contradiction(equations: [Equation], counted: Located) -> Text? {
  event = counted.found.record.event
  if event is :equation(equation, _) and not equations.has(equation) {
    return "this equation, at the end of section {equation.section}, contradicts another"
  }

  if fix_in(event) is some((stated, _)) and on_the_line(equations, stated) != stated {
    return "this record gives {name(stated)}, which an equation rules out"
  }

  if counted.cause is not none { return none }
  spot = try counted.spot
  if event == :reversal(counted.direction) {
    return "this reversal is to the direction that the vehicle already had"
  }

  (stated, way) = try fix_in(event)
  if stated == spot and way == counted.direction { return none }
  "this record gives {name(stated)} going {way}, "
    + "but those before it lead to {name(spot)} going {counted.direction}"
}

// The positions of the records that lead up to a fix, back to a break. It's none if they go back to
// another fix.
fn stretch_before(run: [Located], fix: Int) -> List<Int>? {
  var stretch = List<Int>()
  for index in reverse 0..fix {
    if not follows(run[index].found.record, run[index + 1].found.record) { break }
    if fix_in(run[index].found.record.event) is not none { return none }
    stretch.insert(0, index)
  }

  stretch
}

// Works out which way the stretch began, and then walks each sample back from the fix by itself.
fn count_back(equations: [Equation], contradictions: [Message], edit run: List<Located>, fix: Int) {
  (fix_spot, fix_direction) = fix_in(run[fix].found.record.event) else return
  stretch = stretch_before(run, fix) else return
  if run[fix].cause is not none { return }

  records = stretch.map(index => run[index].found.record)
  turns = records.filter_map(record => if record.event is :reversal(way) { way } else { none })
  if turns.last() is some(last) and last != fix_direction { return }
  for index in 1..turns.size {
    if turns[index - 1] == turns[index] { return }
  }

  var direction = turns.first().map(way => way.opposite()) else fix_direction
  var directions = List<Direction>()
  for record in records {
    if record.event is :reversal(way) { direction = way }
    directions.push(direction)
  }

  for nth, index in stretch {
    if contradictions.any(message => run[index].cause == message.at) { continue }
    var spot = fix_spot
    for leg in reverse nth..stretch.size {
      ticks = run[stretch[leg] + 1].found.record.rolled
      spot = walk(equations, spot, directions[leg].opposite(), ticks)
    }

    run[index] = Located { ..run[index], spot, direction: directions[nth], cause: none }
  }
}

// Returns each record's location, and the contradictions.
pub fn locate(records: [Found]) -> (List<Located>, List<Message>) {
  equations = believed_equations(records)
  var run = List<Located>(), contradictions = List<Message>()
  for found in records {
    var here = Located { found, spot: none, direction: :up, cause: 0 }
    if run.last() is some(before) { here = count_on(equations, before, found) }
    wrong = contradiction(equations, here)

    if found.record.event is :reversal(way) { here.direction = way }
    if fix_in(found.record.event) is some((spot, direction)) {
      here = Located { found, spot, direction, cause: none }
    }

    if wrong is some(text) {
      contradictions.push(Message { at: found.at, text })
      doubt_back(equations, edit run, found)
      here.cause = here.cause else found.at
    }

    run.push(here)
  }

  for fix in 0..run.size { count_back(equations, contradictions, edit run, fix) }

  certain = run.filter(here => here.cause is none).filter_map(here => here.spot)
  for edit here in run {
    spot = here.spot else continue
    mileposts = certain.filter(seen => seen.section == spot.section).map(seen => seen.milepost)
    if not (mileposts.any(m => m <= spot.milepost) and mileposts.any(m => m >= spot.milepost)) {
      here.spot = none
    }
  }

  for edit here in run {
    if here.found.record.event is :sample(_)
        and here.spot is some(spot)
        and ruled_out_by(records, spot) is some(at) {
      here.spot = none
      here.cause = here.cause else at
    }
  }

  (run, contradictions)
}

// The first record of any version of an equation, of which some version rules out the spot.
fn ruled_out_by(records: [Found], spot: Spot) -> Int? {
  var sections = List<u32>()
  for found in records {
    :equation(equation, _) = found.record.event else continue
    if on_the_line([equation], spot) != spot { sections.push(equation.section) }
  }

  records.first_where(found => {
    found.record.event is :equation(equation, _) and sections.has(equation.section)
  })?.at
}

// What's wrong between an intact record and the one before. The log's two ends have only one.
fn damage_before(records: [Found], index: Int, log_size: Int) -> List<Message> {
  before = records.get(index - 1)
  after = records.get(index)
  at = before.map(found => found.at + 28) else 0
  due = before.map(found => Int(found.record.number) + 1) else 0
  has_ended = before is some(found) and found.record.event is :end(_, _)

  var texts = List<Text>()
  size = (after?.at else log_size) - at
  if size == 1 { texts.push("damaged: 1 byte can't be read") }
  if size > 1 {
    texts.push("damaged: {size.with_commas()} bytes can't be read")
  }

  if after?.record is some(record) {
    jump = record.number - due
    is_elsewhere = records.any(other => due <= other.record.number < record.number)
    if jump >= 0 and has_ended {
      texts.push("the log goes on after its end record")
    } else if jump < 0 or is_elsewhere {
      texts.push("record {record.number} is here, where record {due} should be")
    } else if jump == 1 {
      texts.push("1 record is lost")
    } else if jump > 1 {
      texts.push("{jump.with_commas()} records are lost")
    } else if before is none and record.event is not :start(_, _) {
      texts.push("the log doesn't begin with a start record")
    }
  } else if not has_ended {
    texts.push("the log has no end record, so it may have been cut short")
  }

  texts.map(text => Message { at, text })
}

pub fn inches(thousandths: Int) -> Text {
  size = thousandths.abs()
  "{if thousandths < 0 { "-" } else { "" }}{size / 1000}.{(size % 1000).zero_pad(3)}"
}

fn row(here: Located) -> Text? {
  :sample(reading) = here.found.record.event else return none
  cells: List<Text> = [
    here.spot.map(spot => "{spot.section}") else "",
    here.spot.map(spot => miles(spot.milepost)) else "",
    if here.cause is none { "certain" } else { "uncertain" },
    if here.spot is none { "" } else { "{here.direction}" },
    inches(reading.gauge),
    inches(reading.cant),
    "{here.found.at}",
    here.cause.map(at => "{at}") else "",
  ]
  cells.join(",") + "\n"
}

// The rows, without the header, and the messages in the order that they're printed.
pub data Decoded { by_log: Text, by_track: Text, messages: List<Message> }

pub fn decode(records: [Found], log_size: Int) -> Decoded {
  (run, contradictions) = locate(records)
  var messages = List<Message>()
  for index in 0..=records.size {
    messages.append(damage_before(records, index, log_size))
    if records.get(index) is some(found) {
      messages.append(contradictions.filter(message => message.at == found.at))
    }
  }

  var spots = List<(Int, Int)>(), by_track = List<Located>()
  for spot in run.filter_map(here => here.spot) { spots.push_unique((spot.section, spot.milepost)) }
  for (section, milepost) in spots.sorted() {
    by_track.append(run.filter(here => here.spot == Spot { section, milepost }))
  }

  by_track.append(run.filter(here => here.spot is none))
  Decoded {
    by_log: run.filter_map(row).join(""),
    by_track: by_track.filter_map(row).join(""),
    messages,
  }
}
