// Mistakes that a recorder can make, whose records are intact all the same.

import ./line { Direction, Equation }
import ./logs { Step }
import ./model { Logged, Milepost }
import ./record { Event, Position, Record }

pub type Fault =
  | left_out  // It's never written, though its distance goes into the next record.
  | lost      // It uses up its number.
  | slipped(u8)
  | wrong_direction
  | wrong_section
  | wrong_milepost(Milepost)
  | wrong_back(Milepost)
  | false_reversal(Direction)

// Samples are most of a log, so a fault is aimed at one kind of record.
pub type Target = sample | reversal | equation | other_fix

pub type Faults = List<(Target, u8, Fault)> where 1 <= it.size <= 5

fn target_of(event: Event) -> Target {
  match event {
    :sample(_) => :sample
    :reversal(_) => :reversal
    :equation(_, _) => :equation
    :start(_, _) | :checkpoint(_, _) | :end(_, _) => :other_fix
  }
}

fn misstated(event: Event, fault: Fault) -> Event {
  if fault is :false_reversal(direction) { return :reversal(direction) }
  match event {
    :sample(_) => event
    :reversal(way) => :reversal(direction_with(way, fault))
    :start(at, way) => :start(position_with(at, fault), direction_with(way, fault))
    :checkpoint(at, way) => :checkpoint(position_with(at, fault), direction_with(way, fault))
    :end(at, way) => :end(position_with(at, fault), direction_with(way, fault))
    :equation(equation, way) =>
      :equation(equation_with(equation, fault), direction_with(way, fault))
  }
}

fn direction_with(way: Direction, fault: Fault) -> Direction {
  if fault is :wrong_direction { way.opposite() } else { way }
}

fn position_with(at: Position, fault: Fault) -> Position {
  match fault {
    :wrong_section => Position { ..at, section: at.section + 1 }
    :wrong_milepost(milepost) => Position { ..at, milepost: i32(milepost) }
    else => at
  }
}

fn equation_with(equation: Equation, fault: Fault) -> Equation {
  match fault {
    :wrong_section => Equation { ..equation, section: equation.section + 1 }
    :wrong_milepost(milepost) => Equation { ..equation, ahead: i32(milepost) }
    :wrong_back(milepost) => Equation { ..equation, back: i32(milepost) }
    else => equation
  }
}

// The records that are written in place of these steps.
pub fn written_with(steps: [Step], faults: Faults) -> List<Record> {
  var fault_at = Map<Int, Fault>()
  for (target, nth, fault) in faults {
    var aimed_at = List<Int>()
    for index, step in steps {
      if target_of(step.event) == target { aimed_at.push(index) }
    }

    if not aimed_at.is_empty() { fault_at[aimed_at[nth % aimed_at.size]] = fault }
  }

  var records = List<Record>(), number: u32 = 0, rolled: u32 = 0
  for index, step in steps {
    fault = fault_at.get(index)
    rolled += step.rolled
    if fault is some(:left_out) { continue }
    if fault is some(:slipped(ticks)) { rolled += u32(ticks % 8) + 1 }
    if fault is not some(:lost) {
      event = fault.map(found => misstated(step.event, found)) else step.event
      records.push(Record { number, rolled, event })
    }

    number += 1
    rolled = 0
  }

  records
}

// The steps of a recorder whose count goes wrong at step `first`, where it's given the wrong start
// or its wheel slips. Its checkpoints repeat the mistake, until an equation sets it right.
pub fn miscounted(records: [Logged], first: Int, ticks: Milepost) -> List<Step> {
  var steps = records.map(logged => logged.step), error: Int = ticks
  if first > 0 {
    steps[first].rolled += u32(ticks.abs())
    error = if records[first - 1].direction is :up { ticks.abs() } else { -ticks.abs() }
  }

  for edit step in steps[first..] {
    step.event = match step.event {
      :equation(_, _) => break
      :sample(_) | :reversal(_) => continue
      :start(at, way) => :start(shifted(at, error), way)
      :checkpoint(at, way) => :checkpoint(shifted(at, error), way)
      :end(at, way) => :end(shifted(at, error), way)
    }
  }

  steps
}

fn shifted(at: Position, ticks: Int) -> Position {
  Position { ..at, milepost: i32(at.milepost + ticks) }
}
