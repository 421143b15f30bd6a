// Helpers that build logs by hand.

import ./line { Direction, Equation }
import ./record { Event, Position, Reading, Record }

// Mileposts 90 to 99 are used twice, and 200 to 249 are skipped.
pub const repeat = Equation { section: 1, back: 100, ahead: 90 }
pub const skip = Equation { section: 2, back: 200, ahead: 250 }

// A record that has no number yet.
pub data Step { rolled: u32, event: Event }

pub fn start(section: u32, milepost: i32, direction: Direction) -> Step {
  Step { rolled: 0, event: :start(Position { section, milepost }, direction) }
}

pub fn sample(rolled: u32, gauge: i32 = 56_500, cant: i32 = -250) -> Step {
  Step { rolled, event: :sample(Reading { gauge, cant }) }
}

pub fn reversal(rolled: u32, direction: Direction) -> Step {
  Step { rolled, event: :reversal(direction) }
}

pub fn crossing(rolled: u32, equation: Equation, direction: Direction) -> Step {
  Step { rolled, event: :equation(equation, direction) }
}

pub fn checkpoint(rolled: u32, section: u32, milepost: i32, direction: Direction) -> Step {
  Step { rolled, event: :checkpoint(Position { section, milepost }, direction) }
}

pub fn end(rolled: u32, section: u32, milepost: i32, direction: Direction) -> Step {
  Step { rolled, event: :end(Position { section, milepost }, direction) }
}

pub fn log_of(steps: [Step]) -> List<u8> {
  var log = List<u8>()
  for number, step in steps {
    log.extend(Record { number: u32(number), rolled: step.rolled, event: step.event }.encode())
  }

  log
}

// A log of just these equations, which can be joined to another without putting that in doubt.
pub fn rivals(equations: [Equation]) -> List<u8> {
  log_of(equations.map(equation => crossing(0, equation, :up)))
}

// A log of these records, whose numbers are changed to run on from 0.
pub fn renumbered(records: [Record]) -> List<u8> {
  log_of(records.map(record => Step { rolled: record.rolled, event: record.event }))
}

// Flips every bit of the bytes at these positions.
pub fn damaged(take log: List<u8>, positions: [Int]) -> List<u8> {
  for at in positions { log[at] = ~log[at] }
  log
}
