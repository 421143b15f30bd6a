// A simulated measuring vehicle, which drives a plan and writes the log that FORMAT.md asks for.

import ./line { Line, Pose }
import ./planning { Plan }
import ./record { Event, Position, Reading, Record }

pub type Spacing = u32 where it >= 1
pub type SampleCount = Int where it >= 1

pub data Settings { spacing: Spacing, checkpoint_every: SampleCount }

// The run needs more records than a log can number.
pub data TooLong {}

type Vehicle {
  line: Line,
  settings: Settings,
  pose: Pose,
  from_start: Int = 0,  // How far up the line the vehicle is from its start.
  until_sample: u32 = 0,
  since_record: u32 = 0,
  samples: Int = 0,
  records: Int = 0,
}

// Calls `write` with each record of the run, in order.
pub fn drive<E>(plan: Plan, settings: Settings, write: fn(Record) fails E) {
  var vehicle = Vehicle { line: plan.line, settings, pose: plan.start }
  write(vehicle.record(:start(vehicle.position(), vehicle.pose.direction)))
  vehicle.measure(write)

  for move in plan.moves {
    match move {
      :roll(distance) => vehicle.roll(distance, write)
      :reverse => {
        vehicle.pose.direction = vehicle.pose.direction.opposite()
        write(vehicle.record(:reversal(vehicle.pose.direction)))
      }
    }
  }

  write(vehicle.record(:end(vehicle.position(), vehicle.pose.direction)))
}

fn Vehicle.position(self) -> Position {
  Position.of(@pose.place) else panic("a plan only reaches places that fit in a record")
}

fn Vehicle.record(edit self, event: Event) -> Record {
  number = u32.of(@records) else fail TooLong {}
  @records += 1
  Record { number, rolled: replace(edit @since_record, 0), event }
}

fn Vehicle.roll<E>(edit self, distance: u32, write: fn(Record) fails E) {
  var left = distance
  while left > 0 {
    left -= @advance(min(left, @until_sample), write)
    if @until_sample == 0 { @measure(write) }
  }
}

// Rolls as far as `limit` or the next equation, and returns the distance.
fn Vehicle.advance<E>(edit self, limit: u32, write: fn(Record) fails E) -> u32 {
  place = @pose.place
  match @pose.direction {
    :up => {
      end = @line.equation_ending(place.section) else return @move(limit)
      distance = @move(u32(min(Int(limit), end.back - place.milepost)))
      if @pose.place == end.place() { write(@record(:equation(end, :up))) }
      distance
    }
    :down => {
      start = @line.equation_ending(place.section - 1) else return @move(limit)
      if place != start.place() {
        return @move(u32(min(Int(limit), place.milepost - start.ahead)))
      }

      // The spot belongs to the higher section, so going down, it's the next tick that crosses.
      write(@record(:equation(start, :down)))
      @move(1)
    }
  }
}

fn Vehicle.move(edit self, distance: u32) -> u32 {
  up_the_line = @pose.direction.signed(distance)
  @pose.place = @line.roll(@pose.place, up_the_line)
  @from_start += up_the_line
  @since_record += distance
  @until_sample -= distance
  distance
}

fn Vehicle.measure<E>(edit self, write: fn(Record) fails E) {
  write(@record(:sample(reading_at(@from_start))))
  @until_sample = @settings.spacing
  @samples += 1
  if @samples % @settings.checkpoint_every == 0 {
    write(@record(:checkpoint(@position(), @pose.direction)))
  }
}

// Made-up track: standard gauge that wanders a little, and a gentle curve each way in turn. It
// depends only on the spot, so every pass over a spot measures the same.
fn reading_at(from_start: Int) -> Reading {
  Reading {
    gauge: i32(56_500 + wave(from_start, 1700, 120) + wave(from_start, 740, 40)),
    cant: i32(wave(from_start, 120_000, 3000) + wave(from_start, 740, 60)),
  }
}

// A triangle wave that rises from 0 at x = 0, and stays within `height` of 0.
fn wave(x: Int, period: Int, height: Int) -> Int {
  phase = (x + period / 4).floor_mod(period)
  height - (4 * phase - 2 * period).abs() * height / period
}
