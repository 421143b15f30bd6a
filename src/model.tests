// A slow and obvious railroad to compare the program with. It lists every spot on a short line, and
// moves a vehicle along that list one tick at a time, so it does no arithmetic on mileposts.

import ./line { Direction, Equation }
import ./logs { Step, checkpoint, crossing, end, log_of, reversal, start }
import ./record { Reading }

// These are small, so that mileposts often repeat and the vehicle often stops on an equation.
pub type Few = Int where 1 <= it <= 6
pub type Milepost = Int where -9 <= it <= 9
pub data Section { first: Milepost, length: Few }
pub type Sections = List<Section> where 1 <= it.size <= 6
pub data Leg { ticks: u8, then_reverse: Bool }
pub type Legs = List<Leg> where it.size <= 8

pub data Trip {
  sections: Sections,
  start: u8,
  direction: Direction,
  legs: Legs,
  spacing: Few,
  checkpoint_every: Few,
}

pub data Spot { section: Int, milepost: Int }

// A record, and where the vehicle really was. `spot` is a position in the trip's track.
pub data Logged { step: Step, spot: Int, direction: Direction }

pub data Outcome { plan: Text, records: List<Logged> }

pub fn miles(ticks: Int) -> Text {
  "{if ticks < 0 { "-" } else { "" }}0.{ticks.abs().zero_pad(5)}"
}

// The spot's section and milepost, as two cells of a row.
pub fn Spot.cells(self) -> Text { "{@section},{miles(@milepost)}" }

pub fn Trip.track(self) -> List<Spot> {
  var track = List<Spot>()
  for index, section in @sections {
    for tick in 0..section.length {
      track.push(Spot { section: index + 1, milepost: section.first + tick })
    }
  }

  track
}

pub fn Trip.equation_ending(self, section: Int) -> Equation {
  below = @sections[section - 1]
  Equation {
    section: u32(section),
    back: i32(below.first + below.length),
    ahead: i32(@sections[section].first),
  }
}

type Vehicle { spot: Int, direction: Direction, rolled: u32 = 0, records: List<Logged> = [] }

fn Vehicle.write(edit self, step: Step) {
  @records.push(Logged { step, spot: @spot, direction: @direction })
  @rolled = 0
}

// The gauge is the spot's position, so a row says where it was really measured.
fn Vehicle.measure(edit self, here: Spot, checkpoint_every: Int) {
  @write(Step { rolled: @rolled, event: :sample(Reading { gauge: i32(@spot), cant: -1 }) })
  if @records.count(logged => logged.step.event is :sample(_)) % checkpoint_every == 0 {
    @write(checkpoint(0, u32(here.section), i32(here.milepost), @direction))
  }
}

// Makes the trip, and returns its records and a plan for the same trip. A leg stops early at the
// end of the track.
pub fn Trip.make(self) -> Outcome {
  track = @track()
  var vehicle = Vehicle { spot: Int(@start) % track.size, direction: @direction }
  var plan = "", odometer = 0
  for section in 1..@sections.size {
    equation = @equation_ending(section)
    plan.add("equation {miles(equation.back)} {miles(equation.ahead)}\n")
  }

  var here = track[vehicle.spot]
  plan.add("start {here.section} {miles(here.milepost)} {@direction}\n")
  vehicle.write(start(u32(here.section), i32(here.milepost), @direction))
  vehicle.measure(here, @checkpoint_every)

  for leg in @legs {
    odometer_before = odometer
    for _ in 0..leg.ticks {
      next_spot = if vehicle.direction is :up { vehicle.spot + 1 } else { vehicle.spot - 1 }
      next = track.get(next_spot) else break
      if next.section < here.section {
        vehicle.write(crossing(vehicle.rolled, @equation_ending(next.section), :down))
      }

      vehicle.spot = next_spot
      vehicle.rolled += 1
      odometer += 1
      if next.section > here.section {
        vehicle.write(crossing(vehicle.rolled, @equation_ending(here.section), :up))
      }

      here = next
      if odometer % @spacing == 0 { vehicle.measure(here, @checkpoint_every) }
    }

    plan.add("roll {miles(odometer - odometer_before)}\n")
    if leg.then_reverse {
      vehicle.direction = if vehicle.direction is :up { :down } else { :up }
      vehicle.write(reversal(vehicle.rolled, vehicle.direction))
      plan.add("reverse\n")
    }
  }

  vehicle.write(end(vehicle.rolled, u32(here.section), i32(here.milepost), vehicle.direction))
  Outcome { plan, records: vehicle.records }
}

pub fn Trip.steps(self) -> List<Step> { @make().records.map(logged => logged.step) }

pub fn Trip.log(self) -> List<u8> { log_of(@steps()) }
