// Reads a plan: the text that describes a line and a run along it, for making a sample log.

import ./line { Direction, Equation, Line, Place, Pose }
import ./record { Position }
import ./units { Miles }

// The vehicle starts on the line, and every place that it reaches fits in a record.
pub type Plan { pub readonly line: Line, pub readonly start: Pose, pub readonly moves: List<Move> }

pub type Move = roll(u32) | reverse

pub data InvalidPlan { line_number: Int, mistake: Mistake }

pub table Mistake | message: LogLine {
  bad_command     | "expected equation BACK AHEAD, start SECTION MILEPOST up|down, roll MILES or reverse"
  bad_milepost    | "expected a milepost from -21474.83648 to 21474.83647, with at most 5 decimals"
  bad_distance    | "expected a distance from 0 to 42949.67295 miles, with at most 5 decimals"
  out_of_order    | "a plan has its equations first, then one start, and then its moves"
  empty_section   | "BACK has to be above the AHEAD of the equation before"
  no_section      | "the line has no such section"
  off_the_line    | "that section doesn't have that milepost"
  too_far         | "this goes past the mileposts that a log can hold"
  no_start        | "the plan ends without a start"
}

type Command = equation(back: i32, ahead: i32) | start(Pose) | move(Move)

fn parse_milepost(word: Str) -> i32 {
  miles = Miles.read(word) else fail Mistake.bad_milepost
  i32.of(miles.units) else fail Mistake.bad_milepost
}

fn parse_distance(word: Str) -> u32 {
  miles = Miles.read(word) else fail Mistake.bad_distance
  u32.of(miles.units) else fail Mistake.bad_distance
}

fn parse_section(word: Str) -> Size {
  number = word.to_int() else fail Mistake.no_section
  Size.of(number) else fail Mistake.no_section
}

// Returns none for a line that's blank, or only a comment.
fn parse_command(text: Str) -> Command? {
  (code, _) = text.cut('#')
  match code.words().list() {
    [] => none
    ["equation", back, ahead] => :equation(parse_milepost(back), parse_milepost(ahead))
    ["start", section, milepost, way] => {
      place = Place { section: parse_section(section), milepost: parse_milepost(milepost) }
      direction = Direction.from_name(way) else fail Mistake.bad_command
      :start(Pose { place, direction })
    }
    ["roll", miles] => :move(:roll(parse_distance(miles)))
    ["reverse"] => :move(:reverse)
    else => fail Mistake.bad_command
  }
}

// What's been read so far. After the start, that's a plan and the pose in which it leaves the
// vehicle.
type Draft = equations(List<Equation>) | started(Plan, end: Pose)

fn Draft.add(edit self, command: Command) {
  match command {
    :equation(back, ahead) => {
      :equations(equations) = edit self else fail Mistake.out_of_order
      if equations.last() is some(last) and back <= last.ahead { fail Mistake.empty_section }
      equations.push(Equation { section: u32(equations.size + 1), back, ahead })
    }
    :start(start) => {
      :equations(equations) = self else fail Mistake.out_of_order
      if not (1 <= start.place.section <= equations.size + 1) { fail Mistake.no_section }
      line = Line.of(equations)
      if not line.has(start.place) { fail Mistake.off_the_line }
      self = :started(Plan { line, start, moves: [] }, start)
    }
    :move(move) => {
      :started(plan, end) = edit self else fail Mistake.out_of_order
      match move {
        :roll(distance) => end.place = plan.line.roll(end.place, end.direction.signed(distance))
        :reverse => end.direction = end.direction.opposite()
      }

      if Position.of(end.place) is none { fail Mistake.too_far }
      plan.moves.push(move)
    }
  }
}

pub fn Plan.parse(text: Str) -> Plan {
  var draft = Draft.equations([])
  lines = text.lines()
  for index, line in lines {
    {
      if parse_command(line) is some(command) { draft.add(command) }
    } catch mistake {
      fail InvalidPlan { line_number: index + 1, mistake }
    }
  }

  :started(plan, _) = draft
    else fail InvalidPlan { line_number: lines.size + 1, mistake: :no_start }
  plan
}
