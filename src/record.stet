// One record of a log, and its bytes. FORMAT.md describes them.

import crc
import ./line { Direction, Equation, Place, Pose }

pub const record_size = 28
const checked_size = 24  // The checksum covers these bytes, and comes after them.

// `rolled` is the distance since the record before.
pub data Record { number: u32, rolled: u32, event: Event }

pub type Event =
  | start(Position, Direction)
  | sample(Reading)
  | reversal(Direction)
  | equation(Equation, Direction)
  | checkpoint(Position, Direction)
  | end(Position, Direction)

// A place whose numbers fit in a record.
pub data Position { section: u32, milepost: i32 }

// Both are in thousandths of an inch.
pub data Reading { gauge: i32, cant: i32 }

pub fn Position.of(place: Place) -> Position? {
  Position { section: try u32.of(place.section), milepost: try i32.of(place.milepost) }
}

pub fn Position.place(self) -> Place { Place { section: @section, milepost: @milepost } }

// A fix states the vehicle's place and direction in full, and so depends on no other record.
pub fn Event.fix(self) -> Pose? {
  match self {
    :start(position, direction)
      | :checkpoint(position, direction)
      | :end(position, direction) => Pose { place: position.place(), direction }
    :equation(equation, direction) => Pose { place: equation.place(), direction }
    :sample(_) | :reversal(_) => none
  }
}

// What a record holds besides its number and distance, as it's laid out in the file.
data Fields { kind: u8, direction: u8, first: u32 = 0, second: u32 = 0, third: u32 = 0 }

table letter(direction: Direction) -> u8 {
  :up   => 'U'
  :down => 'D'
}

fn position_fields(kind: u8, position: Position, direction: Direction) -> Fields {
  Fields {
    kind,
    direction: letter(direction),
    first: position.section,
    second: u32.wrap(position.milepost),
  }
}

fn Event.fields(self) -> Fields {
  match self {
    :start(position, direction) => position_fields('S', position, direction)
    :checkpoint(position, direction) => position_fields('C', position, direction)
    :end(position, direction) => position_fields('E', position, direction)
    :reversal(direction) => Fields { kind: 'R', direction: letter(direction) }
    :sample(reading) => Fields {
      kind: 'M',
      direction: 0,
      first: u32.wrap(reading.gauge),
      second: u32.wrap(reading.cant),
    }
    :equation(equation, direction) => Fields {
      kind: 'Q',
      direction: letter(direction),
      first: equation.section,
      second: u32.wrap(equation.back),
      third: u32.wrap(equation.ahead),
    }
  }
}

// Reads the fields that the kind uses, and doesn't look at the others.
fn Fields.event(self) -> Event? {
  if @kind == 'M' {
    return :sample(Reading { gauge: i32.wrap(@first), cant: i32.wrap(@second) })
  }

  direction: Direction = match @direction {
    'U' => :up
    'D' => :down
    else => return none
  }

  position = Position { section: @first, milepost: i32.wrap(@second) }
  equation = Equation { section: @first, back: i32.wrap(@second), ahead: i32.wrap(@third) }
  match @kind {
    'S' => :start(position, direction)
    'C' => :checkpoint(position, direction)
    'E' => :end(position, direction)
    'R' => :reversal(direction)
    'Q' => :equation(equation, direction)
    else => none
  }
}

pub fn Record.encode(self) -> List<u8> {
  claim result.size == record_size

  fields = @event.fields()
  var bytes: List<u8> = ['T', 'G', fields.kind, fields.direction]
  bytes.put_le32(@number)
  bytes.put_le32(@rolled)
  bytes.put_le32(fields.first)
  bytes.put_le32(fields.second)
  bytes.put_le32(fields.third)
  bytes.put_le32(crc.crc32(0, bytes))
  bytes
}

// Returns none unless the bytes are exactly one intact record.
pub fn Record.decode(bytes: [u8]) -> Record? {
  claim never panics
  claim if result is not none {
    bytes.size == record_size and bytes.le32(checked_size) == crc.crc32(0, bytes[..checked_size])
  }

  if bytes.size != record_size or bytes[0] != 'T' or bytes[1] != 'G' { return none }
  if bytes.load_le32(checked_size) != crc.crc32(0, bytes[..checked_size]) { return none }

  fields = Fields {
    kind: bytes[2],
    direction: bytes[3],
    first: bytes.load_le32(12),
    second: bytes.load_le32(16),
    third: bytes.load_le32(20),
  }

  event = try fields.event()
  if event.fields() != fields { return none }  // A field that should be zero isn't.
  Record { number: bytes.load_le32(4), rolled: bytes.load_le32(8), event }
}

pub proof fn reads_back(record: Record) { claim Record.decode(record.encode()) == record }

pub proof fn has_one_encoding(bytes: [u8]) {
  claim if Record.decode(bytes) is some(record) { record.encode() == bytes }
}
