// What can happen to a log after it's written.

import ./logs { damaged }
import ./model { Few, Logged, Trip }
import ./record { Record }

// What can happen to one record. A torn one loses bytes from its middle.
pub type Harm = spoiled(u8) | torn(u8) | dropped

pub fn harmed(bytes: [u8], harm: Harm) -> List<u8> {
  match harm {
    :spoiled(byte) => damaged(copy bytes, [Int(byte) % 28])
    :torn(count) => concat([bytes[..3], bytes[4 + Int(count) % 20..]])
    :dropped => []
  }
}

pub type Mishap =
  | harm(Harm, records: Few)
  | stray(List<u8>)
  | repeat(from: u8, records: Few)
  | swap_with_next
  | cut_short

// Each happens at a piece of the log, which is counted round and round from either end.
pub type Mishaps = List<(i8, Mishap)> where it.size <= 6

// `run` tells apart the logs that were joined.
pub data Written { run: Int, record: Record, truth: Logged }

pub type Piece = intact(Written) | junk(List<u8>)

fn Piece.bytes(self) -> List<u8> {
  match self {
    :intact(written) => written.record.encode()
    :junk(bytes) => bytes
  }
}

fn pieces_of(trip: Trip, run: Int, mishaps: Mishaps) -> List<Piece> {
  var pieces = List<Piece>()
  for number, truth in trip.make().records {
    record = Record { number: u32(number), rolled: truth.step.rolled, event: truth.step.event }
    pieces.push(:intact(Written { run, record, truth }))
  }

  for (position, mishap) in mishaps {
    at = Int(position).floor_mod(pieces.size)
    match mishap {
      :harm(harm, records) => for index in at..min(at + records, pieces.size) {
        if pieces[index] is :intact(_) {
          pieces[index] = :junk(harmed(pieces[index].bytes(), harm))
        }
      }
      :stray(bytes) => pieces.insert(at, :junk(bytes))
      :repeat(from, records) => {
        again = pieces[Int(from) % (at + 1)..].first_items(records)
        pieces = pieces[..at + 1] + again + pieces[at + 1..]
      }
      :swap_with_next => if at + 1 < pieces.size { pieces.swap(at, at + 1) }
      :cut_short => pieces.truncate(at + 1)
    }
  }

  pieces
}

// The trip's log, followed by that of any second trip on the same line.
pub fn joined_pieces(trip: Trip, mishaps: Mishaps, joined: (Trip, Mishaps)?) -> List<Piece> {
  var pieces = pieces_of(trip, 1, mishaps)
  if joined is some((second, its_mishaps)) {
    pieces.append(pieces_of(Trip { ..second, sections: trip.sections }, 2, its_mishaps))
  }

  pieces
}

// `measured` has the true spot of each sample that's left, as a position in the trip's track.
pub data Remains { log: List<u8>, measured: List<Int> }

// Lost records are counted round and round from either end. The start is always kept.
pub fn after_losing(trip: Trip, lost: [i8]) -> Remains {
  records = trip.make().records
  whole = trip.log()
  var log = copy whole[..28], measured = List<Int>()
  for index in 1..records.size {
    if lost.any(at => Int(at).floor_mod(records.size) == index) { continue }
    log.extend(whole[28 * index..28 * (index + 1)])
    if records[index].step.event is :sample(_) { measured.push(records[index].spot) }
  }

  Remains { log, measured }
}
