// Logs whose intact records are known from how they were built, so that the plain decoder can be
// told where those are.

import ./mishaps { Piece }
import ./model { Milepost }
import ./plain { Found }
import ./plain_defects { Amount }
import ./record { Reading, Record }

pub data KnownLog { bytes: List<u8> = [], records: List<Found> = [] }

fn KnownLog.add(edit self, record: Record) {
  @records.push(Found { at: @bytes.size, record })
  @bytes.append(record.encode())
}

pub fn KnownLog.of_records(records: [Record]) -> KnownLog {
  var log = KnownLog {}
  for record in records { log.add(record) }
  log
}

pub fn KnownLog.of_pieces(pieces: [Piece]) -> KnownLog {
  var log = KnownLog {}
  for piece in pieces {
    match piece {
      :intact(written) => log.add(written.record)
      :junk(bytes) => log.bytes.extend(bytes)
    }
  }

  log
}

// Gauges and cants, which are small so that they often tie, or are just at a limit.
pub type Readings = List<(Amount, Milepost)> where it.size >= 3

// The same log, but its intact samples take these readings in turn.
pub fn KnownLog.with_readings(self, readings: Readings) -> KnownLog {
  var log = self
  for edit found in log.records {
    if found.record.event is not :sample(_) { continue }
    (gauge, cant) = readings[found.record.number % readings.size]
    found.record.event = :sample(Reading { gauge: i32(gauge), cant: i32(cant) })
    for offset, byte in found.record.encode() { log.bytes[found.at + offset] = byte }
  }

  log
}
