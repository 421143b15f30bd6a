// The CSV that's made from a log's samples. No cell can need quoting, since each is a number or a
// fixed word.

import ./line { Place }
import ./locating { Location }
import ./record { Reading }
import ./scanning { Entry }
import ./units { Inches, Miles }

pub type Order = track | log

const header = "section,milepost,location,direction,gauge_in,cant_in,byte,problem_byte\n"

// `index` is the sample's position among the log's entries.
type Sample { index: Size, reading: Reading }

fn samples_in(entries: [Entry]) -> List<Sample> {
  var samples = List<Sample>()
  for index, entry in entries {
    invariant every j in 0..samples.size {
      every i in 0..j { samples[i].index < samples[j].index }
    }

    if entry.record.event is :sample(reading) { samples.push(Sample { index, reading }) }
  }

  samples
}

// The samples, in the order of their rows.
fn ordered_samples(entries: [Entry], locations: [Location], order: Order) -> List<Sample> {
  require locations.size == entries.size

  // Every sample is there with its own reading, and nothing else is.
  claim every sample in result { is_sample_of(entries, sample) }
  claim every i in 0..entries.size {
    if entries[i].record.event is :sample(_) {
      any sample in result { sample.index == i }
    }
  }

  // They're in order, and so none is there twice.
  claim every j in 0..result.size {
    every i in 0..j {
      comes_before(locations, order, result[i].index, result[j].index)
    }
  }

  var samples = samples_in(entries)

  // The sort is stable, so passes over one spot stay in the order they were made.
  if order is :track {
    samples.sort_by(sample => track_order(locations[sample.index]))
  }

  samples
}

spec fn is_sample_of(entries: [Entry], sample: Sample) -> Bool {
  entries.get(sample.index) is some(entry) and entry.record.event == :sample(sample.reading)
}

spec fn place_of(locations: [Location], index: Int) -> Place? {
  match try locations.get(index) {
    :certain(pose) | :estimated(pose, _) => pose.place
    :unknown(_) => none
  }
}

// Whether entry `i`'s row belongs above entry `j`'s.
spec fn comes_before(locations: [Location], order: Order, i: Int, j: Int) -> Bool {
  if order is :log or place_of(locations, i) == place_of(locations, j) { return i < j }
  a = place_of(locations, i) else return false
  b = place_of(locations, j) else return true
  a.section < b.section or (a.section == b.section and a.milepost < b.milepost)
}

// Samples that have no milepost go last.
fn track_order(location: Location) -> (Bool, Int, Int) {
  pose = location.pose() else return (true, 0, 0)
  (false, pose.place.section, pose.place.milepost)
}

fn row(at: Size, reading: Reading, location: Location) -> Text {
  claim result == row_text(at, reading, location)

  measured = "{Inches.units(reading.gauge)},{Inches.units(reading.cant)},{at}"
  match location {
    :certain(pose) => "{place_cells(pose.place)},certain,{pose.direction},{measured},\n"
    :estimated(pose, cause) =>
      "{place_cells(pose.place)},uncertain,{pose.direction},{measured},{cause}\n"
    :unknown(cause) => ",,uncertain,,{measured},{cause}\n"
  }
}

pub fn place_cells(place: Place) -> Text { "{place.section},{Miles.units(place.milepost)}" }

// A row, a column at a time, as README.md describes it.
spec fn row_text(at: Int, reading: Reading, location: Location) -> [u8] {
  (section, milepost, direction) = match location {
    :certain(pose) | :estimated(pose, _) => (
      signed_decimal(pose.place.section),
      fixed_point_text(pose.place.milepost, 5),
      if pose.direction is :up { "up".bytes } else { "down".bytes },
    )
    :unknown(_) => ("".bytes, "".bytes, "".bytes)
  }

  (certainty, problem_byte) = match location {
    :certain(_) => ("certain".bytes, "".bytes)
    :estimated(_, cause) | :unknown(cause) => ("uncertain".bytes, signed_decimal(cause))
  }

  gauge = fixed_point_text(reading.gauge, 3)
  cant = fixed_point_text(reading.cant, 3)
  byte = signed_decimal(at)
  section
    + ","
    + milepost
    + ","
    + certainty
    + ","
    + direction
    + ","
    + gauge
    + ","
    + cant
    + ","
    + byte
    + ","
    + problem_byte
    + "\n"
}

// Line `number` of the CSV, counting from 0. A row takes its byte and its location from its own
// sample's entry.
spec fn line_text(
  entries: [Entry],
  locations: [Location],
  samples: [Sample],
  number: Int,
) -> [u8]? {
  if number == 0 {
    return "section,milepost,location,direction,gauge_in,cant_in,byte,problem_byte\n".bytes
  }

  sample = try samples.get(number - 1)
  row_text((try entries.get(sample.index)).at, sample.reading, try locations.get(sample.index))
}

pub fn write_csv<E>(entries: [Entry], locations: [Location], order: Order, add: fn([u8]) fails E) {
  require locations.size == entries.size
  spec samples = ordered_samples(entries, locations, order)
  claim before write_line(text, _) {
    line_text(entries, locations, samples, write_line.calls.size) == text
  }

  claim if succeeds { write_line.calls.size == 1 + samples.size }

  write_line(header, add)
  for sample in ordered_samples(entries, locations, order) {
    write_line(row(entries[sample.index].at, sample.reading, locations[sample.index]), add)
  }
}

// A claim can't name a callback's calls, so all output has to go through here.
pub fn write_line<E>(text: [u8], add: fn([u8]) fails E) { add(text) }
