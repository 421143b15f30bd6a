// The CSV that's made from a log's samples. No cell can need quoting, since each is a number or a
// fixed word.

import ./line { Place }
import ./locating { Location }
import ./record { Reading }
import ./scanning { Entry }
import ./units { Inches, Miles }

pub type Order = track | log

const header = "section,milepost,location,direction,gauge_in,cant_in,byte,problem_byte\n"

// `index` is the sample's position among the log's entries.
type Sample { index: Size, reading: Reading }

fn samples_in(entries: [Entry]) -> List<Sample> {
  var samples = List<Sample>()
  for index, entry in entries {
    if entry.record.event is :sample(reading) { samples.push(Sample { index, reading }) }
  }

  samples
}

// Samples that have no milepost go last.
fn track_order(location: Location) -> (Bool, Int, Int) {
  pose = location.pose() else return (true, 0, 0)
  (false, pose.place.section, pose.place.milepost)
}

fn row(at: Size, reading: Reading, location: Location) -> Text {
  measured = "{Inches.units(reading.gauge)},{Inches.units(reading.cant)},{at}"
  match location {
    :certain(pose) => "{place_cells(pose.place)},certain,{pose.direction},{measured},\n"
    :estimated(pose, cause) =>
      "{place_cells(pose.place)},uncertain,{pose.direction},{measured},{cause}\n"
    :unknown(cause) => ",,uncertain,,{measured},{cause}\n"
  }
}

fn place_cells(place: Place) -> Text { "{place.section},{Miles.units(place.milepost)}" }

pub fn write_csv<E>(entries: [Entry], locations: [Location], order: Order, add: fn([u8]) fails E) {
  require locations.size == entries.size

  var samples = samples_in(entries)

  // The sort is stable, so passes over one spot stay in the order they were made.
  if order is :track {
    samples.sort_by(sample => track_order(locations[sample.index]))
  }

  add(header)
  for sample in samples {
    add(row(entries[sample.index].at, sample.reading, locations[sample.index]))
  }
}
