// The CSV that lists a log's defects. No cell can need quoting, since each is a number or a fixed
// word.

import ./defects { Defect, certain_place, place_at }
import ./locating { Location }
import ./report { write_line }
import ./scanning { Entry }
import ./units { Inches, Miles }

const header = "kind,location,from_section,from_milepost,to_section,to_milepost,length_mi,samples,"
  + "worst_in,worst_section,worst_milepost,byte,problem_byte\n"

fn row(entries: [Entry], locations: [Location], defect: Defect) -> Text {
  claim result == row_text(entries, locations, defect)

  worst = defect.worst
  (certainty, cause) = match locations[worst.index] {
    :certain(_) => ("certain", "")
    :estimated(_, at) | :unknown(at) => ("uncertain", "{at}")
  }

  "{defect.kind},{certainty},{place_cells(locations[defect.from])},"
    + "{place_cells(locations[defect.to])},{Miles.units(defect.length)},{defect.samples},"
    + "{Inches.units(worst.value)},{place_cells(locations[worst.index])},"
    + "{entries[worst.index].at},{cause}\n"
}

fn place_cells(location: Location) -> Text {
  place = certain_place(location) else return ","
  report.place_cells(place)
}

// A row, a column at a time, as README.md describes it.
spec fn row_text(entries: [Entry], locations: [Location], defect: Defect) -> [u8]? {
  kind = match defect.kind {
    :wide => "wide".bytes
    :tight => "tight".bytes
    :cant => "cant".bytes
    :twist => "twist".bytes
  }

  (certainty, problem_byte) = match try locations.get(defect.worst.index) {
    :certain(_) => ("certain".bytes, "".bytes)
    :estimated(_, cause) | :unknown(cause) => ("uncertain".bytes, signed_decimal(cause))
  }

  ends = place_text(locations, defect.from) + "," + place_text(locations, defect.to)
  size = fixed_point_text(defect.length, 5) + "," + signed_decimal(defect.samples)
  worst = fixed_point_text(defect.worst.value, 3) + "," + place_text(locations, defect.worst.index)
  bytes = signed_decimal((try entries.get(defect.worst.index)).at) + "," + problem_byte
  kind + "," + certainty + "," + ends + "," + size + "," + worst + "," + bytes + "\n"
}

spec fn place_text(locations: [Location], i: Int) -> [u8] {
  place = place_at(locations, i) else return ",".bytes
  signed_decimal(place.section) + "," + fixed_point_text(place.milepost, 5)
}

// Line `number` of the CSV, counting from 0.
spec fn line_text(entries: [Entry], locations: [Location], found: [Defect], number: Int) -> [u8]? {
  if number == 0 {
    return "kind,location,from_section,from_milepost,to_section,to_milepost,length_mi,samples,".bytes
      + "worst_in,worst_section,worst_milepost,byte,problem_byte\n"
  }

  row_text(entries, locations, try found.get(number - 1))
}

pub fn write_csv<E>(
  entries: [Entry],
  locations: [Location],
  found: [Defect],
  add: fn([u8]) fails E,
) {
  claim before write_line(text, _) {
    line_text(entries, locations, found, write_line.calls.size) == text
  }

  claim if succeeds { write_line.calls.size == 1 + found.size }

  write_line(header, add)
  for defect in found { write_line(row(entries, locations, defect), add) }
}
