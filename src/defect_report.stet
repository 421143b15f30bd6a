// The CSV that lists a log's defects. No cell can need quoting, since each is a number or a fixed
// word.

import ./defects { Defect, certain_place }
import ./locating { Location }
import ./report { write_line }
import ./scanning { Entry }
import ./units { Inches, Miles }

const header = "kind,location,from_section,from_milepost,to_section,to_milepost,length_mi,samples,"
  + "worst_in,worst_section,worst_milepost,byte,problem_byte\n"

fn row(entries: [Entry], locations: [Location], defect: Defect) -> Text {
  worst = defect.worst
  (certainty, cause) = match locations[worst.index] {
    :certain(_) => ("certain", "")
    :estimated(_, at) | :unknown(at) => ("uncertain", "{at}")
  }

  "{defect.kind},{certainty},{place_cells(locations[defect.from])},"
    + "{place_cells(locations[defect.to])},{Miles.units(defect.length)},{defect.samples},"
    + "{Inches.units(worst.value)},{place_cells(locations[worst.index])},"
    + "{entries[worst.index].at},{cause}\n"
}

fn place_cells(location: Location) -> Text {
  place = certain_place(location) else return ","
  report.place_cells(place)
}

pub fn write_csv<E>(
  entries: [Entry],
  locations: [Location],
  found: [Defect],
  add: fn([u8]) fails E,
) {
  write_line(header, add)
  for defect in found { write_line(row(entries, locations, defect), add) }
}
