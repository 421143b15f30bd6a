// The CSV that lists a log's defects. No cell can need quoting, since each is a number or a fixed
// word.

import ./defects { Defect }
import ./locating { Location }
import ./rails { certain_place, place_at }
import ./report { write_line }
import ./scanning { Entry }
import ./units { Inches, Miles }
import ./work_limits { WorkLimit, WorkLimits }

const header = "kind,location,from_section,from_milepost,to_section,to_milepost,length_mi,samples,"
  + "worst_in,worst_section,worst_milepost,byte,problem_byte"

const work_header = ",work_from_section,work_from_milepost,work_to_section,work_to_milepost"
  + ",margin_before_mi,margin_after_mi"

fn row(entries: [Entry], locations: [Location], defect: Defect, work: WorkLimits?) -> Text {
  claim result == row_text(entries, locations, defect, work)

  worst = defect.worst
  (certainty, cause) = match locations[worst.index] {
    :certain(_) => ("certain", "")
    :estimated(_, at) | :unknown(at) => ("uncertain", "{at}")
  }

  "{defect.kind},{certainty},{place_cells(locations[defect.from])},"
    + "{place_cells(locations[defect.to])},{Miles.units(defect.length)},{defect.samples},"
    + "{Inches.units(worst.value)},{place_cells(locations[worst.index])},"
    + "{entries[worst.index].at},{cause}{work_cells(locations, work)}\n"
}

fn work_cells(locations: [Location], work: WorkLimits?) -> Text {
  claim result == work_text(locations, work)

  limits = work else return ""
  ",{place_cells(locations[limits.from.index])},{place_cells(locations[limits.to.index])}"
    + ",{margin_cell(limits.from)},{margin_cell(limits.to)}"
}

fn margin_cell(limit: WorkLimit) -> Text {
  margin = limit.margin else return ""
  "{Miles.units(margin)}"
}

fn place_cells(location: Location) -> Text {
  place = certain_place(location) else return ","
  report.place_cells(place)
}

// A row, a column at a time, as README.md describes it.
spec fn row_text(
  entries: [Entry],
  locations: [Location],
  defect: Defect,
  work: WorkLimits?,
) -> [u8]? {
  kind = match defect.kind {
    :wide => "wide".bytes
    :tight => "tight".bytes
    :cant => "cant".bytes
    :twist => "twist".bytes
  }

  (certainty, problem_byte) = match try locations.get(defect.worst.index) {
    :certain(_) => ("certain".bytes, "".bytes)
    :estimated(_, cause) | :unknown(cause) => ("uncertain".bytes, signed_decimal(cause))
  }

  ends = place_text(locations, defect.from) + "," + place_text(locations, defect.to)
  size = fixed_point_text(defect.length, 5) + "," + signed_decimal(defect.samples)
  worst = fixed_point_text(defect.worst.value, 3) + "," + place_text(locations, defect.worst.index)
  bytes = signed_decimal((try entries.get(defect.worst.index)).at) + "," + problem_byte
  kind
    + ","
    + certainty
    + ","
    + ends
    + ","
    + size
    + ","
    + worst
    + ","
    + bytes
    + work_text(locations, work)
    + "\n"
}

spec fn work_text(locations: [Location], work: WorkLimits?) -> [u8] {
  limits = work else return "".bytes
  places = place_text(locations, limits.from.index) + "," + place_text(locations, limits.to.index)
  ",".bytes + places + "," + margin_text(limits.from) + "," + margin_text(limits.to)
}

spec fn margin_text(limit: WorkLimit) -> [u8] {
  if limit.margin is some(ticks) { fixed_point_text(ticks, 5) } else { "".bytes }
}

spec fn place_text(locations: [Location], i: Int) -> [u8] {
  place = place_at(locations, i) else return ",".bytes
  signed_decimal(place.section) + "," + fixed_point_text(place.milepost, 5)
}

// Line `number` of the CSV, counting from 0.
spec fn line_text(
  entries: [Entry],
  locations: [Location],
  found: [Defect],
  work: [WorkLimits]?,
  number: Int,
) -> [u8]? {
  if number == 0 {
    work_columns = if work is none {
      "".bytes
    } else {
      ",work_from_section,work_from_milepost,work_to_section,work_to_milepost".bytes
        + ",margin_before_mi,margin_after_mi"
    }

    return "kind,location,from_section,from_milepost,to_section,to_milepost,length_mi,samples,".bytes
      + "worst_in,worst_section,worst_milepost,byte,problem_byte"
      + work_columns
      + "\n"
  }

  defect = try found.get(number - 1)
  limits = work else return row_text(entries, locations, defect, none)
  row_text(entries, locations, defect, try limits.get(number - 1))
}

// If a margin was given, `work` has each defect's work limits.
pub fn write_csv<E>(
  entries: [Entry],
  locations: [Location],
  found: [Defect],
  work: [WorkLimits]?,
  add: fn([u8]) fails E,
) {
  claim before write_line(text, _) {
    line_text(entries, locations, found, work, write_line.calls.size) == text
  }

  claim if succeeds { write_line.calls.size == 1 + found.size }

  write_line(if work is none { "{header}\n" } else { "{header}{work_header}\n" }, add)
  for nth, defect in found {
    write_line(row(entries, locations, defect, work.map(limits => limits[nth])), add)
  }
}
