// Helpers for the tests in this folder, which run whole commands on a simulated machine.

import server/scenarios { CommandResult }
import ../line { Equation }
import ../logs { checkpoint, crossing, damaged, end, log_of, reversal, sample, start }
import ../main
import ../model { Logged, Spot }

pub fn with_no_files(scene: fn()) { scenarios.run(main.main, autostart: false, scene) }

pub fn with_sample_files(scene: fn()) {
  log = there_and_back()
  bad = damaged(log, [0, 200])
  files: [(Str, [u8])] = [
    ("log", log),
    ("bad", bad),  // It has lost its start and its checkpoint, but every sample is still certain.
    ("notes", "hello\n"),  // This isn't a log.
    ("old.csv", "old\n"),  // This is for --out to replace.
  ]
  scenarios.run(main.main, autostart: false, files: files, scene)
}

// Goes up through an equation that repeats a tenth of a mile, and backs out again.
pub fn there_and_back() -> List<u8> {
  repeat = Equation { section: 1, back: 1_050_000, ahead: 1_040_000 }
  log_of([
    start(1, 1_040_000, :up),
    sample(5000),
    crossing(5000, repeat, :up),
    sample(5000),
    reversal(0, :down),
    crossing(5000, repeat, :down),
    sample(1),
    checkpoint(0, 1, 1_049_999, :down),
    sample(4999),
    end(0, 1, 1_045_000, :down),
  ])
}

// What `decode` makes of that log.
pub const by_track = header + """
    1,10.45000,certain,up,56.500,-0.250,28,
    1,10.45000,certain,down,56.500,-0.250,224,
    1,10.49999,certain,down,56.500,-0.250,168,
    2,10.45000,certain,up,56.500,-0.250,84,

    """

pub const short_plan = "equation 10.5 10.4\nstart 1 10.4 up\nroll 0.15\nreverse\nroll 0.1\n"

pub const header = "section,milepost,location,direction,gauge_in,cant_in,byte,problem_byte\n"

pub const defects_header =
  "kind,location,from_section,from_milepost,to_section,to_milepost,length_mi,"
    + "samples,worst_in,worst_section,worst_milepost,byte,problem_byte\n"

pub const work_header = defects_header.trim_end()
  + ",work_from_section,work_from_milepost,work_to_section,work_to_milepost"
  + ",margin_before_mi,margin_after_mi\n"

pub fn refusal(message: Str) -> CommandResult {
  CommandResult { exit_code: 2, stderr: "trackgeo: {message}\n" }
}

// The two messages about a spoiled record, which begins at byte `at` of the file.
pub fn spoiled(file: Str, at: Int, consequence: Str = "1 record is lost") -> Text {
  "trackgeo: {file}: byte {at}: damaged: 28 bytes can't be read\n"
    + "trackgeo: {file}: byte {at}: {consequence}\n"
}

// The row of one of the model's samples, at its true place.
pub fn certain_row(logged: Logged, track: [Spot], at: Int) -> Text {
  spot = track[logged.spot]
  "{spot.cells()},certain,{logged.direction},{measured_cells(logged, at)},"
}

pub fn measured_cells(logged: Logged, at: Int) -> Text { "0.{logged.spot.zero_pad(3)},-0.001,{at}" }
