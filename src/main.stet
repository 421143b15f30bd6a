import cli
import io
import system
import ./defect_report
import ./defects { Limits }
import ./locating { Run }
import ./planning { Plan }
import ./problem { Problem }
import ./recording
import ./report
import ./scanning { Entry }
import ./spoiling { Spoiler }
import ./units { Inches, Miles }
import ./work_limits

// Turns a rail measuring vehicle's log into CSV by milepost.
data Options { command: Command }

type Command =
  | decode(log: cli.FileOrDash, Decode)              // write a row of CSV for each sample in a log
  | defects(log: cli.FileOrDash, Defects, Criteria)  // write a row of CSV for each defect in a log
  | generate(plan: cli.FileOrDash, Generate)         // make a sample log from a plan

data Decode {
  out: cli.File?,                // write the CSV here, and not to standard output
  order: report.Order = :track,  // sort the rows along the track, or keep the log's order
}

data Defects {
  out: cli.File?,     // write the CSV here, and not to standard output
  margin: Distance?,  // add work limits, up to this far beyond each end of a defect
}

// These are apart from `out`, since the compiler can't trace a file through a record's `where`.
data Criteria {
  wide: Limit?,              // list gauge that's above this
  tight: Limit?,             // list gauge that's below this
  cant: Limit?,              // list cant that's above this, either way
  twist: Limit?,             // list cant that changes by more than this within the base
  base: Distance = 0.01174,  // how far apart two samples may be for twist
  join: Distance = 0.001,    // how far apart two neighbors in one defect may be
}
  where wide is not none or tight is not none or cant is not none or twist is not none,
    "give at least one of --wide, --tight, --cant and --twist",
    not (tight is some(low) and wide is some(high) and low > high), "--tight is above --wide"

type Limit = Inches where it >= 0, "can't be negative"
type Distance = Miles where it >= 0, "can't be negative"

data Generate {
  out: cli.File,                                  // write the log here
  spacing: Spacing = 0.0002,                      // miles between samples
  checkpoint_every: recording.SampleCount = 100,  // samples between checkpoints
  damage: List<Size>,                             // spoil the byte at this position
}

type Spacing = Miles where 0.00001 <= it <= 42_949.67295, "has to be from 0.00001 to 42949.67295"

Options is cli.Cli { command as "COMMAND" }
Decode is cli.Cli { out as "-o --out FILE", order as "--order" }
Defects is cli.Cli { out as "-o --out FILE", margin as "--margin MILES" }

Criteria is cli.Cli {
  wide as "--wide INCHES",
  tight as "--tight INCHES",
  cant as "--cant INCHES",
  twist as "--twist INCHES",
  base as "--base MILES",
  join as "--join MILES"
}

Generate is cli.Cli {
  out as "-o --out FILE",
  spacing as "--spacing MILES",
  checkpoint_every as "--checkpoint-every N",
  damage as "--damage BYTE"
}

const exit_log_has_problems: u8 = 1

// The ways that a command can stop without finishing its output. Each holds the user's message.
type Failure = bad_input(LogLine) | write_failed(LogLine)

fn read_input(input: cli.FileOrDash) -> List<u8> {
  io.reader_or_stdin(input.path()).read_all() catch e {
    fail Failure.bad_input(system.unquoted_line(e.unquoted()))
  }
}

// `bytes` are all that was read from the input.
fn refuse_to_overwrite(out: cli.File, input: cli.FileOrDash, bytes: [u8]) {
  // The input has been read, so a failure here is the output's.
  is_input = would_overwrite(out.path(), input, bytes) catch e {
    fail Failure.write_failed("can't write the output: {e}")
  }

  if is_input {
    fail Failure.bad_input("{input}: --out would overwrite this input")
  }
}

// Standard input doesn't say which file its bytes came from, so that file is known by what it
// holds. It may have grown since, or a script may have read its beginning first.
fn would_overwrite(out: Path, input: cli.FileOrDash, bytes: [u8]) -> Bool {
  (input.path() is some(from) and io.is_same_file(from, out))
    or (not bytes.is_empty() and file_begins_or_ends_with(out, bytes))
}

fn file_begins_or_ends_with(path: Path, bytes: [u8]) -> Bool {
  stat = io.stat(path) else return false
  if stat.kind is not :file or stat.size < bytes.size { return false }

  // An output may be write-only, and then nothing was read from it.
  file = io.open(path) catch io.Error { reason: :denied, .. } { return false }
  for at in [0, stat.size - bytes.size] {
    if file.read_exact(at, bytes.size) is some(held) and held == bytes { return true }
  }

  false
}

fn find_problems(entries: [Entry], contradictions: [Problem], log_size: Size) -> List<Problem> {
  claim is_permutation(result, scanning.find_damage(entries, log_size) + contradictions)
  claim every i in 1..result.size { result[i - 1].at <= result[i].at }

  (scanning.find_damage(entries, log_size) + contradictions).sorted_by(found => found.at)
}

fn report_problem(input: cli.FileOrDash, problem: Problem) {
  Log.line("trackgeo: {input}: {system.unquoted_line(problem.message())}")
}

// A log that has been read, and whose problems have been reported.
type LocatedLog { entries: List<Entry>, run: Run, exit_code: u8 }

// The problems are reported before any CSV is written, so that they're seen even if its reader
// stops early.
fn read_log(input: cli.FileOrDash, out: cli.File?) -> LocatedLog {
  bytes = read_input(input)
  if out is some(file) { refuse_to_overwrite(file, input, bytes) }

  entries = scanning.find_entries(bytes)
  if entries.is_empty() {
    fail Failure.bad_input("{input}: byte 0: there's no intact record, so this may not be a log")
  }

  run = locating.locate(entries)
  problems = find_problems(entries, run.contradictions, bytes.size)
  for problem in problems { report_problem(input, problem) }

  exit_code: u8 = if problems.is_empty() { 0 } else { exit_log_has_problems }
  LocatedLog { entries, run, exit_code }
}

// Prints it if there's no `out`.
fn save_csv(out: Path?, write: fn(fn([u8]) fails io.Error) fails io.Error) {
  io.save_or_print(out, write) catch e { fail Failure.write_failed("can't write the CSV: {e}") }
}

fn decode(input: cli.FileOrDash, options: Decode) -> u8 {
  // The CSV is made from the records of the log that was read, and from their locations.
  claim before report.write_csv(entries, locations, order, _) {
    (last read_input returned log and entries == scanning.find_entries(log))
      and locations == locating.locate(entries).locations
      and order == options.order
  }

  claim if succeeds {
    report.write_csv.calls.size == 1 and report.write_csv never failed
  }

  log = read_log(input, options.out)
  save_csv(options.out?.path(), add => {
    report.write_csv(log.entries, log.run.locations, options.order, add)
  })

  log.exit_code
}

fn Criteria.limits(self) -> Limits {
  Limits {
    wide: @wide?.units,
    tight: @tight?.units,
    cant: @cant?.units,
    twist: @twist?.units,
    base: @base.units,
    join: @join.units,
  }
}

fn list_defects(input: cli.FileOrDash, options: Defects, limits: Limits) -> u8 {
  // The CSV lists the defects of the log that was read, and their work limits if there's a margin.
  claim before defect_report.write_csv(entries, locations, listed, listed_work, _) {
    (last read_input returned log and entries == scanning.find_entries(log))
      and locations == locating.locate(entries).locations
      and listed == defects.find(entries, locating.locate(entries), limits)
      and match options.margin {
        none => listed_work is none
        some(margin) =>
          listed_work == work_limits.find(entries, locating.locate(entries), listed, margin.units)
      }
  }

  claim if succeeds {
    defect_report.write_csv.calls.size == 1 and defect_report.write_csv never failed
  }

  log = read_log(input, options.out)
  found = defects.find(log.entries, log.run, limits)
  work = options.margin.map(margin => work_limits.find(log.entries, log.run, found, margin.units))
  save_csv(options.out?.path(), add => {
    defect_report.write_csv(log.entries, log.run.locations, found, work, add)
  })

  log.exit_code
}

fn read_plan(input: cli.FileOrDash, out: cli.File) -> Plan {
  bytes = read_input(input)
  refuse_to_overwrite(out, input, bytes)
  Plan.parse(bytes.utf8_lossy()) catch e {
    fail Failure.bad_input("{input}: line {e.line_number}: {e.mistake.message}")
  }
}

fn write_log(plan: Plan, options: Generate, add: fn([u8]) fails io.Error) {
  settings = recording.Settings {
    spacing: u32(options.spacing.units),
    checkpoint_every: options.checkpoint_every,
  }

  var spoiler = Spoiler.of(options.damage)
  recording.drive(plan, settings, record => {
    var bytes = record.encode()
    spoiler.spoil(edit bytes)
    add(bytes)
  })

  if spoiler.first_unreached() is some(at) {
    fail Failure.bad_input(
      "--damage {at} is past the end of the log, which has {spoiler.size} bytes"
    )
  }
}

fn generate(input: cli.FileOrDash, options: Generate) -> u8 {
  plan = read_plan(input, options.out)
  io.save_or_print(options.out.path(), add => write_log(plan, options, add)) catch e {
    fail match e {
      Failure(failure) => failure
      recording.TooLong(_) => Failure.bad_input("{input}: a log can't number that many records")
      io.Error(cause) => Failure.write_failed("can't write the log: {cause}")
    }
  }

  0
}

// Returns the exit code of a command that finishes its output.
fn carry_out(command: Command) -> u8 {
  // Each problem of the log is reported in turn, and the exit code says if there were any.
  claim before report_problem(_, problem) {
    last find_problems returned problems and problems.get(report_problem.calls.size) == problem
  }

  claim before find_problems(entries, contradictions, log_size) {
    (last read_input returned log
        and entries == scanning.find_entries(log)
        and log_size == log.size)
      and contradictions == locating.locate(entries).contradictions
  }

  claim if succeeds and command is not :generate(_, _) {
    last find_problems returned problems
      and report_problem.calls.size == problems.size
      and result == if problems.is_empty() { 0 } else { 1 }
  }

  match command {
    :decode(log, options) => decode(log, options)
    :defects(log, options, criteria) => list_defects(log, options, criteria.limits())
    :generate(plan, options) => generate(plan, options)
  }
}

pub fn main() -> u8 {
  options = cli.read<Options>("trackgeo") catch e { return cli.report(e) }
  carry_out(options.command) catch failure {
    match failure {
      :bad_input(message) => io.report(2, "trackgeo: {message}")
      :write_failed(message) => io.report(3, "trackgeo: {message}")
    }
  }
}
