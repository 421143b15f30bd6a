import cli
import io
import system
import ./locating
import ./report
import ./scanning

// Turns a rail measuring vehicle's log into CSV by milepost.
data Options { command: Command }

type Command =
  | decode(log: cli.FileOrDash, Decode)  // write a row of CSV for each sample in a log

data Decode {
  out: cli.File?,                // write the CSV here, and not to standard output
  order: report.Order = :track,  // sort the rows along the track, or keep the log's order
}

Options is cli.Cli { command as "COMMAND" }
Decode is cli.Cli { out as "-o --out FILE", order as "--order" }

const exit_log_has_problems: u8 = 1

// The ways that a command can stop without finishing its output. Each holds the user's message.
type Failure = bad_input(LogLine) | write_failed(LogLine)

fn read_input(input: cli.FileOrDash, out: cli.File?) -> List<u8> {
  {
    if input.file() is some(from) and out is some(to) and io.is_same_file(from.path(), to.path()) {
      fail Failure.bad_input("{input}: --out would overwrite this input")
    }

    io.reader_or_stdin(input.path()).read_all()
  } catch io.Error(e) {
    fail Failure.bad_input(system.unquoted_line(e.unquoted()))
  }
}

fn decode(input: cli.FileOrDash, options: Decode) -> u8 {
  log = read_input(input, options.out)
  entries = scanning.find_entries(log)
  if entries.is_empty() {
    fail Failure.bad_input("{input}: byte 0: there's no intact record, so this may not be a log")
  }

  problems = scanning.find_damage(entries, log.size)
  locations = locating.locate(locating.line_of(entries), entries)

  // These come first, so that they're seen even if the CSV's reader stops early.
  for problem in problems {
    Log.line("trackgeo: {input}: {system.unquoted_line(problem.message())}")
  }

  io.save_or_print(options.out?.path(), add => {
    report.write_csv(entries, locations, options.order, add)
  }) catch e {
    fail Failure.write_failed("can't write the CSV: {e}")
  }

  if problems.is_empty() { 0 } else { exit_log_has_problems }
}

fn main() -> u8 {
  options = cli.read<Options>("trackgeo") catch e { return cli.report(e) }
  {
    match options.command {
      :decode(log, decode_options) => decode(log, decode_options)
    }
  } catch failure {
    match failure {
      :bad_input(message) => io.report(2, "trackgeo: {message}")
      :write_failed(message) => io.report(3, "trackgeo: {message}")
    }
  }
}
