// `generate`: the records that it writes, `--damage`, and what it refuses.

import server/scenarios { CommandResult, read_file, read_file_bytes, run_command, write_file }
import ./scenes { header, refusal, short_plan, with_no_files }
import ../logs { damaged, sample }
import ../model { Trip, miles }
import ../record { Record }
import ../scanning

test "a generated log decodes to the run that was planned" with scenarios {
  with_no_files(() => {
    expect run_command("generate - -o new --spacing 0.05", input: short_plan) == CommandResult {}
    expect run_command("decode new --order log") == CommandResult {
      stdout: header + """
          1,10.40000,certain,up,56.500,0.000,28,
          1,10.45000,certain,up,56.434,0.442,56,
          2,10.40000,certain,up,56.442,0.997,112,
          2,10.45000,certain,up,56.453,1.556,140,
          2,10.40000,certain,down,56.442,0.997,196,
          1,10.45000,certain,down,56.434,0.442,252,

          """,
    }
  })
}

test "--damage spoils just the bytes that it names" with scenarios {
  with_no_files(() => {
    expect run_command("generate - -o a --spacing 0.05", input: short_plan) == CommandResult {}
    spoil = "--damage 307 --damage 28 --damage 0 --damage 28"
    expect run_command("generate - -o b --spacing 0.05 {spoil}", input: short_plan)
      == CommandResult {}
    intact = read_file_bytes("a") else panic("it was generated")
    expect read_file_bytes("b") == damaged(intact, [0, 28, 307])
  })
}

test "generate refuses a bad plan or option, and writes nothing" with scenarios {
  with_no_files(() => {
    expect run_command("generate - -o new", input: "equation 1 2\nstart 1 1.5 up")
      == refusal("-: line 2: that section doesn't have that milepost")
    expect run_command("generate - -o new --spacing 0.05 --damage 308", input: short_plan)
      == refusal("--damage 308 is past the end of the log, which has 308 bytes")
    expect run_command("generate - -o new --spacing 0", input: short_plan).exit_code == 2
    expect run_command("generate - -o new --checkpoint-every 0", input: short_plan).exit_code == 2
    expect read_file("new") is none
  })
}

test "a mistake in a plan is reported with the name of its file" with scenarios {
  with_no_files(() => {
    write_file("skipped.plan", "equation 10.6 12\nstart 1 11 up\nroll 0.1\n")
    expect run_command("generate skipped.plan --out skipped.tg")
      == refusal("skipped.plan: line 2: that section doesn't have that milepost")
  })
}

// The model and the generator make up different readings.
fn without_readings(log: [u8]) -> List<Record> {
  scanning.find_entries(log).map(entry => {
    record = entry.record
    if record.event is :sample(_) { Record { ..record, event: sample(0).event } } else { record }
  })
}

test "generate writes the same records as the model" (trip: Trip) with scenarios {
  outcome = trip.make()
  options = "--spacing {miles(trip.spacing)} --checkpoint-every {trip.checkpoint_every}"
  with_no_files(() => {
    expect run_command("generate - -o new {options}", input: outcome.plan) == CommandResult {}
    log = read_file_bytes("new") else panic("it was generated")
    expect log.size == 28 * outcome.records.size
    expect without_readings(log) == without_readings(trip.log())
  })
}
