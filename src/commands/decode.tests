// `decode`: a row for each sample, in order. Doubt is in damage.tests and contradictions.tests.

import server/scenarios { CommandResult, run_command }
import ./scenes { by_track, certain_row, header, there_and_back, with_no_files, with_sample_files }
import ../logs { renumbered }
import ../model { Trip }
import ../record { Record }

test "decode sorts along the track, or keeps the log's order" with scenarios {
  with_sample_files(() => {
    expect run_command("decode log") == CommandResult { stdout: by_track }
    expect run_command("decode -", input: there_and_back()) == CommandResult { stdout: by_track }
    expect run_command("decode log --order log") == CommandResult {
      stdout: header + """
          1,10.45000,certain,up,56.500,-0.250,28,
          2,10.45000,certain,up,56.500,-0.250,84,
          1,10.49999,certain,down,56.500,-0.250,168,
          1,10.45000,certain,down,56.500,-0.250,224,

          """,
    }
  })
}

test "every sample lands where the model took it, in track order" (trip: Trip) with scenarios {
  records = trip.make().records
  var rows = List<(Int, Text)>()
  for index, logged in records {
    if logged.step.event is :sample(_) {
      rows.push((logged.spot, certain_row(logged, trip.track(), 28 * index) + "\n"))
    }
  }

  with_no_files(() => {
    expect run_command("decode -", input: trip.log())
      == CommandResult { stdout: header + rows.sorted_by(row => row.0).map(row => row.1).join("") }
  })
}

// The records are intact, but say anything at all.
test "no series of records stops the decoder, or loses a sample" (
  first: Record,
  rest: List<Record>,
  renumber: Bool,
) with scenarios {
  records: List<Record> = [first] + rest
  log = if renumber { renumbered(records) } else { records.flat_map(record => record.encode()) }

  with_no_files(() => {
    result = run_command("decode -", input: log)
    expect result.exit_code == if result.stderr.is_empty() { 0 } else { 1 }
    expect result.stdout.lines().size == 1 + records.count(record => record.event is :sample(_))
  })
}
