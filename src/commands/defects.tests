// `defects`: its limits, how it groups samples, and where it says that they are.

import server/scenarios { CommandResult, read_file, run_command }
import ./comparisons { expect_as_plain_list }
import ./scenes { defects_header, spoiled, with_no_files, with_sample_files, work_header }
import ../faults { Faults, written_with }
import ../known_logs { KnownLog, Readings }
import ../logs { end, log_of, renumbered, sample, start }
import ../mishaps { Mishaps, Remains, after_losing, joined_pieces }
import ../model { Trip, miles }
import ../plain
import ../plain_defects
import ../record { Record }

test "defects are merged across passes, and measured across equations" with scenarios {
  run_plan =
    "equation 10.004 9.987\nequation 10.021 12\nstart 1 10 up\nroll 0.045\nreverse\nroll 0.03"
  with_no_files(() => {
    expect run_command("generate - --out line.tg", input: run_plan) == CommandResult {}
    expect run_command("defects line.tg --wide 56.59") == CommandResult {
      stdout: defects_header + """
          wide,certain,1,10.00200,2,9.98760,0.00260,14,56.609,2,9.98720,644,
          wide,certain,2,10.00420,2,10.00560,0.00140,16,56.599,2,10.00440,3080,
          wide,certain,2,10.02020,3,12.00180,0.00260,28,56.647,3,12.00040,5488,

          """,
    }

    expect run_command("defects line.tg --tight 56.37 --wide 56.59 --join 0.0146")
      == CommandResult {
        stdout: defects_header + """
            wide,certain,1,10.00200,2,9.98760,0.00260,14,56.609,2,9.98720,644,
            tight,certain,2,9.99540,2,9.99640,0.00100,6,56.346,2,9.99580,1848,
            wide,certain,2,10.00420,3,12.00180,0.01860,44,56.647,3,12.00040,5488,

            """,
      }

    expect run_command("defects line.tg --twist 0.21 --cant 0.45") == CommandResult {
      stdout: defects_header + """
          twist,certain,2,9.98800,3,12.00140,0.03440,70,0.227,2,9.98860,840,
          cant,certain,3,12.00660,3,12.00700,0.00040,5,0.470,3,12.00700,6440,

          """,
    }

    expect run_command("defects line.tg --wide 56.647 --tight 56.346 --cant 0.47 --twist 0.227")
      == CommandResult { stdout: defects_header }
  })
}

test "a damaged log's uncertain defects come last, and have no place" with scenarios {
  options = "--spacing 0.001 --checkpoint-every 4 --damage 170 --damage 760 --damage 870"
  with_no_files(() => {
    expect run_command(
      "generate - -o new {options}",
      input: "equation 5.004 6\nstart 1 5 up\nroll 0.03",
    ) == CommandResult {}
    expect run_command("defects new --wide 56.58 --twist 0.083 --base 0.002") == CommandResult {
      exit_code: 1,
      stdout: defects_header + """
          wide,certain,1,5.00200,1,5.00300,0.00100,2,56.601,1,5.00300,112,
          wide,certain,2,6.00000,2,6.00000,0.00000,1,56.607,2,6.00000,196,
          twist,certain,2,6.00200,2,6.00500,0.00300,4,0.085,2,6.00200,252,
          twist,certain,2,6.00900,2,6.01200,0.00300,4,0.085,2,6.00900,504,
          wide,certain,2,6.02000,2,6.02000,0.00000,1,56.582,2,6.02000,896,
          twist,certain,2,6.02400,2,6.02600,0.00200,2,0.084,2,6.02400,1036,
          twist,uncertain,,,,,0.00200,2,0.084,,,784,756
          wide,uncertain,,,,,0.00200,3,56.595,,,812,756

          """,
      stderr: spoiled("new", 168) + spoiled("new", 756) + spoiled("new", 868),
    }
  })
}

test "a twist is listed though the vehicle backs a tick in the middle of it" with scenarios {
  run_plan = "start 1 7 up\nroll 0.0061\nreverse\nroll 0.00001\nreverse\nroll 0.00591\n"
  with_no_files(() => {
    expect run_command("generate - -o new", input: run_plan) == CommandResult {}
    expect run_command("defects new --twist 0.15") == CommandResult {
      stdout: defects_header + "twist,certain,1,7.00540,1,7.00938,0.00398,4,0.152,1,7.00560,812,\n",
    }
  })
}

test "a twist is listed though a record is lost in the middle of it" with scenarios {
  run_plan = "equation 7.004 9\nstart 1 7 up\nroll 0.012\n"
  with_no_files(() => {
    expect run_command("generate - -o new --damage 900", input: run_plan) == CommandResult {}
    expect run_command("defects new --twist 0.15 --wide 56.6 --margin 0.003") == CommandResult {
      exit_code: 1,
      stdout: work_header + """
          twist,certain,1,7.00000,2,9.00540,0.00940,5,0.153,2,9.00160,840,,1,7.00000,2,9.00800,0.00000,0.00260
          wide,certain,1,7.00300,2,9.00040,0.00140,8,56.609,2,9.00020,644,,1,7.00000,2,9.00340,0.00300,0.00300

          """,
      stderr: spoiled("new", 896),
    }
  })
}

test "defects refuses bad limits, and writes nothing" with scenarios {
  options = each(
    "",
    "--join 0.01",
    "--tight 56.501 --wide 56.5",
    "--wide 56.5001",
    "--wide wide",
    "--wide -1",
    "--tight -0.001",
    "--cant -1",
    "--twist -1",
    "--cant 1 --base -0.00001",
    "--cant 1 --base 0.000001",
    "--cant 1 --join -1",
    "--cant 1 --join 0.000001",
    "--margin 0.01",
    "--wide 56.6 --margin -1",
    "--wide 56.6 --margin 0.000001",
  )
  with_sample_files(() => {
    result = run_command("defects log {options}")
    expect result.exit_code == 2 and result.stdout == "" and result.stderr.lines().size == 1
    expect run_command("defects log -o old.csv {options}") == result
    expect read_file("old.csv") == "old\n"
  })
}

test "the base is 0.01174 mile and the join 0.001, unless they're given" with scenarios {
  log = log_of([
    start(1, 0, :up),
    sample(0, cant: 0),
    sample(1174, cant: 1),
    sample(1175, gauge: 57_001, cant: 2),
    sample(100, gauge: 57_001, cant: 2),
    sample(101, gauge: 57_001, cant: 2),
    end(0, 1, 2550, :up),
  ])
  with_no_files(() => {
    expect run_command("defects - --wide 57 --twist 0", input: log) == CommandResult {
      stdout: defects_header + """
          twist,certain,1,0.00000,1,0.01174,0.01174,2,0.001,1,0.00000,28,
          wide,certain,1,0.02349,1,0.02449,0.00100,2,57.001,1,0.02349,84,
          wide,certain,1,0.02550,1,0.02550,0.00000,1,57.001,1,0.02550,140,

          """,
    }
  })
}

test "defects takes the smallest and the largest values" with scenarios {
  (inches, miles_apart) = ("9223372036854775.807", "92233720368547.75807")
  with_sample_files(() => {
    expect run_command("defects log --tight 56.5 --wide 56.5000 --twist 0 --base 0 --join 0")
      == CommandResult { stdout: defects_header }
    expect run_command(
      "defects log --tight {inches} --twist {inches} --base {miles_apart} --join {miles_apart}"
    )
      == CommandResult {
        stdout: defects_header
          + "tight,certain,1,10.45000,2,10.45000,0.10000,4,56.500,1,10.45000,28,\n",
      }
  })
}

test "damaged, repeated and joined logs have exactly the defects that the plain list has" (
  trip: Trip,
  mishaps: Mishaps,
  joined: (Trip, Mishaps)?,
  readings: Readings,
  criteria: plain_defects.Criteria,
) with scenarios {
  log = KnownLog.of_pieces(joined_pieces(trip, mishaps, joined)).with_readings(readings)
  expect_as_plain_list(log, criteria)
}

test "a faulty recorder's log has exactly the defects that the plain list has" (
  trip: Trip,
  faults: Faults,
  readings: Readings,
  criteria: plain_defects.Criteria,
) with scenarios {
  log = KnownLog.of_records(written_with(trip.steps(), faults)).with_readings(readings)
  expect_as_plain_list(log, criteria)
}

// The model's gauge is the sample's position on the track, so it says where a crew should go.
test "a crew is sent to where the bad samples really are, whichever records are lost" (
  trip: Trip,
  lost: List<i8>,
  limit: plain_defects.Amount,
  join: plain_defects.Amount,
) with scenarios {
  Remains { log, measured } = after_losing(trip, lost)
  bad_spots = measured.filter(spot => spot > limit)
  names = trip.track().map(spot => spot.cells())
  with_no_files(() => {
    result = run_command("defects - --wide {plain.inches(limit)} --join {miles(join)}", input: log)
    var counted = 0
    for row in result.stdout.lines()[1..] {
      cells = row.split(',').list()
      counted += cells[7].to_int() else panic("it's a count")
      spots = [2, 4, 9].map(at => names.find("{cells[at]},{cells[at + 1]}"))
      if cells[1] == "uncertain" {
        expect [2, 3, 4, 5, 9, 10].all(at => cells[at] == "")
        continue
      }

      [some(from), some(to), some(worst)] = spots else panic("{row} names a place that isn't there")
      expect bad_spots.has(from) and bad_spots.has(to)
      expect cells[6] == miles(to - from)
      expect worst == to and cells[8] == plain.inches(worst)
    }

    expect counted == bad_spots.size
  })
}

test "no series of records stops the list of defects, or loses a sample from it" (
  first: Record,
  rest: List<Record>,
) with scenarios {
  records: List<Record> = [first] + rest
  log = renumbered(records)
  with_no_files(() => {
    result = run_command("defects - --tight 9999999 --cant 0 --twist 0 --base 99999", input: log)
    expect result.exit_code == if result.stderr.is_empty() { 0 } else { 1 }
    rows = result.stdout.lines().filter(row => row.starts_with("tight,"))
    expect rows.sum(row => row.split(',').get(7)?.to_int() else panic("it's a count"))
      == records.count(record => record.event is :sample(_))
  })
}
