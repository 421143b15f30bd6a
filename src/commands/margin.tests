// `defects --margin`: the work limits and the margins that it adds to each row.

import server/scenarios { CommandResult, run_command, write_file }
import ./scenes { spoiled, with_no_files, with_sample_files, work_header }
import ../logs { renumbered }
import ../mishaps { Remains, after_losing }
import ../model { Trip, miles }
import ../plain_defects
import ../record { Record }
import ../units { Miles }

const yard_plan = "equation 7.05 7.02\nstart 1 7 up\nroll 0.1\nreverse\nroll 0.03\n"

test "a margin adds each defect's work limits to its row" with scenarios {
  with_no_files(() => {
    expect run_command("generate - --out yard.tg", input: yard_plan) == CommandResult {}
    expect run_command("defects yard.tg --wide 56.6 --tight 56.37 --margin 0.002")
      == CommandResult {
        stdout: work_header + """
            wide,certain,1,7.00300,1,7.00440,0.00140,8,56.609,1,7.00420,616,,1,7.00100,1,7.00640,0.00200,0.00200
            tight,certain,1,7.01240,1,7.01340,0.00100,6,56.346,1,7.01280,1820,,1,7.01040,1,7.01540,0.00200,0.00200
            wide,certain,1,7.03740,1,7.03960,0.00220,12,56.647,1,7.03840,5432,,1,7.03540,1,7.04160,0.00200,0.00200
            wide,certain,2,7.02340,2,7.02560,0.00220,12,56.626,2,7.02520,7840,,2,7.02140,2,7.02760,0.00200,0.00200
            tight,certain,2,7.03380,2,7.03460,0.00080,5,56.363,2,7.03380,9072,,2,7.03180,2,7.03660,0.00200,0.00200
            tight,certain,2,7.05040,2,7.05060,0.00020,4,56.368,2,7.05060,11452,,2,7.04840,2,7.05260,0.00200,0.00200
            wide,certain,2,7.05880,2,7.06100,0.00220,24,56.629,2,7.05940,12684,,2,7.05680,2,7.06300,0.00200,0.00200

            """,
      }

    expect run_command("defects yard.tg --tight 56.37 --margin 0.01") == CommandResult {
      stdout: work_header + """
          tight,certain,1,7.01240,1,7.01340,0.00100,6,56.346,1,7.01280,1820,,1,7.00240,1,7.02340,0.01000,0.01000
          tight,certain,2,7.03380,2,7.03460,0.00080,5,56.363,2,7.03380,9072,,2,7.02380,2,7.04460,0.01000,0.01000
          tight,certain,2,7.05040,2,7.05060,0.00020,4,56.368,2,7.05060,11452,,2,7.04040,2,7.06060,0.01000,0.01000

          """,
    }

    expect run_command("defects yard.tg --wide 56.64 --margin 0") == CommandResult {
      stdout: work_header + """
          wide,certain,1,7.03820,1,7.03880,0.00060,4,56.647,1,7.03840,5432,,1,7.03820,1,7.03880,0.00000,0.00000

          """,
    }

    expect run_command("defects yard.tg --wide 60 --margin 0.01")
      == CommandResult { stdout: work_header }
  })
}

test "a row says how much margin it has, when damage has cut that short" with scenarios {
  run_plan = "equation 7.05 7.02\nstart 1 7 up\nroll 0.1\n"
  with_no_files(() => {
    expect run_command("generate - -o new --damage 28 --damage 1700", input: run_plan)
      == CommandResult {}
    expect run_command("defects new --tight 56.35 --margin 0.01") == CommandResult {
      exit_code: 1,
      stdout: work_header + """
          tight,certain,1,7.01280,1,7.01280,0.00000,1,56.346,1,7.01280,1820,,1,7.01200,1,7.02280,0.00080,0.01000

          """,
      stderr: spoiled("new", 28) + spoiled("new", 1680),
    }
  })
}

test "neither a defect nor its margin crosses an equation whose record is lost" with scenarios {
  with_no_files(() => {
    write_file("lost.plan", "equation 7.013 9\nstart 1 7 up\nroll 0.03\n")
    expect run_command("generate lost.plan --out lost.tg --damage 1848") == CommandResult {}
    expect run_command("defects lost.tg --tight 56.37 --margin 0.01") == CommandResult {
      exit_code: 1,
      stdout: work_header + """
          tight,certain,1,7.01240,1,7.01280,0.00040,3,56.346,1,7.01280,1820,,1,7.00240,1,7.01280,0.01000,0.00000
          tight,certain,2,9.00000,2,9.00040,0.00040,3,56.350,2,9.00000,1876,,2,9.00000,2,9.01040,0.00000,0.01000

          """,
      stderr: spoiled("lost.tg", 1848),
    }
  })
}

test "an uncertain defect has no work limits" with scenarios {
  options = "--checkpoint-every 50 --damage 5000 --damage 5600"
  with_no_files(() => {
    expect run_command("generate - --out hurt.tg {options}", input: yard_plan) == CommandResult {}
    expect run_command("defects hurt.tg --wide 56.62 --margin 0.001") == CommandResult {
      exit_code: 1,
      stdout: work_header + """
          wide,certain,2,7.02460,2,7.02520,0.00060,4,56.626,2,7.02520,7924,,2,7.02360,2,7.02620,0.00100,0.00100
          wide,certain,2,7.05920,2,7.06060,0.00140,16,56.629,2,7.05940,12796,,2,7.05820,2,7.06160,0.00100,0.00100
          wide,uncertain,,,,,0.00120,7,56.647,,,5488,4984,,,,,,

          """,
      stderr: spoiled("hurt.tg", 4984) + spoiled("hurt.tg", 5600),
    }
  })
}

test "as much of a margin is given as the samples allow, and overlaps keep their rows"
    with scenarios {
  (margin, limits, given) = each(
    (
      "0.00019",
      "1,7.01240,1,7.01340 2,7.03380,2,7.03460 2,7.05040,2,7.05060",
      "0.00000,0.00000 0.00000,0.00000 0.00000,0.00000",
    ),
    (
      "0.00039",
      "1,7.01220,1,7.01360 2,7.03360,2,7.03480 2,7.05020,2,7.05080",
      "0.00020,0.00020 0.00020,0.00020 0.00020,0.00020",
    ),
    (
      "0.04",
      "1,7.00000,2,7.02340 1,7.02380,2,7.07000 1,7.04040,2,7.07000",
      "0.01240,0.04000 0.04000,0.03540 0.04000,0.01940",
    ),
    (
      "92233720368547.75807",
      "1,7.00000,2,7.07000 1,7.00000,2,7.07000 1,7.00000,2,7.07000",
      "0.01240,0.08660 0.06380,0.03540 0.08040,0.01940",
    ),
  )
  with_no_files(() => {
    expect run_command("generate - --out yard.tg", input: yard_plan) == CommandResult {}
    rows = run_command("defects yard.tg --tight 56.37").stdout.lines()[1..].map(row => "{row}")
    var stdout = work_header
    margins = given.words().list()
    for nth, cells in limits.words().list() { stdout.add("{rows[nth]},{cells},{margins[nth]}\n") }
    expect run_command("defects yard.tg --tight 56.37 --margin {margin}")
      == CommandResult { stdout }
  })
}

test "a margin is read as a join is" with scenarios {
  value =
    each("0.000001", "-0.00001", "far", "92233720368547.75808", "0.0100000", "1e2", "+1", ".5")
  with_sample_files(() => {
    join = run_command("defects log --cant 1 --join {value}")
    margin = run_command("defects log --cant 1 --margin {value}")
    expect margin.exit_code == join.exit_code
    expect margin.stderr == join.stderr.replace("--join", "--margin")
  })
}

test "work limits are real track around the defect, whichever records are lost" (
  trip: Trip,
  lost: List<i8>,
  margin: plain_defects.Amount,
) with scenarios {
  Remains { log, measured } = after_losing(trip, lost)
  names = trip.track().map(spot => spot.cells())
  with_no_files(() => {
    result = run_command("defects - --cant 0 --join 0 --margin {miles(margin)}", input: log)
    for row in result.stdout.lines()[1..] {
      cells = row.split(',').list()
      if cells[1] == "uncertain" {
        expect cells[13..] == ["", "", "", "", "", ""]
        continue
      }

      spots = [13, 2, 4, 15].map(at => names.find("{cells[at]},{cells[at + 1]}"))
      [some(work_from), some(from), some(to), some(work_to)] =
        spots else panic("{row} names a place that isn't there")
      expect measured.has(work_from) and measured.has(work_to)
      expect from - margin <= work_from <= from and to <= work_to <= to + margin
      expect cells[17..].join(",") == "{miles(from - work_from)},{miles(work_to - to)}"
      if lost.is_empty() {
        expect not measured.any(
          spot => from - margin <= spot < work_from or work_to < spot <= to + margin
        )
      }
    }
  })
}

test "whatever the records say, a margin changes no other cell, message or exit code" (
  first: Record,
  rest: List<Record>,
  margin: u32,
) with scenarios {
  records: List<Record> = [first] + rest
  log = renumbered(records)
  command = "defects - --tight 0 --cant 0"
  with_no_files(() => {
    result = run_command("{command} --margin {Miles.units(margin)}", input: log)
    stdout = result.stdout.lines().map(row => row.split(',').list()[..13].join(",") + "\n").join("")
    expect CommandResult { ..result, stdout } == run_command(command, input: log)
  })
}
