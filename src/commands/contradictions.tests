// `decode` on a faulty recorder's log, whose intact records contradict each other.

import server/scenarios { CommandResult, run_command }
import ./comparisons { expect_as_plain_decoder, expect_as_plain_list }
import ./scenes { certain_row, defects_header, header, with_no_files }
import ../faults { Faults, miscounted, written_with }
import ../known_logs { KnownLog, Readings }
import ../line { Equation }
import ../logs { checkpoint, crossing, end, log_of, reversal, rivals, sample, start }
import ../model { Trip }
import ../plain_defects
import ../scanning

test "contradictions and damage are reported together, in the log's order" with scenarios {
  with_no_files(() => {
    result = run_command("decode -", input: log_of([start(1, 0, :up), reversal(1, :up)]))
    expect result == CommandResult {
      exit_code: 1,
      stdout: header,
      stderr: """
          trackgeo: -: byte 28: this reversal is to the direction that the vehicle already had
          trackgeo: -: byte 56: the log has no end record, so it may have been cut short

          """,
    }
  })
}

test "an equation shows that the start was wrong, though a checkpoint repeats it" with scenarios {
  log = log_of([
    start(1, 17_450_000, :up),
    sample(0, 66_050, 65),
    sample(30_000, 66_050, 65),
    checkpoint(20_000, 1, 17_500_000, :up),
    sample(10_000, 66_050, 21),
    crossing(30_000, Equation { section: 1, back: 17_640_000, ahead: 17_780_000 }, :up),
    sample(10_000, 66_050, 20),
    end(0, 2, 17_790_000, :up),
  ])
  with_no_files(() => {
    expect run_command("decode - --order log", input: log) == CommandResult {
      exit_code: 1,
      stdout: header + """
          ,,uncertain,,66.050,0.065,28,140
          ,,uncertain,,66.050,0.065,56,140
          ,,uncertain,,66.050,0.021,112,140
          2,177.90000,uncertain,up,66.050,0.020,168,140

          """,
      stderr: "trackgeo: -: byte 140: this record gives section 2 milepost 177.80000 going up, "
        + "but those before it lead to section 1 milepost 175.40000 going up\n",
    }
  })
}

test "a sample has no place where both versions of an equation skip" with scenarios {
  skip = Equation { section: 1, back: 4_680_000, ahead: 4_860_000 }
  log = log_of([
    start(1, 4_670_000, :up),
    sample(0, 66_050, 65),
    crossing(10_000, skip, :up),
    reversal(3700, :down),
    crossing(3700, Equation { ..skip, ahead: 4_870_000 }, :down),
    checkpoint(14_400, 1, 4_665_600, :down),
    reversal(600, :up),
    sample(12_100, 66_050, 36),
    sample(12_900, 66_050, 96),
    end(32_000, 1, 4_722_000, :up),
  ])
  conflict = "this equation, at the end of section 1, contradicts another"
  with_no_files(() => {
    expect run_command("decode - --order log", input: log) == CommandResult {
      exit_code: 1,
      stdout: header + """
          1,46.70000,uncertain,up,66.050,0.065,28,56
          1,46.77100,certain,up,66.050,0.036,196,
          ,,uncertain,,66.050,0.096,224,56

          """,
      stderr: "trackgeo: -: byte 56: {conflict}\ntrackgeo: -: byte 112: {conflict}\n",
    }

    expect run_command("defects - --cant 0.09", input: log).stdout
      == defects_header + "cant,uncertain,,,,,0.00000,1,0.096,,,224,56\n"
  })
}

test "a wrong count leaves no row certain at the wrong place, if an equation comes after it" (
  trip: Trip,
  ticks: model.Milepost,
  slip_at: u8?,
) with scenarios {
  records = trip.make().records
  last = records.find_last_where(logged => logged.step.event is :equation(_, _)) else return
  first = slip_at.map(at => 1 + Int(at) % last) else 0
  true_rows = List.filled_by(records.size, at => certain_row(records[at], trip.track(), 28 * at))
  with_no_files(() => {
    result = run_command("decode -", input: log_of(miscounted(records, first, ticks)))
    expect result.exit_code == if ticks == 0 { 0 } else { 1 }
    for row in result.stdout.lines()[1..] {
      expect row.contains("uncertain") or true_rows.any(true_row => true_row == row)
    }
  })
}

test "a faulty recorder's log has just the contradictions and doubts that the rules give" (
  trip: Trip,
  faults: Faults,
) with scenarios {
  records = written_with(trip.steps(), faults)
  expect_as_plain_decoder(KnownLog.of_records(records))
}

test "a wrong count among other faults has just the doubts that the rules give" (
  trip: Trip,
  ticks: model.Milepost,
  first: u8,
  faults: Faults,
) with scenarios {
  truth = trip.make().records
  records = written_with(miscounted(truth, first % truth.size, ticks), faults)
  expect_as_plain_decoder(KnownLog.of_records(records))
}

// The rivals come in a log of their own, before or after the trip's, so its checkpoints stay
// certain.
test "no row shows a place that any version of an equation rules out" (
  trip: Trip,
  versions: List<(model.Few, model.Milepost, model.Milepost)>,
  are_rivals_first: Bool,
  readings: Readings,
  criteria: plain_defects.Criteria,
) with scenarios {
  own = trip.log()
  other = rivals(versions.map(((section, back, ahead)) => {
    Equation { section: u32(section), back: i32(back), ahead: i32(ahead) }
  }))

  entries = scanning.find_entries(if are_rivals_first { other + own } else { own + other })
  log = KnownLog.of_records(entries.map(entry => entry.record)).with_readings(readings)

  with_no_files(() => {
    for row in run_command("decode -", input: log.bytes).stdout.lines()[1..] {
      cells = row.split(',').list()
      section = cells[0].to_int() else continue
      milepost = cells[1].replace(".", "").to_int() else panic("it's a milepost")
      for found in log.records {
        :equation(equation, _) = found.record.event else continue
        expect section != equation.section or milepost < equation.back
        expect section != equation.section + 1 or milepost >= equation.ahead
      }
    }
  })

  expect_as_plain_decoder(log)
  expect_as_plain_list(log, criteria)
}
