// `decode` on a log that was written truly, and then damaged, repeated or joined to another.

import server/scenarios { CommandResult, run_command }
import ./comparisons { expect_as_plain_decoder }
import ./scenes {
  by_track, certain_row, header, measured_cells, spoiled, with_no_files, with_sample_files,
}
import ../known_logs { KnownLog }
import ../mishaps { Harm, Mishaps, Written, harmed, joined_pieces }
import ../model { Logged, Spot, Trip }
import ../plain { Found }

test "a damaged log is still decoded, and exits with 1 even if every row is certain"
    with scenarios {
  with_sample_files(() => {
    expect run_command("decode bad") == CommandResult {
      exit_code: 1,
      stdout: by_track,
      stderr: """
          trackgeo: bad: byte 0: damaged: 28 bytes can't be read
          trackgeo: bad: byte 0: 1 record is lost
          trackgeo: bad: byte 196: damaged: 28 bytes can't be read
          trackgeo: bad: byte 196: 1 record is lost

          """,
    }
  })
}

// Generates a log from the plan, with a sample each tenth of a mile, and decodes it.
fn expect_decoded(run_plan: Str, damage: Str, order: Str, rows: Str, stderr: Str) {
  with_no_files(() => {
    expect run_command("generate - -o new --spacing 0.1 {damage}", input: run_plan)
      == CommandResult {}
    expect run_command("decode new --order {order}")
      == CommandResult { exit_code: 1, stdout: header + rows, stderr }
  })
}

test "a log that has lost its start is counted back from its end" with scenarios {
  run_plan = """
      start 1 5 up
      roll 0.25
      reverse
      roll 0.2
      """
  rows = """
      1,5.00000,certain,up,56.500,0.000,28,
      1,5.10000,certain,up,56.442,0.997,56,
      1,5.20000,certain,up,56.393,2.007,84,
      1,5.20000,certain,down,56.393,2.007,140,
      1,5.10000,certain,down,56.442,0.997,168,

      """
  expect_decoded(run_plan, "--damage 3", "log", rows, spoiled("new", 0))
}

test "samples are counted back from equations that are crossed either way" with scenarios {
  run_plan = """
      equation 10.5 10.4
      equation 10.6 12
      start 1 10.35 up
      roll 0.4
      reverse
      roll 0.3
      reverse
      roll 0.1
      """
  rows = """
      1,10.35000,certain,up,56.500,0.000,28,
      1,10.45000,certain,up,56.442,0.997,56,
      1,10.45000,certain,down,56.442,0.997,364,
      2,10.45000,certain,up,56.393,2.007,112,
      2,10.45000,certain,down,56.393,2.007,308,
      2,10.45000,certain,up,56.393,2.007,448,
      2,10.55000,certain,up,56.424,2.991,140,
      2,10.55000,certain,down,56.424,2.991,280,
      3,12.05000,certain,up,56.495,2.013,196,

      """
  expect_decoded(
    run_plan,
    "--damage 90 --damage 260",
    "track",
    rows,
    spoiled("new", 84) + spoiled("new", 252),
  )
}

test "a sample between two breaks keeps its estimate, on track that was counted back"
    with scenarios {
  run_plan = """
      start 1 20 up
      roll 0.45
      reverse
      roll 0.45
      """
  rows = """
      1,20.00000,certain,up,56.500,0.000,28,
      1,20.10000,uncertain,up,56.393,2.007,84,56
      1,20.40000,certain,up,56.495,2.013,140,
      1,20.40000,certain,down,56.495,2.013,196,
      1,20.30000,certain,down,56.424,2.991,224,
      1,20.20000,certain,down,56.393,2.007,252,
      1,20.10000,certain,down,56.442,0.997,280,
      1,20.00000,certain,down,56.500,0.000,308,

      """
  expect_decoded(
    run_plan,
    "--damage 60 --damage 120",
    "log",
    rows,
    spoiled("new", 56) + spoiled("new", 112),
  )
}

test "samples after a break that no fix follows stay uncertain" with scenarios {
  run_plan = """
      equation 3 7
      equation 7.3 7.1
      start 3 7.3 down
      roll 0.8
      """
  rows = """
      2,7.00000,certain,down,56.469,-0.983,196,
      2,7.10000,certain,down,56.507,-2.012,168,
      2,7.20000,certain,down,56.578,-2.990,140,
      3,7.10000,certain,down,56.609,-2.006,84,
      3,7.20000,certain,down,56.560,-0.996,56,
      ,,uncertain,,56.390,-0.019,252,224
      ,,uncertain,,56.432,1.023,280,224
      ,,uncertain,,56.455,1.975,308,224

      """
  no_end = spoiled("new", 336, "the log has no end record, so it may have been cut short")
  stderr = spoiled("new", 28) + spoiled("new", 224) + no_end
  expect_decoded(run_plan, "--damage 30 --damage 230 --damage 340", "track", rows, stderr)
}

// An uncertain row has no place at all, or one that's really on the track.
fn possible_uncertain_rows(logged: Logged, track: [Spot], at: Int, cause: Int) -> List<Text> {
  rest = "{measured_cells(logged, at)},{cause}"
  var rows: List<Text> = [",,uncertain,,{rest}"]
  for spot in track {
    for way in ["up", "down"] { rows.push("{spot.cells()},uncertain,{way},{rest}") }
  }

  rows
}

fn leads_to_fix(records: [Logged], harm_to: Map<Int, Harm>, from: Int) -> Bool {
  for index in from..records.size {
    if harm_to.has(index) { return false }
    if records[index].step.event is not (:sample(_) | :reversal(_)) { return true }
  }

  false
}

test "damage is reported, and makes just what it cuts off from every fix uncertain" (
  trip: Trip,
  harms: List<(u8, Harm)>,
) with scenarios {
  records = trip.make().records
  whole = trip.log()
  harm_to = Map.of(harms, ((index, harm)) => (Int(index) % records.size, harm))

  var log = List<u8>(), gaps = List<Int>(), cause: Int? = none, allowed = List<List<Text>>()
  for index, logged in records {
    bytes = whole[28 * index..28 * (index + 1)]
    if harm_to.get(index) is some(harm) {
      if not harm_to.has(index - 1) { gaps.push(log.size) }
      cause = cause else log.size
      log.extend(harmed(bytes, harm))
      continue
    }

    match logged.step.event {
      :sample(_) => allowed.push(
        if cause is some(at) and not leads_to_fix(records, harm_to, index) {
          possible_uncertain_rows(logged, trip.track(), log.size, at)
        } else {
          [certain_row(logged, trip.track(), log.size)]
        }
      )
      :reversal(_) => {}
      else => cause = none
    }

    log.extend(bytes)
  }

  with_no_files(() => {
    result = run_command("decode - --order log", input: log)
    expect result.exit_code
      == if harm_to.is_empty() { 0 } else if harm_to.size < records.size { 1 } else { 2 }

    var reported = result.stderr.lines().map(line => line.split(':').get(2)?.trim() else "")
    reported.dedup()
    expect reported.join(", ") == gaps.map(at => "byte {at}").join(", ")

    rows = result.stdout.trim_prefix(header).lines()
    expect rows.size == allowed.size
    for index, row in rows { expect allowed[index].any(possible => possible == row) }
  })
}

// If a log that has lost its end is joined to one that has lost as many records from its beginning,
// the numbers run on, and nothing shows the join.
fn hides_a_join(before: Written, after: Written) -> Bool {
  before.run != after.run
    and after.record.number == before.record.number + 1
    and before.record.event is not :end(_, _)
}

// The plain decoder follows the same rules as the program, so this holds both to what happened.
fn expect_true_locations(track: [Spot], records: [Found], intact: [Written]) {
  (run, contradictions) = plain.locate(records)
  expect contradictions.is_empty()
  for index, here in run {
    truth = intact[index].truth
    expect here.cause is not none
      or (here.spot == track[truth.spot] and here.direction == truth.direction)
    if here.spot is some(spot) { expect track.has(spot) }
  }
}

test "damaged, repeated and joined logs give just the rows and messages that the rules give" (
  trip: Trip,
  mishaps: Mishaps,
  joined: (Trip, Mishaps)?,
) with scenarios {
  pieces = joined_pieces(trip, mishaps, joined)
  log = KnownLog.of_pieces(pieces)
  expect_as_plain_decoder(log)

  intact = pieces.filter_map(piece => if piece is :intact(written) { written } else { none })
  is_join_hidden = any i in 1..intact.size { hides_a_join(intact[i - 1], intact[i]) }
  if not is_join_hidden { expect_true_locations(trip.track(), log.records, intact) }
}
