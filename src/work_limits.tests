import ./defects { Limits }
import ./line { Equation }
import ./logs {
  Step, checkpoint, crossing, damaged, end, log_of, repeat, reversal, rivals, sample, skip, start,
}

fn bad_sample(rolled: u32) -> Step { sample(rolled, gauge: 60_000) }

fn name_of(run: Run, index: Size) -> Text {
  rails.certain_place(run.locations[index]).map(place => "{place.section}:{place.milepost}")
    else "?"
}

// Shows each defect's work limits as SECTION:MILEPOST SECTION:MILEPOST.
fn limits_in(log: [u8], margin: Amount) -> List<Text> {
  entries = scanning.find_entries(log)
  run = locating.locate(entries)
  found = defects.find(entries, run, Limits { wide: 57_000, base: 0, join: 1 })
  find(entries, run, found, margin).map(work => {
    "{name_of(run, work.from.index)} {name_of(run, work.to.index)}"
  })
}

test "a limit is the furthest sample within the margin, whichever way the vehicle went" {
  log = log_of(
    each(
      [start(1, 0, :up), sample(5), sample(5), bad_sample(5), bad_sample(1), sample(4), sample(6)],
      [
        start(1, 26, :down),
        sample(0),
        sample(6),
        bad_sample(4),
        bad_sample(1),
        sample(5),
        sample(5),
      ],
    )
  )
  expect limits_in(log, each(0, 3)) == ["1:15 1:16"]
  expect limits_in(log, 4) == ["1:15 1:20"]
  expect limits_in(log, each(5, 9)) == ["1:10 1:20"]
  expect limits_in(log, 10) == ["1:5 1:26"]
}

test "the limits stop at the last samples, though the run went further" {
  log = log_of([start(1, 0, :up), sample(5), bad_sample(5), sample(5), end(5, 1, 20, :up)])
  expect limits_in(log, each(10, Int.max_value())) == ["1:5 1:15"]
  expect limits_in(log_of([start(1, 0, :up), bad_sample(5)]), 9) == ["1:5 1:5"]
}

test "the margin is measured along the rails, whatever the mileposts say" {
  log = log_of([
    start(1, 95, :up),
    sample(0),
    crossing(5, repeat, :up),
    sample(0),
    bad_sample(5),
    crossing(105, skip, :up),
    sample(0),
    sample(1),
  ])
  expect limits_in(log, 9) == ["2:90 2:95"]
  expect limits_in(log, each(10, 104)) == ["1:95 2:95"]
  expect limits_in(log, 105) == ["1:95 3:250"]
  expect limits_in(log, 106) == ["1:95 3:251"]
}

test "a limit may be another pass's sample" {
  log = log_of([start(1, 5, :up), bad_sample(0), reversal(3, :down), sample(1), sample(4)])
  expect limits_in(log, 2) == ["1:3 1:7"]
}

test "a limit doesn't cross an equation that's lost or in conflict" {
  log = log_of([
    start(2, 197, :up),
    bad_sample(0),
    sample(1),
    checkpoint(1, 2, 199, :up),
    crossing(1, skip, :up),
    checkpoint(0, 3, 250, :up),
    checkpoint(0, 3, 250, :up),
    sample(1),
    bad_sample(1),
  ])
  margin = each(5, Int.max_value())
  expect limits_in(log, margin) == ["2:197 3:252", "2:197 3:252"]
  expect limits_in(damaged(log, [112]), margin) == ["2:197 2:198", "3:251 3:252"]

  conflicting = log + rivals([Equation { ..skip, back: 201 }])
  expect limits_in(conflicting, margin) == ["2:197 2:198", "3:251 3:252"]
}

test "a limit reaches over lost and uncertain samples, but is never at one" {
  steps = [
    start(1, 0, :up),
    bad_sample(0),
    sample(1),
    sample(0),  // This is lost.
    bad_sample(2),
    sample(0),  // So is this.
    sample(2),
    end(0, 1, 5, :up),
  ]
  log = damaged(log_of(steps), [84, 140])
  expect limits_in(log, 4) == ["1:0 1:1", "? ?"]
  expect limits_in(log, 5) == ["1:0 1:5", "? ?"]
}

test "a log may have no certain sample" {
  expect limits_in(log_of([bad_sample(0)]), 5) == ["? ?"]
  expect limits_in(log_of([start(1, 0, :up)]), 5).is_empty()
}
