import ./line { Equation }
import ./logs {
  checkpoint, crossing, damaged, end, log_of, repeat, reversal, rivals, sample, skip, start,
}

// Shows each defect as KIND FROM-TO +LENGTH xSAMPLES VALUE@WORST, naming samples by their position
// among the intact records.
fn found_in(log: [u8], limits: Limits) -> List<Text> {
  entries = scanning.find_entries(log)
  find(entries, locating.locate(entries), limits).map(defect => {
    "{defect.kind} {defect.from}-{defect.to} +{defect.length} x{defect.samples} "
      + "{defect.worst.value}@{defect.worst.index}"
  })
}

// Every sample is over this limit.
fn all_wide(join: Amount) -> Limits { Limits { wide: 0, base: 0, join } }

test "only the limits that are given are checked, and a sample at a limit isn't over it" {
  log = log_of([start(1, 0, :up), sample(1, gauge: 10, cant: -7), sample(5, gauge: 20, cant: 3)])
  no_limits = Limits { base: 5, join: 0 }
  expect found_in(log, no_limits).is_empty()
  expect found_in(log, Limits { ..no_limits, wide: 20, tight: 10, cant: 7, twist: 10 }).is_empty()
  expect found_in(log, Limits { ..no_limits, wide: 19, tight: 11, cant: 6, twist: 9 }) == [
    "tight 1-1 +0 x1 10@1",
    "cant 1-1 +0 x1 -7@1",
    "twist 1-2 +5 x2 10@1",
    "wide 2-2 +0 x1 20@2",
  ]
}

test "the reach is measured along the rails, whatever the mileposts say" {
  log = log_of([
    start(1, 95, :up),
    sample(0),
    crossing(5, repeat, :up),
    sample(5),
    sample(104),
    crossing(1, skip, :up),
    sample(1),
  ])
  expect found_in(log, all_wide(9))
    == ["wide 1-1 +0 x1 56500@1", "wide 3-3 +0 x1 56500@3", "wide 4-6 +2 x2 56500@4"]
  expect found_in(log, all_wide(10)) == ["wide 1-3 +10 x2 56500@1", "wide 4-6 +2 x2 56500@4"]
  expect found_in(log, all_wide(104)) == ["wide 1-6 +116 x4 56500@1"]
}

test "twist reaches as far as the greater of the base and the join, and no other kind does" {
  log = log_of([
    start(1, 0, :up),
    sample(0, cant: 5),
    sample(0, cant: 0),
    sample(4, cant: 5),
    sample(0, cant: 0),
  ])
  expect found_in(log, Limits { twist: 0, base: 3, join: 3 })
    == ["twist 1-2 +0 x2 5@1", "twist 3-4 +0 x2 5@3"]
  expect found_in(log, Limits { twist: 0, base: 4, join: 0 }) == ["twist 1-4 +4 x4 5@1"]
  expect found_in(log, Limits { twist: 0, base: 0, join: 4 }) == ["twist 1-4 +4 x4 5@1"]
  expect found_in(log, Limits { cant: 0, base: 4, join: 0 }).size == 2
}

test "a defect doesn't span an equation that's lost or in conflict" {
  below = [start(2, 198, :up), sample(0), checkpoint(1, 2, 199, :up), crossing(1, skip, :up)]
  above = [checkpoint(0, 3, 250, :up), checkpoint(0, 3, 250, :up), sample(0)]
  log = log_of(below[..] + above)
  limits = all_wide(Int.max_value())
  expect found_in(log, limits) == ["wide 1-6 +2 x2 56500@1"]
  expect found_in(damaged(log, [84]), limits)
    == ["wide 1-1 +0 x1 56500@1", "wide 5-5 +0 x1 56500@5"]

  conflicting = log + rivals([Equation { ..skip, back: 201 }])
  expect found_in(conflicting, limits) == ["wide 1-1 +0 x1 56500@1", "wide 6-6 +0 x1 56500@6"]
}

test "passes are merged in track order, and a tie for the worst goes to the first in the log" {
  log = log_of([
    start(1, 9, :down),
    sample(0, cant: -8),
    sample(2, cant: 8),
    reversal(1, :up),
    sample(0, cant: 6),
    sample(2, cant: 8),
  ])
  expect found_in(log, Limits { cant: 5, base: 0, join: 1 }) == ["cant 4-1 +3 x4 -8@1"]
}

test "defects that begin at one place go by kind, whichever pass measured them" {
  log = log_of([start(1, 0, :up), sample(0, cant: 9), reversal(0, :down), sample(0, gauge: 60_000)])
  expect found_in(log, Limits { wide: 57_000, cant: 0, base: 0, join: 0 })
    == ["wide 3-3 +0 x1 60000@3", "cant 1-3 +0 x2 -250@3"]
}

test "a repeated record counts again" {
  log = log_of([start(1, 0, :up), sample(1), end(0, 1, 1, :up)])
  expect found_in(concat([log[..56], log[28..]]), all_wide(0)) == ["wide 1-2 +0 x2 56500@1"]
}

test "uncertain samples join only each other, in one pass and by the distance rolled" {
  log = log_of([
    start(1, 0, :up),
    sample(1),
    checkpoint(1, 1, 7, :up),  // This is wrong, so the samples on both its sides are in doubt.
    sample(1),
    checkpoint(0, 1, 8, :up),
    sample(0),
    checkpoint(0, 1, 8, :up),
    checkpoint(0, 1, 8, :up),
    checkpoint(0, 1, 9, :up),
    sample(3),
    reversal(0, :down),
    sample(0),
  ])
  (certain, last) = ("wide 5-5 +0 x1 56500@5", "wide 11-11 +0 x1 56500@11")
  expect found_in(log, all_wide(3)) == [certain, "wide 1-9 +5 x3 56500@1", last]
  expect found_in(log, all_wide(2))
    == [certain, "wide 1-3 +2 x2 56500@1", "wide 9-9 +0 x1 56500@9", last]
}

test "uncertain defects go by their worst samples" {
  log = log_of([
    sample(0, gauge: 1, cant: 0),
    sample(1, gauge: 2, cant: 1),
    sample(1, gauge: 3, cant: 0),
  ])
  expect found_in(log, Limits { wide: 0, cant: 0, base: 0, join: 1 })
    == ["cant 1-1 +0 x1 1@1", "wide 0-2 +2 x3 3@2"]
}
