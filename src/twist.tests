import ./line { Equation }
import ./logs { checkpoint, crossing, damaged, log_of, reversal, rivals, sample, start }

fn twists_in(log: [u8], base: Int) -> List<Int> {
  entries = scanning.find_entries(log)
  twists(entries, locating.locate(entries), passes.progress_of(entries), base)
}

test "twist looks both ways, as far as the base and no farther" {
  log = log_of([
    sample(0, cant: 10),
    sample(2, cant: -5),
    checkpoint(1, 1, 3, :up),
    sample(2, cant: 2),
    sample(0, cant: 3),
    sample(9, cant: 40),
  ])
  expect twists_in(log, 0) == [0, 0, 0, 1, 1, 0]
  expect twists_in(log, 2) == [15, 15, 0, 1, 1, 0]
  expect twists_in(log, 3) == [15, 15, 0, 7, 8, 0]
  expect twists_in(log, 5) == [15, 15, 0, 8, 8, 0]
  expect twists_in(log, Int.max_value()) == [30, 45, 0, 38, 37, 45]
}

test "an uncertain sample's twist isn't measured across a reversal or a break" {
  log = log_of([sample(0, cant: 1), sample(1, cant: 3), reversal(0, :down), sample(0, cant: 9)])
  expect twists_in(log, 99) == [2, 2, 0, 0]
  expect twists_in(damaged(log, [56]), 99) == [2, 2, 0]
}

test "certain samples of any pass are compared, as far as the base along the rails" {
  equation = Equation { section: 1, back: 100, ahead: each(90, 250) }
  log = log_of([
    start(1, 98, :up),
    sample(0, cant: 1),
    crossing(2, equation, :up),
    reversal(50, :down),
    sample(47, cant: 9),
    reversal(0, :up),
    sample(0, cant: 7),
  ])
  expect twists_in(log, each(0, 4)) == [0, 0, 0, 0, 2, 0, 2]
  expect twists_in(log, each(5, Int.max_value())) == [0, 8, 0, 0, 8, 0, 6]
}

test "passes aren't compared across an equation that's lost or in conflict" {
  equation = Equation { section: 1, back: 100, ahead: 250 }
  log = log_of([
    start(1, 98, :up),
    sample(0, cant: 1),
    checkpoint(1, 1, 99, :up),
    crossing(1, equation, :up),
    checkpoint(2, 2, 252, :up),
    reversal(0, :down),
    sample(1, cant: 9),
  ])
  expect twists_in(log, 999) == [0, 8, 0, 0, 0, 0, 8]
  expect twists_in(damaged(log, [84]), 999).max() == 0

  conflicting = log + rivals([Equation { ..equation, back: 101 }])
  expect twists_in(conflicting, 999).max() == 0
}

test "a certain sample and an uncertain one are only compared in one pass" {
  log = log_of([
    start(1, 0, :up),
    sample(0, cant: 1),
    checkpoint(2, 1, 2, :up),
    sample(0, cant: 3),
    reversal(0, :up),  // This is wrong, so the samples on both its sides are in doubt.
    sample(0, cant: 9),
  ])
  expect twists_in(log, 99) == [0, 2, 0, 2, 0, 0]
}

test "twist between the most extreme cants" {
  log = log_of([sample(0, cant: -2_147_483_648), sample(1, cant: 2_147_483_647)])
  expect twists_in(log, 1) == [4_294_967_295, 4_294_967_295]
}
