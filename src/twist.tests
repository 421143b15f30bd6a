import ./logs { checkpoint, damaged, log_of, reversal, sample }

fn twists_in(log: [u8], base: Int) -> List<Int> {
  entries = scanning.find_entries(log)
  twists(entries, passes.progress_of(entries), base)
}

test "twist looks both ways, as far as the base and no farther" {
  log = log_of([
    sample(0, cant: 10),
    sample(2, cant: -5),
    checkpoint(1, 1, 3, :up),
    sample(2, cant: 2),
    sample(0, cant: 3),
    sample(9, cant: 40),
  ])
  expect twists_in(log, 0) == [0, 0, 0, 1, 1, 0]
  expect twists_in(log, 2) == [15, 15, 0, 1, 1, 0]
  expect twists_in(log, 3) == [15, 15, 0, 7, 8, 0]
  expect twists_in(log, 5) == [15, 15, 0, 8, 8, 0]
  expect twists_in(log, Int.max_value()) == [30, 45, 0, 38, 37, 45]
}

test "twist isn't measured across a reversal or a break" {
  log = log_of([sample(0, cant: 1), sample(1, cant: 3), reversal(0, :down), sample(0, cant: 9)])
  expect twists_in(log, 99) == [2, 2, 0, 0]
  expect twists_in(damaged(log, [56]), 99) == [2, 2, 0]
}

test "twist between the most extreme cants" {
  log = log_of([sample(0, cant: -2_147_483_648), sample(1, cant: 2_147_483_647)])
  expect twists_in(log, 1) == [4_294_967_295, 4_294_967_295]
}
