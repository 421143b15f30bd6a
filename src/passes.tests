import ./line { Equation }
import ./logs { checkpoint, crossing, damaged, end, log_of, reversal, sample, start }

// The distance rolled from each sample to the next, or none if they're in different passes.
fn steps(log: [u8]) -> List<Int?> {
  entries = scanning.find_entries(log)
  var samples = List<Progress>()
  for index, here in progress_of(entries) {
    if entries[index].record.event is :sample(_) { samples.push(here) }
  }

  List.filled_by(samples.size - 1, at => samples[at].rolled_to(samples[at + 1]))
}

test "a pass runs on through equations and checkpoints, even a wrong one, and ends at a reversal" {
  log = log_of([
    start(1, 90, :up),
    sample(5),
    crossing(5, Equation { section: 1, back: 100, ahead: 250 }, :up),
    sample(2),
    checkpoint(1, 2, 999, :up),
    sample(3),
    reversal(0, :down),
    sample(0),
    sample(1),
  ])
  expect steps(log) == [7, 4, none, 1]
}

test "a pass goes past stray bytes, and ends at every kind of break" {
  log = log_of([start(1, 0, :up), sample(1), sample(2), sample(3), end(0, 1, 6, :up), sample(4)])
  expect steps(log) == [2, 3, none]
  expect steps(concat([log[..56], "stray", log[56..112]])) == [2, 3]
  expect steps(damaged(copy log[..112], [56])) == [none]
  expect steps(concat([log[..84], log[56..112]])) == [2, none, 3]
}

fn twists_in(log: [u8], base: Int) -> List<Int> {
  entries = scanning.find_entries(log)
  twists(entries, progress_of(entries), base)
}

test "twist looks both ways, as far as the base and no farther" {
  log = log_of([
    sample(0, cant: 10),
    sample(2, cant: -5),
    checkpoint(1, 1, 3, :up),
    sample(2, cant: 2),
    sample(0, cant: 3),
    sample(9, cant: 40),
  ])
  expect twists_in(log, 0) == [0, 0, 0, 1, 1, 0]
  expect twists_in(log, 2) == [15, 15, 0, 1, 1, 0]
  expect twists_in(log, 3) == [15, 15, 0, 7, 8, 0]
  expect twists_in(log, 5) == [15, 15, 0, 8, 8, 0]
  expect twists_in(log, Int.max_value()) == [30, 45, 0, 38, 37, 45]
}

test "twist isn't measured across a reversal or a break" {
  log = log_of([sample(0, cant: 1), sample(1, cant: 3), reversal(0, :down), sample(0, cant: 9)])
  expect twists_in(log, 99) == [2, 2, 0, 0]
  expect twists_in(damaged(log, [56]), 99) == [2, 2, 0]
}

test "twist between the most extreme cants" {
  log = log_of([sample(0, cant: -2_147_483_648), sample(1, cant: 2_147_483_647)])
  expect twists_in(log, 1) == [4_294_967_295, 4_294_967_295]
}
