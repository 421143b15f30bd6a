import ./line { Equation }
import ./logs { checkpoint, crossing, damaged, end, log_of, reversal, sample, start }

// The distance rolled from each sample to the next, or none if they're in different passes.
fn steps(log: [u8]) -> List<Int?> {
  entries = scanning.find_entries(log)
  var samples = List<TapePoint>()
  for index, here in progress_of(entries) {
    if entries[index].record.event is :sample(_) { samples.push(here) }
  }

  List.filled_by(samples.size - 1, at => samples[at].distance_to(samples[at + 1]))
}

test "a pass runs on through equations and checkpoints, even a wrong one, and ends at a reversal" {
  log = log_of([
    start(1, 90, :up),
    sample(5),
    crossing(5, Equation { section: 1, back: 100, ahead: 250 }, :up),
    sample(2),
    checkpoint(1, 2, 999, :up),
    sample(3),
    reversal(0, :down),
    sample(0),
    sample(1),
  ])
  expect steps(log) == [7, 4, none, 1]
}

test "a pass goes past stray bytes, and ends at every kind of break" {
  log = log_of([start(1, 0, :up), sample(1), sample(2), sample(3), end(0, 1, 6, :up), sample(4)])
  expect steps(log) == [2, 3, none]
  expect steps(concat([log[..56], "stray", log[56..112]])) == [2, 3]
  expect steps(damaged(copy log[..112], [56])) == [none]
  expect steps(concat([log[..84], log[56..112]])) == [2, none, 3]
}
