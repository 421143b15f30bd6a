// Steps in the proofs of the claims on defects.
part of defects

// Whether the list has the samples that are over the limit, and no others.
spec fn are_exceedances(
  entries: [Entry],
  run: Run,
  limits: Limits,
  kind: Kind,
  over: [Exceedance],
) -> Bool {
  (every sample in over { is_exceedance(entries, run, limits, kind, sample) })
    and every i in 0..entries.size {
      if is_over(entries, run, limits, kind, i) {
        any sample in over { sample.index == i }
      }
    }
}

spec fn is_in_grouping_order(run: Run, over: [Exceedance]) -> Bool {
  every j in 0..over.size {
    every i in 0..j { comes_before(run, over[i].index, over[j].index) }
  }
}

proof fn distances_add_up(entries: [Entry], run: Run, i: Int, j: Int, k: Int) {
  require i == j or comes_before(run, i, j), comes_before(run, j, k)
  claim if distance_between(entries, run, i, j) is some(a)
      and distance_between(entries, run, j, k) is some(b) {
    distance_between(entries, run, i, k) == a + b
  }
}

// In the sorted list, the sample that comes next is the next item.
proof fn next_is_next_item(
  entries: [Entry],
  run: Run,
  limits: Limits,
  kind: Kind,
  over: [Exceedance],
  at: Int,
  j: Int,
) {
  require are_exceedances(entries, run, limits, kind, over),
    is_in_grouping_order(run, over),
    0 <= at < over.size
  claim is_next(entries, run, limits, kind, over[at].index, j)
    == (at + 1 < over.size and over[at + 1].index == j)
}

// What `first_defect` makes of the sorted list, from `first` on, is a defect.
proof fn is_whole_defect(
  entries: [Entry],
  run: Run,
  limits: Limits,
  over: [Exceedance],
  first: Int,
  defect: Defect,
) {
  spec kind = defect.kind
  spec end = first + defect.samples

  require are_exceedances(entries, run, limits, kind, over), is_in_grouping_order(run, over)
  require 0 <= first < end <= over.size, defect.members == over[first..end]
  require is_summed_up(entries, run, limits, defect)
  require every k in 1..defect.samples {
    is_in_reach(entries, run, limits, kind, defect.members[k - 1].index, defect.members[k].index)
  }

  require if over.get(end) is some(next) {
    not is_in_reach(entries, run, limits, kind, defect.to, next.index)
  }

  claim is_defect(entries, run, limits, defect)

  prove every k in 1..defect.samples {
    is_next(entries, run, limits, kind, defect.members[k - 1].index, defect.members[k].index)
  } by {
    next_is_next_item(entries, run, limits, kind, over, first + k - 1, defect.members[k].index)
  }
}
