// Steps in the proofs of the claims on passes.
part of passes

pub spec fn is_progress_of(entries: [Entry], progress: [TapePoint]) -> Bool {
  progress.size == entries.size
    and is_in_order(progress)
    and (every i in 0..entries.size { progress[i].ticks == rolled_before(entries, i + 1) })
    and every j in 0..entries.size {
      every i in 0..=j {
        (progress[i].tape == progress[j].tape) == is_one_pass(entries, i, j)
      }
    }
}
