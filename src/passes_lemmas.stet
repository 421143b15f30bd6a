// Steps in the proofs of the claims on passes.
part of passes

// Entries in the log's order have passes and odometer readings in order too.
pub spec fn is_in_order(progress: [Progress]) -> Bool {
  every j in 0..progress.size {
    every i in 0..j {
      progress[i].pass <= progress[j].pass and progress[i].odometer <= progress[j].odometer
    }
  }
}

pub spec fn is_progress_of(entries: [Entry], progress: [Progress]) -> Bool {
  progress.size == entries.size
    and is_in_order(progress)
    and (every i in 0..entries.size { progress[i].odometer == rolled_before(entries, i + 1) })
    and every j in 0..entries.size {
      every i in 0..=j {
        (progress[i].pass == progress[j].pass) == is_one_pass(entries, i, j)
      }
    }
}
