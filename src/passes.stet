// Cuts a log into passes. A pass is a series of records with no reversal or break among them, so
// the distances in it are known even where its locations aren't.

part passes_lemmas, passes_rules

import ./locating { follows }
import ./scanning { Entry }
import ./tape { TapePoint, is_in_order }

// Returns how far the run had got at each entry. Each pass begins a new tape.
pub fn progress_of(entries: [Entry]) -> List<TapePoint> {
  claim is_progress_of(entries, result)

  var progress = List<TapePoint>(), here = TapePoint { tape: 0, ticks: 0 }
  for index, entry in entries {
    invariant if index > 0 { here == progress[index - 1] }
    invariant here.ticks == rolled_before(entries, index)

    if entry.record.event is :reversal(_) or not scanning.is_in_sequence(entries, index) {
      here.tape += 1
    }

    here.ticks += entry.record.rolled
    progress.push(here)
  }

  progress
}
