// Cuts a log into passes. A pass is a series of records with no reversal or break among them, so
// the distances in it are known even where its locations aren't.

part passes_lemmas, passes_rules

import ./locating { follows }
import ./scanning { Entry }

// How far the run had got at one entry. Only two odometer readings of one pass can be compared.
pub data Progress { pass: Size, odometer: Int }

pub fn Progress.rolled_to(self, later: Progress) -> Int? {
  if @pass == later.pass { later.odometer - @odometer } else { none }
}

// There's an item for each entry.
pub fn progress_of(entries: [Entry]) -> List<Progress> {
  claim is_progress_of(entries, result)

  var progress = List<Progress>(), here = Progress { pass: 0, odometer: 0 }
  for index, entry in entries {
    invariant if index > 0 { here == progress[index - 1] }
    invariant here.odometer == rolled_before(entries, index)
    invariant every i in 0..index { progress[i].odometer == rolled_before(entries, i + 1) }

    if entry.record.event is :reversal(_) or not scanning.is_in_sequence(entries, index) {
      here.pass += 1
    }

    here.odometer += entry.record.rolled
    progress.push(here)
  }

  progress
}
