// Cuts a log into passes, and measures twist along each. A pass is a series of records with no
// reversal or break among them, so the distances in it are known even where its locations aren't.

import ./scanning { Entry }

// How far the run had got at one entry. Only two odometer readings of one pass can be compared.
pub data Progress { pass: Size, odometer: Size }

pub fn Progress.rolled_to(self, later: Progress) -> Int? {
  if @pass == later.pass { later.odometer - @odometer } else { none }
}

// There's an item for each entry.
pub fn progress_of(entries: [Entry]) -> List<Progress> {
  var progress = List<Progress>(), here = Progress { pass: 0, odometer: 0 }
  for index, entry in entries {
    if entry.record.event is :reversal(_) or not scanning.is_in_sequence(entries, index) {
      here.pass += 1
    }

    here.odometer += entry.record.rolled
    progress.push(here)
  }

  progress
}
