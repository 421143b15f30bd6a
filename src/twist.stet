// Measures twist, which is how much the cant changes within the base of a sample.

part twist_lemmas, twist_rules

import ./passes { Progress, is_in_order, is_progress_of, rolled_between }
import ./scanning { Entry }

// Returns each entry's twist, which is 0 if it isn't a sample.
pub fn twists(entries: [Entry], progress: [Progress], base: Int) -> List<Int> {
  require base >= 0
  proved require is_progress_of(entries, progress)
  claim result.size == entries.size
  claim every i in 0..entries.size { result[i] == twist_at(entries, base, i) }

  left = rises(entries, progress, base, :left)
  right = rises(entries, progress, base, :right)
  prove every i in 0..entries.size { max(left[i], right[i]) == twist_at(entries, base, i) } by {
    twist_is_greater_rise(entries, progress, base, i, left[i], right[i])
  }

  List.filled_by(entries.size, index => max(left[index], right[index]))
}

type Rail = left | right

// How far this rail is above the other, if the entry is a sample.
fn Rail.height(self, entry: Entry) -> Int? {
  :sample(reading) = entry.record.event else return none
  if self is :left { Int(reading.cant) } else { -Int(reading.cant) }
}

fn is_within(base: Int, earlier: Progress, later: Progress) -> Bool {
  earlier.rolled_to(later) is some(rolled) and rolled <= base
}

// A sample at which a rail is higher than at any that's been seen since.
type Peak { index: Size, height: Int }

// Returns how much higher the rail gets within `base` of each sample. A sample joins the peaks once
// and leaves once, so a longer base takes no more time.
fn rises(entries: [Entry], progress: [Progress], base: Int, rail: Rail) -> List<Int> {
  proved require progress.size == entries.size and is_in_order(progress) and base >= 0
  claim result.size == entries.size
  claim every i in 0..entries.size { is_rise(entries, progress, base, rail, i, result[i]) }

  var found = List.filled(entries.size, 0), peaks = Deque<Peak>(), next: Size = 0
  for index, entry in entries {
    invariant every i in 0..index { is_rise(entries, progress, base, rail, i, found[i]) }
    invariant every i in index..entries.size { found[i] == 0 }

    own = rail.height(entry) else continue
    while next < entries.size
        and (next <= index or is_within(base, progress[index], progress[next])) {
      invariant every k in index..next { is_near(progress, base, index, k) }
      invariant every k in 0..next {
        if k >= index or is_near(progress, base, index, k) {
          is_topped(entries, rail, k, peaks.items())
        }
      }

      if rail.height(entries[next]) is some(height) {
        while peaks.last() is some(peak) and peak.height <= height {
          invariant are_peaks(entries, rail, next, peaks.items())
          invariant every k in 0..next {
            if k >= index or is_near(progress, base, index, k) {
              is_topped(entries, rail, k, peaks.items() + [Peak { index: next, height }])
            }
          }

          peaks.pop_back()
        }

        peaks.push_back(Peak { index: next, height })
      }

      next += 1
    }

    while peaks[0].index < index
        and not is_within(base, progress[peaks[0].index], progress[index]) {
      invariant are_peaks(entries, rail, next, peaks.items())
      invariant every k in 0..next {
        if k >= index or is_near(progress, base, index, k) {
          is_topped(entries, rail, k, peaks.items())
        }
      }

      peaks.pop_front()
    }

    found[index] = peaks[0].height - own
  }

  found
}
