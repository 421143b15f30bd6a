// Measures twist, which is how much the cant changes within the base of a sample.

part twist_lemmas, twist_rules

import ./locating { Run }
import ./passes { is_progress_of, rolled_between }
import ./rails { Mark, are_marks, distance_along, are_certain_places_on_line }
import ./scanning { Entry }
import ./tape { TapePoint, is_in_order }

// Returns each entry's twist, which is 0 if it isn't a sample.
pub fn twists(entries: [Entry], run: Run, progress: [TapePoint], base: Int) -> List<Int> {
  require base >= 0
  proved require run.locations.size == entries.size and are_certain_places_on_line(run)
  proved require is_progress_of(entries, progress)
  claim result.size == entries.size
  claim every i in 0..entries.size { result[i] == twist_at(entries, run, base, i) }

  in_pass = twists_in_pass(entries, progress, base)
  along_rails = twists_along_rails(entries, run, base)
  List.filled_by(entries.size, index => max(in_pass[index], along_rails[index]))
}

fn twists_in_pass(entries: [Entry], progress: [TapePoint], base: Int) -> List<Int> {
  proved require is_progress_of(entries, progress) and base >= 0
  claim result.size == entries.size
  claim every i in 0..entries.size { is_twist_in_pass(entries, base, i, result[i]) }

  largest_changes(entries.map(entry => cant_of(entry)), progress, base)
}

fn twists_along_rails(entries: [Entry], run: Run, base: Int) -> List<Int> {
  proved require run.locations.size == entries.size
    and are_certain_places_on_line(run)
    and base >= 0
  claim result.size == entries.size
  claim every i in 0..entries.size { is_twist_along_rails(entries, run, base, i, result[i]) }

  marks = rails.marks_of(entries, run)
  cants = marks.map(mark => cant_of(entries[mark.index]))
  changes = largest_changes(cants, marks.map(mark => mark.point), base)

  // Two marks are near each other just if their samples are within the base along the rails.
  prove every at in 0..marks.size {
    is_twist_along_rails(entries, run, base, marks[at].index, changes[at])
  }

  var found = List.filled(entries.size, 0)
  for at, mark in marks {
    invariant every i in 0..entries.size {
      is_twist_along_rails(entries, run, base, i, found[i])
        or any later in at..marks.size { marks[later].index == i }
    }

    found[mark.index] = changes[at]
  }

  found
}

fn cant_of(entry: Entry) -> i32? {
  if entry.record.event is :sample(reading) { reading.cant } else { none }
}

// Returns the most that each cant differs from any on its tape that's within `base`.
fn largest_changes(cants: [i32?], points: [TapePoint], base: Int) -> List<Int> {
  proved require points.size == cants.size and is_in_order(points) and base >= 0
  claim result.size == cants.size
  claim every i in 0..cants.size { is_largest_change(cants, points, base, i, result[i]) }

  left = rises(cants, points, base, :left)
  right = rises(cants, points, base, :right)

  List.filled_by(cants.size, index => max(left[index], right[index]))
}

type Rail = left | right

// How far this rail is above the other, if a cant was measured.
fn Rail.height(self, cant: i32?) -> Int? {
  left_above_right = Int(try cant)
  if self is :left { left_above_right } else { -left_above_right }
}

// A sample at which a rail is higher than at any that's been seen since.
type Peak { index: Size, height: Int }

// Returns how much higher the rail gets within `base` of each sample. A sample joins the peaks once
// and leaves once, so a longer base takes no more time.
fn rises(cants: [i32?], points: [TapePoint], base: Int, rail: Rail) -> List<Int> {
  proved require points.size == cants.size and is_in_order(points) and base >= 0
  claim result.size == cants.size
  claim every i in 0..cants.size { is_rise(cants, points, base, rail, i, result[i]) }

  var found = List.filled(cants.size, 0), peaks = Deque<Peak>(), next: Size = 0
  for index, cant in cants {
    invariant every i in 0..index { is_rise(cants, points, base, rail, i, found[i]) }
    invariant every i in index..cants.size { found[i] == 0 }

    own = rail.height(cant) else continue
    while next < cants.size and (next <= index or points[index].is_within(base, points[next])) {
      invariant every k in index..next { is_near(points, base, index, k) }
      invariant every k in 0..next {
        if k >= index or is_near(points, base, index, k) {
          is_topped(cants, rail, k, peaks.items())
        }
      }

      if rail.height(cants[next]) is some(height) {
        while peaks.last() is some(peak) and peak.height <= height {
          invariant are_peaks(cants, rail, next, peaks.items())
          invariant every k in 0..next {
            if k >= index or is_near(points, base, index, k) {
              is_topped(cants, rail, k, peaks.items() + [Peak { index: next, height }])
            }
          }

          peaks.pop_back()
        }

        peaks.push_back(Peak { index: next, height })
      }

      next += 1
    }

    while peaks[0].index < index and not points[peaks[0].index].is_within(base, points[index]) {
      invariant are_peaks(cants, rail, next, peaks.items())
      invariant every k in 0..next {
        if k >= index or is_near(points, base, index, k) {
          is_topped(cants, rail, k, peaks.items())
        }
      }

      peaks.pop_front()
    }

    found[index] = peaks[0].height - own
  }

  found
}
