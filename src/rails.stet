// Lays out the certain samples of all passes along the track, and measures the rails between them.

part rails_lemmas, rails_rules

import ./line { Line, Place }
import ./locating { Location, Run }
import ./scanning { Entry }
import ./tape { TapePoint }

// Certain locations go in track order. Uncertain ones follow, in the order of `rank`.
pub fn track_order(location: Location, rank: Int) -> (Bool, Int, Int) {
  place = certain_place(location) else return (true, rank, 0)
  (false, place.section, place.milepost)
}

// An estimate is never used, since it can be miles off.
pub fn certain_place(location: Location) -> Place? {
  if location is :certain(pose) { pose.place } else { none }
}

// A certain sample, and its point on a tape that's laid along the rails. An equation that isn't
// known begins a new tape.
pub data Mark { index: Size, point: TapePoint }

// The positions of the certain samples, in track order.
fn certain_samples(entries: [Entry], run: Run) -> List<Size> {
  proved require run.locations.size == entries.size
  claim every i in result { is_certain_sample(entries, run, i) }
  claim every i in 0..entries.size {
    if is_certain_sample(entries, run, i) { result.has(i) }
  }

  claim every j in 0..result.size {
    every i in 0..j { is_in_track_order(run, result[i], result[j]) }
  }

  var samples = List<Size>()
  for index, entry in entries {
    if entry.record.event is :sample(_) and run.locations[index] is :certain(_) {
      samples.push(index)
    }
  }

  samples.sort_by(index => track_order(run.locations[index], 0))
  samples
}

// The track is measured once, so two marks take no longer to compare however many samples and
// equations lie between them.
pub fn marks_of(entries: [Entry], run: Run) -> List<Mark> {
  proved require run.locations.size == entries.size and are_certain_places_on_line(run)
  claim are_marks(entries, run, result)

  samples = certain_samples(entries, run)
  var marks = List<Mark>()
  for at, index in samples {
    invariant marks.size == at and every i in 0..at { marks[i].index == samples[i] }

    // Any two marks can be compared, and not just neighbors, which is what the searches rely on.
    invariant every j in 0..at {
      every i in 0..=j { is_measured(run, marks[i], marks[j]) }
    }

    mark = marks.last().map(last => last.followed_by(run, index))
      else Mark { index, point: TapePoint { tape: 0, ticks: 0 } }
    prove every i in 0..at { is_measured(run, marks[i], mark) } by {
      measurements_add_up(run, marks[i], marks[at - 1], mark)
    }

    marks.push(mark)
  }

  marks
}

fn Mark.followed_by(self, run: Run, index: Size) -> Mark {
  point = match run.line.distance(place_of(run, @index), place_of(run, index)) {
    some(gap) => TapePoint { ..@point, ticks: @point.ticks + gap }
    none => TapePoint { ..@point, tape: @point.tape + 1 }
  }

  Mark { index, point }
}

fn place_of(run: Run, index: Size) -> Place {
  certain_place(run.locations[index]) else panic("only certain samples are marked")
}

// Each entry's position among the marks, if it has one.
pub fn positions_of(marks: [Mark], entry_count: Size) -> List<Size?> {
  claim result.size == entry_count
  claim every i in 0..entry_count {
    match result[i] {
      some(at) => at < marks.size and marks[at].index == i
      none => every mark in marks { mark.index != i }
    }
  }

  var positions: List<Size?> = List.filled(entry_count, none)
  for at, mark in marks { positions[mark.index] = at }
  positions
}
