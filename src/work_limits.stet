// Works out how much track a crew takes for each defect: the defect, and a margin at each end.
//
// A limit is always the place of a certain sample, as rule 9 in NOTES.md requires. Counting on past
// the samples could cross an equation that the log doesn't give, and name a skipped milepost.

part work_limits_lemmas, work_limits_rules, work_limits_truth

import ./defects { Amount, Defect, Limits, certain_place, distance_between, place_at, track_order }
import ./line { Direction, Line, Place, Pose }
import ./locating { Run }
import ./scanning { Entry }

// The positions among the log's entries of the samples where the work begins and ends. An uncertain
// defect keeps its own ends, which have no place.
pub data WorkLimits { from: Size, to: Size }

// Returns each defect's work limits. `margin` is in ticks.
pub fn find(entries: [Entry], run: Run, found: [Defect], margin: Amount) -> List<WorkLimits> {
  require run.locations.size == entries.size
  proved require is_on_line(run)
  claim result.size == found.size
  claim every nth in 0..found.size {
    is_limit(entries, run, margin, :down, found[nth].from, result[nth].from)
      and is_limit(entries, run, margin, :up, found[nth].to, result[nth].to)
  }

  marks = marks_of(entries, run)
  positions = positions_of(marks, entries.size)
  found.map(defect => WorkLimits {
    from: positions[defect.from].map(at => furthest_before(marks, at, margin)) else defect.from,
    to: positions[defect.to].map(at => furthest_after(marks, at, margin)) else defect.to,
  })
}

// A certain sample, and what a tape measure that's laid along the rails reads there. An equation
// that isn't known begins a new tape, and only two readings of one tape can be compared.
type Mark { index: Size, tape: Size, reading: Int }

fn Mark.is_within(self, margin: Int, later: Mark) -> Bool {
  @tape == later.tape and later.reading - @reading <= margin
}

// The positions of the certain samples, in track order.
fn certain_samples(entries: [Entry], run: Run) -> List<Size> {
  proved require run.locations.size == entries.size
  claim every i in result { is_certain_sample(entries, run, i) }
  claim every i in 0..entries.size {
    if is_certain_sample(entries, run, i) { result.has(i) }
  }

  claim every j in 0..result.size {
    every i in 0..j { is_in_track_order(run, result[i], result[j]) }
  }

  var samples = List<Size>()
  for index, entry in entries {
    if entry.record.event is :sample(_) and run.locations[index] is :certain(_) {
      samples.push(index)
    }
  }

  samples.sort_by(index => track_order(run.locations[index], 0))
  samples
}

// The track is measured once, so a limit takes no longer to find however many samples and equations
// the margin takes in.
fn marks_of(entries: [Entry], run: Run) -> List<Mark> {
  proved require run.locations.size == entries.size and is_on_line(run)
  claim are_marks(entries, run, result)

  samples = certain_samples(entries, run)
  var marks = List<Mark>()
  for at, index in samples {
    invariant marks.size == at and every i in 0..at { marks[i].index == samples[i] }

    // Any two marks can be compared, and not just neighbors, which is what the searches rely on.
    invariant every j in 0..at {
      every i in 0..=j { is_measured(entries, run, marks[i], marks[j]) }
    }

    mark = marks.last().map(last => last.followed_by(run, index))
      else Mark { index, tape: 0, reading: 0 }
    prove every i in 0..at { is_measured(entries, run, marks[i], mark) } by {
      measurements_add_up(entries, run, marks[i], marks[at - 1], mark)
    }

    marks.push(mark)
  }

  marks
}

fn Mark.followed_by(self, run: Run, index: Size) -> Mark {
  match run.line.distance(place_of(run, @index), place_of(run, index)) {
    some(gap) => Mark { index, tape: @tape, reading: @reading + gap }
    none => Mark { index, tape: @tape + 1, reading: 0 }
  }
}

fn place_of(run: Run, index: Size) -> Place {
  certain_place(run.locations[index]) else panic("only certain samples are marked")
}

// Each entry's position among the marks, if it has one.
fn positions_of(marks: [Mark], entry_count: Size) -> List<Size?> {
  claim result.size == entry_count
  claim every i in 0..entry_count {
    match result[i] {
      some(at) => at < marks.size and marks[at].index == i
      none => every mark in marks { mark.index != i }
    }
  }

  var positions: List<Size?> = List.filled(entry_count, none)
  for at, mark in marks { positions[mark.index] = at }
  positions
}

fn furthest_before(marks: [Mark], at: Size, margin: Amount) -> Size {
  marks[marks[..at].partition_point(mark => not mark.is_within(margin, marks[at]))].index
}

fn furthest_after(marks: [Mark], at: Size, margin: Amount) -> Size {
  marks[at + marks[at + 1..].partition_point(mark => marks[at].is_within(margin, mark))].index
}
