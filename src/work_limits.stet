// Works out how much track a crew takes for each defect: the defect, and a margin at each end.
//
// A limit is always the place of a certain sample. Anywhere else may lie beyond an equation that
// the log doesn't give, and so be a skipped milepost, or the name of other track.

import ./defects { Amount, Defect, certain_place, track_order }
import ./line { Place }
import ./locating { Run }
import ./scanning { Entry }

// The positions among the log's entries of the samples where the work begins and ends. An uncertain
// defect keeps its own ends, which have no place.
pub data WorkLimits { from: Size, to: Size }

// Returns each defect's work limits. `margin` is in ticks.
pub fn find(entries: [Entry], run: Run, found: [Defect], margin: Amount) -> List<WorkLimits> {
  require run.locations.size == entries.size

  marks = marks_of(entries, run)
  positions = positions_of(marks, entries.size)
  found.map(defect => WorkLimits {
    from: positions[defect.from].map(at => furthest_before(marks, at, margin)) else defect.from,
    to: positions[defect.to].map(at => furthest_after(marks, at, margin)) else defect.to,
  })
}

// A certain sample, and what a tape measure that's laid along the rails reads there. An equation
// that isn't known begins a new tape, and only two readings of one tape can be compared.
type Mark { index: Size, tape: Size, reading: Int }

fn Mark.is_within(self, margin: Int, later: Mark) -> Bool {
  @tape == later.tape and later.reading - @reading <= margin
}

// The positions of the certain samples, in track order.
fn certain_samples(entries: [Entry], run: Run) -> List<Size> {
  var samples = List<Size>()
  for index, entry in entries {
    if entry.record.event is :sample(_) and run.locations[index] is :certain(_) {
      samples.push(index)
    }
  }

  samples.sort_by(index => track_order(run.locations[index], 0))
  samples
}

// The track is measured once, so a limit takes no longer to find however many samples and equations
// the margin takes in.
fn marks_of(entries: [Entry], run: Run) -> List<Mark> {
  var marks = List<Mark>()
  for index in certain_samples(entries, run) {
    marks.push(match marks.last() {
      none => Mark { index, tape: 0, reading: 0 }
      some(last) => last.followed_by(run, index)
    })
  }

  marks
}

fn Mark.followed_by(self, run: Run, index: Size) -> Mark {
  match run.line.distance(place_of(run, @index), place_of(run, index)) {
    some(gap) => Mark { index, tape: @tape, reading: @reading + gap }
    none => Mark { index, tape: @tape + 1, reading: 0 }
  }
}

fn place_of(run: Run, index: Size) -> Place {
  certain_place(run.locations[index]) else panic("only certain samples are marked")
}

// Each entry's position among the marks, if it has one.
fn positions_of(marks: [Mark], entry_count: Size) -> List<Size?> {
  var positions: List<Size?> = List.filled(entry_count, none)
  for at, mark in marks { positions[mark.index] = at }
  positions
}

fn furthest_before(marks: [Mark], at: Size, margin: Amount) -> Size {
  marks[marks[..at].partition_point(mark => not mark.is_within(margin, marks[at]))].index
}

fn furthest_after(marks: [Mark], at: Size, margin: Amount) -> Size {
  marks[at + marks[at + 1..].partition_point(mark => marks[at].is_within(margin, mark))].index
}
