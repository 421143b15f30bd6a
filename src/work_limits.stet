// Works out how much track a crew takes for each defect: the defect, and a margin at each end.
//
// A limit is always the place of a certain sample, as rule 9 in NOTES.md requires. Counting on past
// the samples could cross an equation that the log doesn't give, and name a skipped milepost.

part work_limits_rules, work_limits_truth

import ./defects { Amount, Defect, Limits }
import ./line { Direction, Line, Pose }
import ./locating { Run }
import ./rails { Mark, distance_along, is_certain_sample, is_on_line, place_at }
import ./scanning { Entry }

// The positions among the log's entries of the samples where the work begins and ends. An uncertain
// defect keeps its own ends, which have no place.
pub data WorkLimits { from: Size, to: Size }

// Returns each defect's work limits. `margin` is in ticks.
pub fn find(entries: [Entry], run: Run, found: [Defect], margin: Amount) -> List<WorkLimits> {
  require run.locations.size == entries.size
  proved require is_on_line(run)
  claim result.size == found.size
  claim every nth in 0..found.size {
    is_limit(entries, run, margin, :down, found[nth].from, result[nth].from)
      and is_limit(entries, run, margin, :up, found[nth].to, result[nth].to)
  }

  marks = rails.marks_of(entries, run)
  positions = rails.positions_of(marks, entries.size)
  found.map(defect => WorkLimits {
    from: positions[defect.from].map(at => furthest_before(marks, at, margin)) else defect.from,
    to: positions[defect.to].map(at => furthest_after(marks, at, margin)) else defect.to,
  })
}

fn furthest_before(marks: [Mark], at: Size, margin: Amount) -> Size {
  marks[marks[..at].partition_point(mark => not mark.is_within(margin, marks[at]))].index
}

fn furthest_after(marks: [Mark], at: Size, margin: Amount) -> Size {
  marks[at + marks[at + 1..].partition_point(mark => marks[at].is_within(margin, mark))].index
}
