// Works out how much track a crew takes for each defect: the defect, and a margin at each end.
//
// A limit is always the place of a certain sample, as rule 8 in NOTES.md requires. Counting on past
// the samples could cross an equation that the log doesn't give, and name a skipped milepost.

part work_limits_rules, work_limits_truth

import ./defects { Amount, Defect, Limits }
import ./line { Direction, Line, Pose }
import ./locating { Run }
import ./rails { Mark, distance_along, is_certain_sample, are_certain_places_on_line, place_at }
import ./scanning { Entry }

// One end of the work. `index` is its sample's position among the log's entries, and `margin` is
// how far that is from the defect, along the rails. An uncertain defect keeps its own ends, which
// have no place and no margin.
pub data WorkLimit { index: Size, margin: Amount? }

pub data WorkLimits { from: WorkLimit, to: WorkLimit }

// Returns each defect's work limits. `margin` is in ticks.
pub fn find(entries: [Entry], run: Run, found: [Defect], margin: Amount) -> List<WorkLimits> {
  require run.locations.size == entries.size
  proved require are_certain_places_on_line(run)
  claim result.size == found.size
  claim every nth in 0..found.size {
    is_limit(entries, run, margin, :down, found[nth].from, result[nth].from)
      and is_limit(entries, run, margin, :up, found[nth].to, result[nth].to)
  }

  marks = rails.marks_of(entries, run)
  positions = rails.positions_of(marks, entries.size)
  found.map(defect => WorkLimits {
    from: positions[defect.from].map(at => furthest_before(marks, at, margin))
      else WorkLimit { index: defect.from, margin: none },
    to: positions[defect.to].map(at => furthest_after(marks, at, margin))
      else WorkLimit { index: defect.to, margin: none },
  })
}

fn furthest_before(marks: [Mark], at: Size, margin: Amount) -> WorkLimit {
  end = marks[at].point
  limit = marks[marks[..at].partition_point(mark => not mark.point.is_within(margin, end))]
  WorkLimit { index: limit.index, margin: end.ticks - limit.point.ticks }
}

fn furthest_after(marks: [Mark], at: Size, margin: Amount) -> WorkLimit {
  end = marks[at].point
  limit = marks[at + marks[at + 1..].partition_point(mark => end.is_within(margin, mark.point))]
  WorkLimit { index: limit.index, margin: limit.point.ticks - end.ticks }
}
