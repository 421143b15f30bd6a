// Steps in the proofs of the claims on marks, and on distances along the rails.
part of rails

spec fn is_in_track_order(run: Run, i: Int, j: Int) -> Bool {
  place_at(run.locations, i) is some(a)
    and place_at(run.locations, j) is some(b)
    and (a.section < b.section or (a.section == b.section and a.milepost <= b.milepost))
}

// Whether two marks are on one tape just if known equations join them, and then read as they
// should.
spec fn is_measured(run: Run, earlier: Mark, later: Mark) -> Bool {
  match distance_along(run, earlier.index, later.index) {
    some(distance) => earlier.point.tape == later.point.tape
      and later.point.ticks - earlier.point.ticks == distance
      and distance >= 0
    none => earlier.point.tape < later.point.tape and earlier.point.ticks <= later.point.ticks
  }
}

pub spec fn are_marks(entries: [Entry], run: Run, marks: [Mark]) -> Bool {
  (every mark in marks { is_certain_sample(entries, run, mark.index) })
    and (every i in 0..entries.size {
      if is_certain_sample(entries, run, i) {
        any mark in marks { mark.index == i }
      }
    })
    and every j in 0..marks.size {
      every i in 0..=j { is_measured(run, marks[i], marks[j]) }
    }
}

proof fn measurements_add_up(run: Run, first: Mark, second: Mark, third: Mark) {
  require are_certain_places_on_line(run)
  require is_in_track_order(run, first.index, second.index),
    is_in_track_order(run, second.index, third.index)
  require is_measured(run, first, second)
  require match distance_along(run, second.index, third.index) {
    some(gap) =>
      third.point.tape == second.point.tape and third.point.ticks == second.point.ticks + gap
    none => third.point.tape > second.point.tape and third.point.ticks == second.point.ticks
  }

  claim is_measured(run, first, third)

  if place_at(run.locations, second.index) is some(low)
      and place_at(run.locations, third.index) is some(high)
      and low.section < high.section
      and run.line.joins(low.section, high.section) {
    line.sections_are_in_order(run.line, low, high)
  }
}

// A distance along the log's line is the same on the real railroad.
pub proof fn known_distance_is_true(railroad: Line, run: Run, i: Int, j: Int) {
  require run.line.is_part_of(railroad)
  claim if place_at(run.locations, i) is some(a)
      and place_at(run.locations, j) is some(b)
      and run.line.joins(a.section, b.section) {
    run.line.along(b) - run.line.along(a) == railroad.along(b) - railroad.along(a)
  }

  if place_at(run.locations, i) is some(a)
      and place_at(run.locations, j) is some(b)
      and run.line.joins(a.section, b.section) {
    (low, high) = (min(a.section, b.section), max(a.section, b.section))
    line.known_distances_are_real(run.line, railroad, low, high)
  }
}
