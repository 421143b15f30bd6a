// Works out where the vehicle was at each record, and how far that can be trusted.
//
// It goes in four steps, and `count_run` takes the first three:
// 1. Count on from each fix, and spread the doubt from breaks and contradictions (locating_on).
// 2. Count back from the next fix, to place what a break cut off (locating_back).
// 3. Drop the estimates that aren't on known track (locating_drops).
// 4. Drop the places that any version of an equation rules out (locating_drops).

part locating_on, locating_back, locating_drops
part locating_lemmas, locating_rules, locating_truth

import ./bounds { Bounds, is_first_to_rule_out, is_ruled_out, ruled_out_by_is_right }
import ./line { Direction, Equation, Line, Place, Pose, can_both_be_true, one_name_for_each_spot }
import ./problem { Problem }
import ./record { Event, Record, record_size }
import ./scanning { Entry }

// `cause` is the byte position of the problem that put the location in doubt.
pub type Location = certain(Pose) | estimated(Pose, cause: Size) | unknown(cause: Size)

pub fn Location.pose(self) -> Pose? {
  match self {
    :certain(pose) | :estimated(pose, _) => pose
    :unknown(_) => none
  }
}

// There's a location for each entry.
pub data Run { line: Line, locations: List<Location>, contradictions: List<Problem> }

pub fn locate(entries: [Entry]) -> Run {
  claim is_line_of(entries, result.line)
  claim result.locations.size == entries.size

  // No sample has a milepost that an equation rules out, even as an estimate.
  claim every i in 0..entries.size { keeps_to_line(result.line, entries[i], result.locations[i]) }

  // That goes for every equation that's recorded, even one that conflicts with another.
  claim every i in 0..entries.size {
    if sample_place(entries[i], result.locations[i]) is some(place) {
      not is_ruled_out(entries, place)
    }
  }

  // In all else, the run is as it was counted.
  claim count_run(entries) returns _
  spec counted = count_run(entries)
  claim identical(result.line, counted.line) and result.contradictions == counted.contradictions
  claim every i in 0..entries.size {
    is_dropped_if_ruled_out(entries, entries[i], counted.locations[i], result.locations[i])
  }

  var run = count_run(entries)

  // Counting keeps to the line, so only a conflicting equation can rule a place out. This comes
  // last, so that it takes away no other sample's estimate.
  proof only_contradictions_rule_out(entries, run)
  if not run.contradictions.is_empty() { drop_ruled_out_places(entries, edit run.locations) }
  run
}

// Counts each location on or back, along the equations that conflict with no other.
fn count_run(entries: [Entry]) -> Run {
  claim is_line_of(entries, result.line)
  claim result.locations.size == entries.size

  // A location that's counted back is certain, and is where the records up to the next fix lead
  // back to. Any other, whether it's certain or an estimate, is where those since the last fix
  // lead.
  claim every i in 0..entries.size {
    if is_counted_back(result.line, entries, i) {
      is_placed_back(result.line, entries, i, result.locations[i])
    } else {
      is_counted(result.line, entries, i, result.locations[i])
    }
  }

  // It's only certain if no break lies between it and the fix that it's counted from.
  claim every i in 0..entries.size {
    if result.locations[i] is :certain(_) {
      is_unbroken(entries, i) or is_counted_back(result.line, entries, i)
    }
  }

  // Nothing else is in doubt, unless records contradict each other.
  claim if result.contradictions.is_empty() {
    every i in 0..entries.size {
      if not has_wrong_reversal(entries, i) {
        (result.locations[i] is :certain(_)) == is_joined_to_fix(entries, i)
      }
    }
  }

  // Each record that contradicts the others is reported once, for a true reason, and no other is.
  claim result.contradictions.map(found => Int(found.at))
    == contradictions_before(result.line, entries, entries.size)
  claim every found in result.contradictions { is_explained(result.line, entries, found) }

  // Doubt reaches exactly as far as README.md says, and names the problem that caused it.
  claim every i in 0..entries.size {
    if not is_counted_back(result.line, entries, i) {
      cause_of(result.locations[i]) == doubt_at(result.line, entries, i)
    }
  }

  // Every estimate is on track where the vehicle has certainly been.
  claim every location in result.locations { is_founded(result.locations, location) }

  // A sample is only left without a place if it can't have such an estimate.
  claim every i in 0..entries.size {
    if entries[i].record.event is :sample(_) and result.locations[i] is :unknown(_) {
      not has_estimate(result.line, entries, result.locations, i)
    }
  }

  // No sample has a milepost that the line rules out, even as an estimate.
  claim every i in 0..entries.size { keeps_to_line(result.line, entries[i], result.locations[i]) }

  line = line_of(entries)
  var (locations, contradictions) = count_on(line, entries)

  // The rest only changes locations that are in doubt, so an undamaged log needn't wait for it.
  if locations.all(location => location is :certain(_)) {
    return Run { line, locations, contradictions }
  }

  count_back(line, entries, contradictions, edit locations)

  spec counts = locations
  drop_unfounded_estimates(edit locations)
  prove every i in 0..entries.size {
    every pose: Pose {
      if entries[i].record.event is :sample(_)
          and tape_at(line, entries, i) is some(tape)
          and is_at(line, tape, pose)
          and is_known_track(locations, pose.place) {
        locations[i] is not :unknown(_)
      }
    }
  } by {
    if counts[i] is :estimated(estimate, _) {
      prove line.has(pose.place)
      one_name_for_each_spot(line, pose.place, estimate.place)
    }
  }

  Run { line, locations, contradictions }
}

// Equations are taken from the whole log, so one crossing's record makes up for another's.
fn line_of(entries: [Entry]) -> Line {
  claim is_line_of(entries, result)

  Line.of(entries.filter_map(entry => equation_in(entry)))
}

fn equation_in(entry: Entry) -> Equation? {
  if entry.record.event is :equation(equation, _) { equation } else { none }
}
