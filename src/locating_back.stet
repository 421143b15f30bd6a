// Counts back from a fix, to make certain the locations that a break cut off from the fix before.
part of locating

// Places each stretch of entries that runs from a break to a fix, by counting back from that fix.
fn count_back(
  line: Line,
  entries: [Entry],
  contradictions: [Problem],
  edit locations: List<Location>,
) {
  proved require locations.size == entries.size
  proved require every i in 0..entries.size { cause_of(locations[i]) == doubt_at(line, entries, i) }
  proved require contradictions.map(found => Int(found.at))
    == contradictions_before(line, entries, entries.size)
  claim locations.size == entries.size
  claim every i in 0..entries.size {
    is_settled(line, entries, i, (old locations)[i], locations[i])
  }

  contradiction_bytes = Set.of(contradictions.map(found => Int(found.at)))
  var first: Size = 0  // The entries from this one on have no fix or break among them.
  for index, entry in entries {
    invariant locations.size == entries.size and first <= index
    invariant not follows(entries, first) or stated_by(entries[first - 1]) is not none
    invariant every i in first..index {
      stated_by(entries[i]) is none and (i == first or follows(entries, i))
    }

    invariant every i in 0..first {
      is_settled(line, entries, i, (old locations)[i], locations[i])
    }

    invariant every i in first..entries.size { locations[i] == (old locations)[i] }

    if not scanning.is_in_sequence(entries, index) {
      proof no_fix_ahead(entries, first, index)
      first = index
    }

    fix = entry.record.event.fix() else continue
    proof stretch_is_counted_back_whole(line, entries, first, index)

    // The entries of a stretch all have the same doubt, so the first speaks for the rest.
    if locations[index] is :certain(_)
        and locations[first] is :estimated(_, cause) | :unknown(cause)
        and not contradiction_bytes.has(cause)
        and reversals_agree(entries, first, index, fix.direction) {
      place_stretch(line, entries, first, index, fix, edit locations)
    }

    first = index + 1
  }

  proof no_fix_ahead(entries, first, entries.size)  // So what's left is rightly as it was.
}

// Whether each reversal from `first` up to `end` leads to the next, and the last to `direction`.
fn reversals_agree(entries: [Entry], first: Size, end: Size, direction: Direction) -> Bool {
  proved require is_stretch(entries, first, end)
  proved require stated_by(entries[end]) is some(fix) and fix.direction == direction
  claim result == every i in first..end { not is_wrong_reversal(entries, i) }

  var expected = direction
  for index in reverse first..end {
    invariant if index > first { direction_arriving(entries, index) == expected }

    :reversal(stated) = entries[index].record.event else continue
    if stated != expected { return false }
    expected = stated.opposite()
  }

  true
}

// Counts the locations from `first` up to `end` back from `fix`, which is the pose at `end`.
fn place_stretch(
  line: Line,
  entries: [Entry],
  first: Size,
  end: Size,
  fix: Pose,
  edit locations: List<Location>,
) {
  proved require is_stretch(entries, first, end) and stated_by(entries[end]) == fix
  proved require every i in first..end { not is_wrong_reversal(entries, i) }
  proved require locations.size == entries.size
  claim locations.size == entries.size
  claim every i in 0..entries.size {
    if first <= i < end {
      is_placed_back(line, entries, i, locations[i])
    } else {
      locations[i] == (old locations)[i]
    }
  }

  var pose = fix
  for index in reverse first..end {
    invariant tape_back(line, entries, index) is some(tape) and is_at(line, tape, pose)
    invariant every i in index..end { is_placed_back(line, entries, i, locations[i]) }

    pose = pose_before(line, entries[index + 1].record, pose)
    locations[index] = :certain(pose)
  }
}

// Undoes a record, which left the vehicle at `pose`. Its distance was rolled before any reversal.
fn pose_before(line: Line, record: Record, pose: Pose) -> Pose {
  direction = if record.event is :reversal(_) { pose.direction.opposite() } else { pose.direction }
  Pose { place: line.roll(pose.place, -direction.signed(record.rolled)), direction }
}
