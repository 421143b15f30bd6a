// Takes away the places that may not be real track, once all the counting is done.
part of locating

// The lowest and highest mileposts at which the vehicle is certain to have been, in one section.
type Span { low: Int, high: Int }

// A lost record may have been the only sign of an equation, and an estimate that carried on past it
// could be a skipped milepost. But a section has no gaps, so whatever lies between two of its
// certain locations is real track.
fn drop_unfounded_estimates(edit locations: List<Location>) {
  claim locations.size == old locations.size
  claim every i in 0..locations.size {
    if (old locations)[i] is :estimated(pose, cause)
        and not is_known_track(old locations, pose.place) {
      locations[i] == :unknown(cause)
    } else {
      locations[i] == (old locations)[i]
    }
  }

  claim every place: Place {
    is_known_track(locations, place) == is_known_track(old locations, place)
  }

  var spans = Map<Int, Span>()
  for at, location in locations {
    invariant every seen in locations[..at] {
      if seen is :certain(pose) {
        spans.get(pose.place.section) is some(span) and span.low <= pose.place.milepost <= span.high
      }
    }

    invariant every section, span in spans {
      was_at(locations, section, span.low) and was_at(locations, section, span.high)
    }

    :certain(pose) = location else continue
    milepost = pose.place.milepost
    edit span = spans.get_or_insert(pose.place.section, Span { low: milepost, high: milepost })
    span = Span { low: min(span.low, milepost), high: max(span.high, milepost) }
  }

  for edit location in locations {
    :estimated(pose, cause) = location else continue
    if not (spans.get(pose.place.section) is some(span)
        and span.low <= pose.place.milepost <= span.high) {
      location = :unknown(cause)
    }
  }
}

fn drop_ruled_out_places(entries: [Entry], edit locations: List<Location>) {
  proved require locations.size == entries.size
  claim locations.size == entries.size
  claim every i in 0..entries.size {
    is_dropped_if_ruled_out(entries, entries[i], (old locations)[i], locations[i])
  }

  allowed = Bounds.of(entries)
  for index, entry in entries {
    invariant every i in 0..index {
      is_dropped_if_ruled_out(entries, entries[i], (old locations)[i], locations[i])
    }

    if entry.record.event is not :sample(_) { continue }
    pose = locations[index].pose() else continue
    proof ruled_out_by_is_right(allowed, entries, pose.place)
    equation_at = allowed.ruled_out_by(pose.place) else continue
    locations[index] =
      :unknown(if locations[index] is :estimated(_, cause) { cause } else { equation_at })
  }
}
