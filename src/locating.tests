import ./logs {
  checkpoint, crossing, damaged, end, log_of, repeat, reversal, rivals, sample, skip, start,
}
import ./model { Trip }
import ./record { Record }

// Shows each sample as SECTION:MILEPOST, followed by ?CAUSE if it's in doubt.
fn samples(log: [u8]) -> Text {
  entries = scanning.find_entries(log)
  var shown = List<Text>()
  for index, location in locate(entries).locations {
    if entries[index].record.event is not :sample(_) { continue }
    shown.push(match location {
      :certain(pose) => "{pose.place.section}:{pose.place.milepost}"
      :estimated(pose, cause) => "{pose.place.section}:{pose.place.milepost}?{cause}"
      :unknown(cause) => "?{cause}"
    })
  }

  shown.join(" ")
}

test "backing through an equation and crossing it again" {
  log = log_of([
    start(1, 90, :up),
    sample(5),
    crossing(5, repeat, :up),
    sample(5),
    reversal(2, :down),
    sample(2),
    crossing(5, repeat, :down),
    sample(5),
    reversal(0, :up),
    crossing(5, repeat, :up),
    sample(5),
    end(0, 2, 95, :up),
  ])
  expect samples(log) == "1:95 2:95 2:95 1:95 2:95"
}

test "an equation that's first met from above" {
  log = log_of([
    start(3, 252, :down),
    sample(2),
    crossing(0, skip, :down),
    sample(1),
    end(0, 2, 199, :down),
  ])
  expect samples(log) == "3:250 2:199"
}

test "reversing on an equation's own spot" {
  log = log_of([
    start(2, 198, :up),
    crossing(2, skip, :up),
    sample(0),
    reversal(0, :down),
    crossing(0, skip, :down),
    sample(2),
    end(0, 2, 198, :down),
  ])
  expect samples(log) == "3:250 2:198"
}

test "a crossing that the recorder left out is still placed, if it recorded another" {
  log = log_of([
    start(2, 195, :up),
    crossing(5, skip, :up),
    sample(5),
    reversal(0, :down),
    sample(10),
    reversal(0, :up),
    sample(10),
    end(0, 3, 255, :up),
  ])
  expect samples(log) == "3:255 2:195 3:255"
}

test "a sample is only in doubt if damage cuts it off from the fixes on both sides" {
  log = log_of([
    start(1, 0, :up),
    sample(1),
    sample(1),
    sample(1),
    sample(1),
    checkpoint(0, 1, 4, :up),
    sample(1),
    end(0, 1, 5, :up),
  ])
  expect samples(damaged(log, [60])) == "1:1 1:3 1:4 1:5"
  expect samples(damaged(log, [60, 140])) == "1:1 1:2?56 1:3?56 1:5"
  expect samples(damaged(log, [140])) == "1:1 1:2 1:3 1:4 1:5"
  expect samples(damaged(log, [140, 196])) == "1:1 1:2 1:3 1:4 ?140"
  expect samples(damaged(log, [0])) == "1:1 1:2 1:3 1:4 1:5"
  expect samples(damaged(log, [0, 140])) == "?0 ?0 ?0 ?0 1:5"
  expect samples(concat([log[..56], log[84..]])) == "1:1 1:3 1:4 1:5"
  expect samples(concat([log[..56], log[84..140], log[168..]])) == "1:1 1:2?56 1:3?56 1:5"
  expect samples(concat([log[..56], "stray", log[56..]])) == "1:1 1:2 1:3 1:4 1:5"
}

test "an estimate doesn't run on into the mileposts that a lost equation skips" {
  log = log_of([
    start(2, 190, :up),
    sample(8),
    crossing(2, skip, :up),
    sample(6),
    sample(8),
    checkpoint(0, 3, 264, :up),
    sample(8),
    end(0, 3, 272, :up),
  ])
  expect samples(damaged(log, [56])) == "2:198 3:256 3:264 3:272"
  expect samples(damaged(log, [56, 140])) == "2:198 ?56 ?56 3:272"
}

test "a sample isn't counted from another run's end, even if its number fits" {
  first = log_of([start(1, 0, :up), end(5, 1, 5, :up)])
  second = log_of([start(1, 50, :up), sample(0), sample(5)])
  expect samples(concat([first, damaged(second, [0, 28])])) == "?56"
}

test "a lost reversal puts what follows in doubt, unless it leads to a fix" {
  log = log_of([start(1, 0, :up), sample(5), reversal(0, :down), sample(2), end(0, 1, 3, :down)])
  expect samples(damaged(log, [56])) == "1:5 1:3"
  expect samples(damaged(log, [56, 112])) == "1:5 ?56"
}

fn contradictions(log: [u8]) -> List<Text> {
  entries = scanning.find_entries(log)
  locate(entries).contradictions.map(found => found.message())
}

test "a fix that disagrees puts both its sides in doubt, and no more" {
  log = log_of([
    start(1, 0, :up),
    sample(1),
    checkpoint(0, 1, 1, :up),
    sample(1),
    checkpoint(0, 1, 3, :up),
    sample(1),
    checkpoint(0, 1, 4, :up),
    sample(1),
    end(0, 1, 5, :up),
  ])
  expect samples(log) == "1:1 1:2?112 1:4?112 1:5"
  expect contradictions(log) == [
    "byte 112: this record gives section 1 milepost 0.00003 going up, "
      + "but those before it lead to section 1 milepost 0.00002 going up",
  ]
}

test "an equation that disagrees puts all in doubt back to the last equation or break" {
  log = log_of([
    start(1, 98, :up),
    sample(1),
    crossing(1, repeat, :up),
    sample(1),
    checkpoint(0, 2, 91, :up),
    sample(1),
    checkpoint(0, 2, 92, :up),
    sample(1),
    start(2, 93, :up),  // This is taken as a checkpoint.
    each(crossing(1, skip, :up), crossing(107, skip, :down)),
  ])
  expect samples(log) == "1:99 ?252 ?252 ?252"

  // The doubt takes in the fix that it stops at, so nothing is counted back from that.
  expect samples(damaged(log, [0])) == "?0 ?252 ?252 ?252"
  expect samples(damaged(log, [112])) == "1:99 2:91 ?112 ?252"
}

test "the doubt from a fix that's ruled out goes past a contradiction, which keeps its own rows" {
  log = log_of([
    start(3, 251, :down),
    sample(0),
    crossing(1, skip, :down),
    sample(1),
    checkpoint(0, 2, 199, :down),
    sample(1),
    checkpoint(0, 2, 190, :down),
    checkpoint(0, 2, 190, :down),
    sample(1),
    each(checkpoint(0, 2, 200, :down), end(0, 2, 200, :down), start(3, 249, :down)),
  ])
  expect samples(log) == "3:251 ?252 ?168 ?252"
}

test "the doubt from a conflicting equation stops at a checkpoint" {
  log = log_of([
    start(2, 195, :up),
    sample(1),
    checkpoint(0, 2, 196, :up),
    sample(1),
    crossing(each(3, 9), skip, :up),
    crossing(0, Equation { ..skip, ahead: 251 }, :up),
  ])
  expect samples(log) == "2:196 ?112"
}

test "an equation that was never recorded shows at the next fix" {
  log = log_of([start(2, 195, :up), sample(10), end(0, 3, 255, :up)])
  expect samples(log) == "?56" and contradictions(log).size == 1
}

test "a fix that disagrees only in its direction" {
  log = log_of([start(1, 0, :up), sample(1), end(0, 1, 1, :down)])
  expect samples(log) == "?56" and contradictions(log).size == 1
}

test "a start at a skipped milepost isn't believed" {
  log = log_of([
    start(2, 220, :down),
    sample(0),
    reversal(30, :up),
    crossing(10, skip, :up),
    sample(1),
    end(0, 3, 251, :up),
  ])
  expect samples(log) == "?0 3:251"
  expect contradictions(log)
    == ["byte 0: this record gives section 2 milepost 0.00220, which an equation rules out"]
}

test "neither version of a conflicting equation is believed" {
  log = log_of([
    start(2, 195, :up),
    sample(1),
    crossing(4, skip, :up),
    sample(1),
    reversal(0, :down),
    crossing(1, Equation { ..skip, back: 201 }, :down),
    sample(1),
    end(0, 2, 200, :down),
  ])
  expect samples(log) == "?56 ?56 ?140"
  expect contradictions(log)
    == [56, 140].map(at => "byte {at}: this equation, at the end of section 2, contradicts another")
}

test "a sample that any version of an equation rules out names the first record of them all" {
  versions = rivals([skip, Equation { section: 2, back: 199, ahead: 251 }])
  below = log_of([start(2, 198, :up), sample(0), sample(1), sample(1)])
  above = log_of([start(3, 251, :down), sample(0), sample(1), sample(1)])
  expect samples(below + versions) == "2:198 ?112 ?112"
  expect samples(versions + above) == "3:251 ?0 ?0"
}

test "a sample that two equations rule out names the earlier" {
  early = Equation { ..skip, back: 89 }
  log = log_of([start(2, 88, :up), sample(0), sample(1), sample(1)])
  expect samples(log + rivals([repeat, early])) == "?112 ?112 ?140"
  expect samples(log + rivals([early, repeat])) == "?140 ?112 ?112"
}

test "a sample that's ruled out keeps any doubt of its own, and changes no other's estimate" {
  log = log_of([
    start(2, 197, :up),
    sample(0),
    sample(0),  // This is lost.
    sample(2),
    sample(1),
    reversal(0, :down),  // So is this.
    sample(2),           // This is counted back, and is all that shows track for the estimates.
    checkpoint(5, 2, 197, :down),
  ])
  hurt = damaged(log, [56, 140])
  expect samples(hurt) == "2:197 2:199?56 2:200?56 2:202"
  expect samples(hurt + rivals([skip, Equation { ..skip, ahead: 251 }]))
    == "2:197 2:199?56 ?56 ?224"
}

test "a reversal that changes nothing means that another went unrecorded" {
  log = log_of([start(1, 0, :up), sample(5), reversal(2, :up), sample(2), end(0, 1, 5, :up)])
  expect samples(log) == "1:5?56 ?56"
  expect contradictions(log)
    == ["byte 56: this reversal is to the direction that the vehicle already had"]
}

test "counting back follows an equation whose crossing the recorder left out" {
  log = log_of([
    start(3, 255, :down),
    sample(0),
    sample(10),
    reversal(0, :up),
    sample(2),
    crossing(3, skip, :up),
    end(0, 3, 250, :up),
  ])
  expect samples(damaged(log, [0])) == "3:255 2:195 2:197"
}

test "counting back to an equation's own spot gives the higher section" {
  down = log_of([start(3, 250, :down), sample(0), crossing(0, skip, :down), end(1, 2, 199, :down)])
  expect samples(damaged(down, [0])) == "3:250"

  up = log_of([
    start(2, 199, :up),
    sample(0),
    crossing(1, skip, :up),
    sample(0),
    end(1, 3, 251, :up),
  ])
  expect samples(damaged(up, [0])) == "2:199 3:250"
  expect samples(damaged(up, [56])) == "2:199 3:250"
}

test "counting back goes past stray bytes, and stops at every kind of break" {
  log = log_of([start(1, 0, :up), sample(1), sample(1), sample(1), end(1, 1, 4, :up)])
  expect samples(concat([log[28..84], "stray", log[84..]])) == "1:1 1:2 1:3"
  expect samples(concat([log[28..84], log[56..]])) == "?0 ?0 1:2 1:3"
  expect samples(log_of([sample(1), end(1, 1, 4, :up)])) == "1:3"
  expect samples(log_of([sample(1), start(1, 4, :up)])) == "1:4"

  goes_on = log_of([start(1, 0, :up), end(1, 1, 1, :up), sample(1), end(1, 1, 51, :up)])
  expect samples(goes_on) == "1:50" and contradictions(goes_on).is_empty()
}

test "a reversal that's counted back shows track for an estimate" {
  log = log_of([
    start(1, 0, :up),
    sample(1),
    sample(5),
    sample(1),
    reversal(2, :down),
    end(9, 1, 0, :down),
  ])
  expect samples(damaged(log, [28, 84])) == "1:5?28"
}

test "a row whose doubt names a contradiction isn't counted back, even after a break" {
  log = log_of([
    start(1, 0, :up),
    checkpoint(1, 1, 2, :up),
    sample(1),
    sample(1),
    sample(1),
    end(1, 1, 6, :up),
  ])
  expect samples(log) == "?28 ?28 ?28"
  expect samples(damaged(log, [84])) == "?28 ?28"
}

test "nothing is counted back from a fix that's in doubt" {
  ruled_out = log_of([sample(0), checkpoint(1, 2, 220, :up), crossing(1, skip, :up)])
  expect samples(ruled_out) == "?0" and contradictions(ruled_out).size == 1

  // The doubt reaches back to the first checkpoint, unless a fix or a break comes between.
  later = each(checkpoint(1, 1, 9, :up), reversal(1, :up))
  first = checkpoint(1, 1, 5, :up)
  expect samples(log_of([sample(0), first, later])) == "?0"
  expect samples(log_of([sample(0), first, checkpoint(1, 1, 6, :up), later])) == "1:4"
  expect samples(damaged(log_of([sample(0), first, sample(1), later]), [56])) == "1:4"
}

test "reversals that disagree keep their whole stretch from being counted back" {
  (first, second, last) = (each(Direction.all), each(Direction.all), each(Direction.all))
  log = log_of([
    reversal(1, first),
    sample(1),
    reversal(2, second),
    sample(4),
    checkpoint(8, 1, 100, last),
    sample(0),
  ])
  expect contradictions(log).is_empty()
  expect samples(log) == match (first, second, last) {
    (:down, :up, :up) => "1:90 1:92 1:100"
    (:up, :down, :down) => "1:110 1:108 1:100"
    else => "?0 ?0 1:100"
  }
}

fn check_is_faithful(railroad: Line, entries: [Entry], truth: [Pose]) {
  tested claim is_faithful(railroad, entries, truth)
}

// The proof about faithful logs would say nothing if real logs weren't.
test "the model's logs are faithful, whichever records are left" (trip: Trip, lost: Set<u8>) {
  track = trip.track()
  var equations = List<Equation>(), entries = List<Entry>(), truth = List<Pose>()
  for section in 1..trip.sections.size { equations.push(trip.equation_ending(section)) }
  for number, logged in trip.make().records {
    if lost.has(u8.wrap(number)) { continue }
    record = Record { number: u32(number), rolled: logged.step.rolled, event: logged.step.event }
    spot = track[logged.spot]
    place = Place { section: spot.section, milepost: spot.milepost }
    entries.push(Entry { at: 28 * number, record })
    truth.push(Pose { place, direction: logged.direction })
  }

  check_is_faithful(Line.of(equations), entries, truth)
}
