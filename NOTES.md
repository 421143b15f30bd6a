# Notes

## Rules that must always hold
1. A sample that's marked certain is where it was really measured, whether it was counted on or back, and however often the vehicle reversed or crossed an equation.
2. No sample gets a skipped milepost, not even as an estimate.
3. Two different places never get the same certain section and milepost, and one place never gets two.
4. Every damaged or missing record is reported by its byte position.
5. Unless records contradict each other, a sample is uncertain exactly when no unbroken series of records joins it to a fix, before or after it.
6. Every intact sample gets exactly one row, with the gauge and cant that were measured.
7. Counting back changes nothing in how an undamaged log decodes, and makes it no slower.
8. Every sample that's over a limit, certain or not, is counted in exactly one defect of that kind, and no other sample is.
9. Every place in the list of defects, work limits included, is where a certain sample was really measured, and a certain defect's length is the true distance along the rails, whatever mileposts are skipped or used twice.
10. `decode` and `generate` do none of the work of finding defects, so it changes neither their answers nor their speed.
11. A certain defect's work limits take in the whole defect, and reach no further than the margin from either end. Its row says how far they do reach.
12. The margin changes no other cell, no message about the log and no exit code.
13. A 1,000-mile log takes seconds, whatever its passes, contradictions, base or margin.
14. Two certain samples within the base along known rails, whose cants differ by more than the limit, are both counted in a twist defect.
15. No row shows a place that any intact equation record rules out, even a contradicted one.

## Other rules
- A *break* is a record that's lost or out of order, a missing start, or an end record that the log goes on after. Nothing is counted across one, either on or back.
- Samples after a break are counted back from the next fix, of any kind, if an unbroken series of records leads to it. That goes through reversals and the known equations, and their rows are certain.
- Nothing is counted back from a fix that's in doubt, whether it's a contradiction or a later one's doubt reaches back to it. A row whose `problem_byte` names a contradiction is never counted back, even if a break lies between the two.
- If a reversal between a break and the next fix disagrees with the next reversal or with that fix, nothing in that stretch is counted back. The records contradict each other, but only the break is reported.
- An estimate is always counted on from the fix before. Counted-back locations, including a reversal's, are among the certain ones that decide whether it's shown.
- Samples that are counted from one fix are certain, even if no other fix confirms them.
- Neighboring damaged records are reported as one stretch: its first byte, its size, and the number of records lost, if a later record shows that.
- A jump in the numbers is only called a loss if none of the skipped numbers is anywhere in the file. Otherwise the message gives the record that's there and the one that should be, as it does for a loss from one of two joined logs. A jump from an end record is reported as a log that goes on after its end.
- Stray bytes between two consecutive records are reported, but put no location in doubt. Nor does a missing end record.
- Records don't share bytes. If a record loses its last byte, and that was a `T` like the next one's first, it's the next one that's reported lost. The file would be the same either way.
- A start record in the middle of a run is taken as a checkpoint, if its number fits.
- A record whose number is out of order is reported and still decoded, so a repeated sample gets a second row.
- A file holds runs on one line only. Two logs that are joined are both decoded, with a report at the join. Nothing is counted on from an end record, even if the next record's number fits.
- An intact record is reported as a contradiction if it's a fix that disagrees with the distances before it, a fix at a milepost that an equation rules out, an equation that conflicts with another, or a reversal that changes nothing. Locations are then uncertain back to the fix or lost record before it, and on to the next fix.
- If an equation's record disagrees with the count, in place or direction, or a fix is ruled out by an equation, the doubt reaches further back: past checkpoints and other contradictions, to the previous equation record (including it), the last break or the log's beginning, whichever is nearest. An equation that conflicts with another isn't compared with the count, so its doubt stops at the fix before.
- A fix or a reversal is only compared with a certain location that was counted on from the fix before. So the first fix after damage or a contradiction is believed, unless the equations contradict it.
- Two equations conflict if they differ and end the same section, or leave no length to the section between them. Neither is then used for counting, whatever order they come in.
- A sample whose place an equation's record rules out keeps any `problem_byte` that it had. Otherwise it gets that of the first record of any version of that equation, even a version that allows the place, and the earlier if two equations rule it out. This is decided last, so if its location was certain, it's still among those that decide whether another sample's estimate is shown.
- A location that's in doubt for several reasons gives the first of them as its `problem_byte`.
- Estimates after a fix that an equation rules out are counted as if the vehicle had rolled that far past the equation.
- If the recorder leaves out one crossing of an equation but records another, samples are still placed correctly, and nothing is reported.
- In track order, passes over one spot keep the log's order, and rows with no milepost come last.
- A record that's out of order begins a new pass, so a repeated sample is only compared with those before it for twist if they're certain and it is too. Stray bytes don't end a pass, and nor does a contradiction, unless it's a reversal. So the samples of one pass are still compared across a contradicted equation.
- Two certain defects tie if they begin at the same place, whichever passes measured them there.
- A work limit is the place of the furthest certain sample, from any pass, that's within the margin along the rails. It reaches over lost and uncertain samples, but never across an equation that's missing or contradicted. Each end is worked out alone, and a margin that's cut short shows only in its row's `margin_before_mi` or `margin_after_mi`.
- Limits, `--base`, `--join` and `--margin` are judged by their value, as `--spacing` is, so `56.5000` counts as having one decimal. `--tight` may equal `--wide`, and `--base` has no effect without `--twist`.
- A file with no intact record is refused with exit code 2, and no CSV is written.
- `--out` replaces its file all at once or not at all, and may not name the input file. Nor may it name a file that begins or ends with all the bytes that were read, such as the source of a pipe, standard input that was partly read already, or a copy of the log.
- `generate` takes its first sample at the start, and its made-up readings depend only on the spot's distance from there. It refuses a `--damage` that's past the end of the log.
