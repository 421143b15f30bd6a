# Notes

## Rules that must always hold
1. A sample that's marked certain is where it was really measured, whether it was counted on or back, and however often the vehicle reversed or crossed an equation.
2. No sample gets a skipped milepost, or any other place that an intact equation's record rules out. That holds even for an estimate, and even if another record contradicts the equation.
3. Two different places never get the same certain section and milepost, and one place never gets two.
4. Every damaged or missing record is reported by its byte position.
5. Unless records contradict each other, a sample is uncertain exactly when no unbroken series of records joins it to a fix, before or after it.
6. Every intact sample gets exactly one row, with the gauge and cant that were measured.
7. Every sample that's over a limit, certain or not, is counted in exactly one defect of that kind, and no other sample is. For twist, that includes both of any two certain samples that are within the base along known rails, and whose cants differ by more than the limit.
8. Every place in the list of defects, work limits included, is where a certain sample was really measured, and a certain defect's length is the true distance along the rails, whatever mileposts are skipped or used twice.
9. A certain defect's work limits take in the whole defect, and reach no further than the margin from either end. Its row says how far they do reach. The margin changes no other cell, no message about the log and no exit code.
10. A 1,000-mile log takes seconds, whatever its passes, contradictions, base or margin.

## Other rules
These add to README.md, which defines their terms.
- The certain locations that decide whether an estimate is shown are those of all kinds of record, including a reversal that's counted back. A sample that was counted to a certain place, and lost it because an equation rules it out, is still among them.
- Samples that are counted from one fix are certain, even if no other fix confirms them.
- Neighboring damaged records are reported as one stretch: its first byte, its size, and the number of records lost, if a later record shows that.
- A jump in the numbers is only called a loss if none of the skipped numbers is anywhere in the file. Otherwise the message gives the record that's there and the one that should be, as it does for a loss from one of two joined logs. A jump from an end record is reported as a log that goes on after its end.
- Stray bytes between two consecutive records are reported, but put no location in doubt. Nor does a missing end record.
- Records don't share bytes. If a record loses its last byte, and that was a `T` like the next one's first, it's the next one that's reported lost. The file would be the same either way.
- A start record in the middle of a run is taken as a checkpoint, if its number fits.
- A record whose number is out of order is reported and still decoded, so a repeated sample gets a second row.
- A file holds runs on one line only. Two logs that are joined are both decoded, with a report at the join, even if the second's first number follows on from the first's end record.
- An intact record is reported as a contradiction if it's a fix that disagrees with the distances before it, a fix at a milepost that an equation rules out, an equation that conflicts with another, or a reversal that changes nothing.
- A fix or a reversal is only compared with a certain location that was counted on from the fix before. So the first fix after damage or a contradiction is believed, unless the equations contradict it.
- Two equations conflict if they differ and end the same section, or leave no length to the section between them. Neither is then used for counting, whatever order they come in. Nor is either compared with the count, so it's never a miscount, and its doubt stops at the fix before.
- A sample whose place an equation's record rules out keeps any `problem_byte` that it had. Otherwise it gets that of the first record of any version of that equation, even a version that allows the place, and the earlier if two equations rule it out.
- A location that's in doubt for several reasons gives the first of them as its `problem_byte`.
- Estimates after a fix that an equation rules out are counted as if the vehicle had rolled that far past the equation.
- If the recorder leaves out one crossing of an equation but records another, samples are still placed correctly, and nothing is reported.
- In track order, passes over one spot keep the log's order, and rows with no milepost come last.
- A repeated sample begins a new pass, so for twist it's only compared with those before it if they're certain and it is too. Stray bytes don't end a pass, and nor does a contradiction, unless it's a reversal. So the samples of one pass are still compared across a contradicted equation.
- Two certain defects tie if they begin at the same place, whichever passes measured them there.
- Limits, `--base`, `--join` and `--margin` are judged by their value, as `--spacing` is, so `56.5000` counts as having one decimal. `--tight` may equal `--wide`, and `--base` has no effect without `--twist`.
- A file with no intact record is refused with exit code 2, and no CSV is written.
- `--out` replaces its file all at once or not at all, and may not name the input file. Nor may it name a file that begins or ends with all the bytes that were read, such as the source of a pipe, standard input that was partly read already, or a copy of the log.
- `generate` takes its first sample at the start, and its made-up readings depend only on the spot's distance from there. It refuses a `--damage` that's past the end of the log.
