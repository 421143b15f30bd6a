# Notes

## Open questions
- **Does the real recorder write an equation last, going down?** FORMAT.md asks for no other record between an equation's and the crossing. If a checkpoint came between them and the equation's record were lost, samples would be marked certain at skipped mileposts, unless the next fix came with no more records lost. Nothing warns of such a recorder. The decoder could report one from its intact crossings, but then its undamaged logs would exit with 1.
- **Should samples that no later fix confirms be certain?** They are: those between a fix and the next lost record, or the end of a log that's cut short. So the faults under "What can go unnoticed" in README.md can give wrong certain rows there. Marking them uncertain would stop that, but would put up to a checkpoint's worth of good samples in doubt before each loss, against rule 5.
- **Should samples after a loss be counted back from the next fix?** They're counted on from the fix before, so each estimate is off by the distance that was lost: two miles, for 10,000 records at the usual spacing. Counting back would place the samples after the last loss exactly.
- **Can one file hold runs on different lines?** It's taken not to, and a log doesn't name its line. If it can, each run needs its own equations, and the CSV a column for the line.
- **Does the railroad number its sections?** Two places that share a milepost are told apart by a section number, which goes up by one at each equation. The log has to carry the line's own numbers, or two runs would label the same track differently.
- **Does "indexed by milepost" mean sorted?** It's taken to mean so. `--order log` gives the order of measuring.
- **Should an uncertain sample still get a milepost?** It gets an estimate, but only on track that the log shows to exist, between two certain locations of one section. Otherwise the cell is empty, since the lost record may have been an equation, and the estimate a skipped milepost.

## Rules that must always hold
1. A sample that's marked certain is where it was really measured, however often the vehicle reversed or crossed an equation.
2. No sample gets a skipped milepost, not even as an estimate.
3. Two different places never get the same certain section and milepost, and one place never gets two.
4. Every damaged or missing record is reported by its byte position.
5. A location that depends on a damaged or missing record is marked uncertain, and damage makes no other location uncertain.
6. Every intact sample gets exactly one row, with the gauge and cant that were measured.

## Other rules
- Neighboring damaged records are reported as one stretch: its first byte, its size, and the number of records lost, if a later record shows that.
- A jump in the numbers is only called a loss if none of the skipped numbers is anywhere in the file. Otherwise the message gives the record that's there and the one that should be, as it does for a loss from one of two joined logs. A jump from an end record is reported as a log that goes on after its end.
- Stray bytes between two consecutive records are reported, but put no location in doubt. Nor does a missing end record.
- Records don't share bytes. If a record loses its last byte, and that was a `T` like the next one's first, it's the next one that's reported lost. The file would be the same either way.
- A start record in the middle of a run is taken as a checkpoint, if its number fits.
- A record whose number is out of order is reported and still decoded, and locations are uncertain from there to the next fix. So a repeated sample gets a second row.
- A file is taken to be about one line. Two logs that are joined are both decoded, with a report at the join. Nothing is counted on from an end record, even if the next record's number fits.
- An intact record is reported as a contradiction if it's a fix that disagrees with the distances before it, a fix at a milepost that an equation rules out, an equation that conflicts with another, or a reversal that changes nothing. Locations are then uncertain back to the fix or lost record before it, and on to the next fix.
- A fix or a reversal is only compared with a location that's certain. So the first fix after damage or a contradiction is believed, unless the equations contradict it.
- Two equations conflict if they differ and end the same section, or leave no length to the section between them. Neither is then used, whatever order they come in.
- A location that's in doubt for several reasons gives the first of them as its `problem_byte`.
- Estimates after a fix that an equation rules out are counted as if the vehicle had rolled that far past the equation.
- If the recorder leaves out one crossing of an equation but records another, samples are still placed correctly, and nothing is reported.
- In track order, passes over one spot keep the log's order, and rows with no milepost come last.
- A file with no intact record is refused with exit code 2, and no CSV is written.
- `--out` replaces its file all at once or not at all, and may not name the input file. Nor may it name a file that begins with all the bytes that were read, such as the source of a pipe, or a copy of the log.
- `generate` takes its first sample at the start, and its made-up readings depend only on the spot's distance from there. It refuses a `--damage` that's past the end of the log.
