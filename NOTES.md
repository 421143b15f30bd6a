# Notes

## Open questions
- **Does the railroad number its sections?** Two places that share a milepost are told apart by a section number, which goes up by one at each equation. The log has to carry the line's own numbers, or two runs would label the same track differently.
- **Does "indexed by milepost" mean sorted?** It's taken to mean so. `--order log` gives the order of measuring.
- **Should an uncertain sample still get a milepost?** It gets an estimate, but only on track that the log shows to exist. Otherwise the cell is empty, since the lost record may have been an equation, and the estimate a skipped milepost.

## Rules that must always hold
1. A sample that's marked certain is where it was really measured, however often the vehicle reversed or crossed an equation.
2. No sample gets a skipped milepost, not even as an estimate.
3. Two different places never get the same section and milepost, and one place never gets two.
4. Every damaged or missing record is reported by its byte position.
5. A location that depends on a damaged or missing record is marked uncertain, and damage makes no other location uncertain.
6. Every intact sample gets exactly one row, with the gauge and cant that were measured.
