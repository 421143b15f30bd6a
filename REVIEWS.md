# Reviews

## 2027-01-06, at 117c40d
**No bug found.**

### Tried on the built program
- 10,000 random runs, compared with a separate model of the real track: every certain place, and every cell of `defects --margin`. They had reversals at equations, one-tick sections, the extremes of sections, mileposts and cant, and records that were lost, torn, spoiled, repeated or out of order. All agreed, and no estimate was a skipped milepost.
- 10,000 logs of intact but senseless records, with extreme numbers. Nothing crashed, and `decode` and `defects --margin` gave the same messages and exit code.
- A log that's cut short at each byte, joined to itself, or replaced while in use. An empty file, a plan and the program's own CSV as the log.
- Links, named pipes and odd file names, `--out` naming the input in several ways, a run that's stopped partway, and two runs with one `--out`.
- Odd and huge numbers as options, and plans with CR LF, tabs and a byte-order mark.
- 1,000 miles, which took 2 s, or up to 4 s with 20,000 reversals, and 6 s with every third record spoiled. None took over 660 MB.

### Gaps for the owner to decide
README.md or NOTES.md names each of these, so they aren't counted as bugs. Each was seen, and could hurt a user. The worst come first.

1. **A wrong start leaves rows certain, even after an equation shows that the count is off.** A run begins at 10.0, but its start says 9.0, and its checkpoints count on from that. At the equation 10.5 = 12 the contradiction is reported, with exit code 1, but the doubt only reaches back to the last checkpoint. The samples from 10.0 and 10.2 stay `certain` at 9.0 and 9.2. Should a checkpoint stop the doubt, when it only repeats the recorder's own count?
2. **Other faults of the recorder give certain rows at the wrong place.** With the equation 10.5 = 12:
   - If the recorder doesn't know of it, a sample is `certain` at the skipped 10.6, with exit code 0. Nothing in that log could show it.
   - Going down, if a checkpoint follows the equation's record at its spot, and that record and the end are lost, a sample from 10.4 is `certain` at the skipped 11.9.
   - Going down, if a sample follows that record at its spot, and the record is lost, it's `certain` at section 1, 10.5, and not at section 2, 12.0.
3. **A work limit can fall short of the margin without a word.** Take the plan `equation 7.05 7.02`, `start 1 7 up`, `roll 0.1`. `defects --tight 56.35 --margin 0.01` begins the work at 7.00280, 53 feet before the defect. If the log is made with `--damage 28 --damage 1700`, it begins at 7.01200, which is 4 feet before. The damage is reported, but the row looks like any other. On README.md's undamaged demo.tg, `--cant 2.5 --margin 0.09` gives no margin at all, with exit code 0. The ticket asks for "as much of it as you can", and that track is known to be real. This is the open question in NOTES.md.
4. **One lost record can hide a twist.** Two samples a foot apart have cants of 0 and 3 inches, with a checkpoint between them. `--twist 1` lists the defect. If just the checkpoint is lost, the loss is reported, but no defect is listed, though both samples are intact and certain.
5. **Two runs in one file can be placed on each other's track.**
   - A run from milepost 10 is written over an older one from 50, which has no end, and is cut off after three samples. The old samples from 50.3 to 51 are `certain` at 10.3 to 11. Only the missing end is reported.
   - A log of a line with the equation 10.5 = 12 is joined to one of a line without it, which has lost its end. The second's samples from 10.5 and 10.6 are `certain` at 12.0 and 12.1. Only the join and the missing end are reported.
6. **`--out` can destroy a log that comes through a pipe.** `zcat run.gz | trackgeo decode - --out run.gz` replaces the log with its CSV. So does `cat a.tg b.tg | trackgeo decode - --out a.tg`, which README.md's warning doesn't plainly cover.
7. **An estimate can be miles off.** With seven records lost at a sample a mile, a sample from milepost 8 is shown at 1. It is marked `uncertain`.
