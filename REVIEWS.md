# Reviews

## 2027-01-06, at 117c40d
**No bug found.**

### Tried on the built program
- 10,000 random runs, compared with a separate model of the real track: every certain place, and every cell of `defects --margin`. They had reversals at equations, one-tick sections, the extremes of sections, mileposts and cant, and records that were lost, torn, spoiled, repeated or out of order. All agreed, and no estimate was a skipped milepost.
- 10,000 logs of intact but senseless records, with extreme numbers. Nothing crashed, and `decode` and `defects --margin` gave the same messages and exit code.
- A log that's cut short at each byte, joined to itself, or replaced while in use. An empty file, a plan and the program's own CSV as the log.
- Links, named pipes and odd file names, `--out` naming the input in several ways, a run that's stopped partway, and two runs with one `--out`.
- Odd and huge numbers as options, and plans with CR LF, tabs and a byte-order mark.
- 1,000 miles, which took 2 s, or up to 4 s with 20,000 reversals, and 6 s with every third record spoiled. None took over 660 MB.

### Gaps for the owner to decide
README.md or NOTES.md names each of these, so they aren't counted as bugs. Each was seen, and could hurt a user. The worst come first.

1. **A wrong start leaves rows certain, even after an equation shows that the count is off.** A run begins at 10.0, but its start says 9.0, and its checkpoints count on from that. At the equation 10.5 = 12 the contradiction is reported, with exit code 1, but the doubt only reaches back to the last checkpoint. The samples from 10.0 and 10.2 stay `certain` at 9.0 and 9.2. Should a checkpoint stop the doubt, when it only repeats the recorder's own count?
2. **Other faults of the recorder give certain rows at the wrong place.** With the equation 10.5 = 12:
   - If the recorder doesn't know of it, a sample is `certain` at the skipped 10.6, with exit code 0. Nothing in that log could show it.
   - Going down, if a checkpoint follows the equation's record at its spot, and that record and the end are lost, a sample from 10.4 is `certain` at the skipped 11.9.
   - Going down, if a sample follows that record at its spot, and the record is lost, it's `certain` at section 1, 10.5, and not at section 2, 12.0.
3. **A work limit can fall short of the margin without a word.** Take the plan `equation 7.05 7.02`, `start 1 7 up`, `roll 0.1`. `defects --tight 56.35 --margin 0.01` begins the work at 7.00280, 53 feet before the defect. If the log is made with `--damage 28 --damage 1700`, it begins at 7.01200, which is 4 feet before. The damage is reported, but the row looks like any other. On README.md's undamaged demo.tg, `--cant 2.5 --margin 0.09` gives no margin at all, with exit code 0. The ticket asks for "as much of it as you can", and that track is known to be real. This is the open question in NOTES.md.
4. **One lost record can hide a twist.** Two samples a foot apart have cants of 0 and 3 inches, with a checkpoint between them. `--twist 1` lists the defect. If just the checkpoint is lost, the loss is reported, but no defect is listed, though both samples are intact and certain.
5. **Two runs in one file can be placed on each other's track.**
   - A run from milepost 10 is written over an older one from 50, which has no end, and is cut off after three samples. The old samples from 50.3 to 51 are `certain` at 10.3 to 11. Only the missing end is reported.
   - A log of a line with the equation 10.5 = 12 is joined to one of a line without it, which has lost its end. The second's samples from 10.5 and 10.6 are `certain` at 12.0 and 12.1. Only the join and the missing end are reported.
6. **`--out` can destroy a log that comes through a pipe.** `zcat run.gz | trackgeo decode - --out run.gz` replaces the log with its CSV. So does `cat a.tg b.tg | trackgeo decode - --out a.tg`, which README.md's warning doesn't plainly cover.
7. **An estimate can be miles off.** With seven records lost at a sample a mile, a sample from milepost 8 is shown at 1. It is marked `uncertain`.

## 2027-01-06, at 7d9c39e
A second review, which looked where the first didn't. **One small bug found.**

### Tried on the built program
- `generate` on 5,000 random plans, compared with a separate recorder in every field but the made-up readings. `--damage` spoiled just the bytes named, however they were ordered or repeated.
- On 20 short runs that back through equations: every set of lost records, every swap and copy of a record, and bytes dropped, added or repeated at each position. In all 53,864 logs, the right rows were certain, at their true places, and no estimate was a skipped milepost.
- Output that can't be written, a file-size limit that's met partway, closed standard streams, slow and non-blocking pipes and sockets, `/dev/stdin` and `/dev/stdout` as names, and `..` after a linked folder. A failed `--out` left the old file whole.
- 1,000 miles with 100,000 equations (2 to 3 s), and the same with its sectors shuffled, copied in text mode, or with its records in reverse order (3 to 10 s). Five million samples at one spot (3 s), and five million copies of one record (9 s).
- 6,000 miles (22 s and 3.7 GB), and records beyond a 4 GiB hole, whose byte positions were right (14 s).

### Bug
1. **`--out` replaces the input file, if that's standard input and some of it has been read already.** Few users will meet this, but the log is lost. Here a script skips a label before README.md's demo.tg:

       { echo 'car 7'; cat demo.tg; } > run.tg
       { read -r label; trackgeo decode - --out run.tg; } < run.tg

   - **The right answer** is to refuse with exit code 2, and leave run.tg alone, as happens without the `read`. NOTES.md says that `--out` "may not name the input file". README.md only excepts a log that's changed in a pipe, and there's no pipe here.
   - **The program** replaced run.tg with the CSV, said nothing, and exited with 0.

### More gaps for the owner to decide
Each follows from README.md or NOTES.md, so they aren't counted as bugs. Each was seen, and the worst come first. The first review's seven are still open.

1. **A vehicle that rocks back hides a twist, in a clean log.** Two samples a foot apart have cants of 0 and 3 inches, and `--twist 1` lists the defect. If the vehicle backs one tick between them and goes on, nothing is listed, with exit code 0. A repeated checkpoint between them hides it too. Nor is there a warning when samples are too sparse to measure twist: on demo.tg, `--twist 0` lists nothing.
2. **A sector that's left from an older log can pass as part of this one.** Generate `start 1 10 up`, `roll 1`, and replace the 512 bytes from 43008 with the same bytes of `start 1 50 down`, `roll 1`. Eighteen samples from near 49.7 are `certain` at 10.30400 to 10.30740, and `--twist 1` lists a 6-inch twist that neither run has. Nothing is reported, and the exit code is 0. Of the log's 276 whole sectors, 65 pass like that, since no record says which run it's from. README.md warns of a cut "between two records", but here a cut up to 12 bytes into a sample leaves no mark either.
3. **One spoiled byte in an equation's record can take away the whole margin.** With the plan `equation 7.013 9`, `start 1 7 up`, `roll 0.03`, `defects --tight 56.35 --margin 0.01` ends the work at section 2, 9.00980. With `--damage 1848`, it ends at the defect itself, 7.01280. The damage is reported, but the row looks like any other.
4. **Work limits can end in the middle of the bad track.** With `start 1 7 up`, `roll 0.6`, `defects --cant 2.9 --join 0.01 --margin 0.005` lists a defect from 7.28900 to 7.31340. With `--damage 42510 --damage 45200`, both the defect and its work end at 7.30020. The other 70 feet are in an uncertain row with no place, and nothing says that the two rows adjoin.
5. **One lost sample can hide a reversal that the recorder left out.** A vehicle goes from 10.0 up to 10.2 and back to 9.9, with no record of turning. The end record shows the fault, and every row is uncertain. If the last sample is lost too, only that loss is reported, and the samples from 10.1 and 10.0 are `certain` at 10.3 and 10.4.
6. **A loss where two logs are joined reads like a harmless join.** Two whole logs give "record 0 is here, where record 13 should be". If the first has lost its last nine records, its end among them, the only message is "record 0 is here, where record 4 should be". Nothing says that a run was cut short.

## What the owner decided
The second review's bug is fixed, and so are the hidden twists and the wrong start (gaps 1 and 4 of the first review, and 1 of the second). A work limit can still fall short, but its row now gives the margins that it has (gap 3 of each). The other gaps are accepted limits.
