# trackgeo

A measuring vehicle rolls along a railroad and records *gauge*, the distance between the rails, and *cant*, the height of one rail above the other. trackgeo turns its binary log into CSV by milepost, and lists the track's defects for a repair crew.

The hard part is saying where each sample was taken. The vehicle may back up, the log may be damaged, and at a chainage *equation* the line's numbering jumps, so that some mileposts are skipped or used twice. trackgeo names a place by its milepost and its *section*, which is the stretch of line between two equations. When it can't be sure of a place, it marks the row `uncertain`.

## Try it
Build the program, make a sample log, and decode it. Run these from this folder:

    stet release -o out/trackgeo
    out/trackgeo generate examples/demo.plan --out demo.tg --spacing 0.1
    out/trackgeo decode demo.tg

```
section,milepost,location,direction,gauge_in,cant_in,byte,problem_byte
1,10.35000,certain,up,56.500,0.000,28,
1,10.45000,certain,up,56.442,0.997,56,
1,10.45000,certain,down,56.442,0.997,364,
2,10.45000,certain,up,56.393,2.007,112,
2,10.45000,certain,down,56.393,2.007,308,
2,10.45000,certain,up,56.393,2.007,448,
2,10.55000,certain,up,56.424,2.991,140,
2,10.55000,certain,down,56.424,2.991,280,
3,12.05000,certain,up,56.495,2.013,196,
```

Each row is one sample. The vehicle reversed twice, so it measured some spots more than once. This line has two places called 10.45, so **always give a crew the section along with the milepost.**

Now list the track whose gauge is under 56.45 inches, or whose cant is over 2.5. Bad samples that are within 0.1 mile of each other make one defect:

    out/trackgeo defects demo.tg --tight 56.45 --cant 2.5 --join 0.1

```
kind,location,from_section,from_milepost,to_section,to_milepost,length_mi,samples,worst_in,worst_section,worst_milepost,byte,problem_byte
tight,certain,1,10.45000,2,10.55000,0.20000,7,56.393,2,10.45000,112,
cant,certain,2,10.55000,2,10.55000,0.00000,2,2.991,2,10.55000,140,
```

The tight track runs from 10.45 to 10.55 and is 0.2 mile long, since a tenth of a mile is numbered twice there. Its seven samples come from three passes.

## What's proved
These hold on the real railroad, whichever of the log's records are lost or repeated:
- A location that's marked certain is where the vehicle really was, going the way it really went.
- A location is uncertain exactly when no unbroken series of records joins it to one that states the location in full, before or after it. Damage is never reported as records that contradict each other.
- No sample gets a skipped milepost, even as an estimate, and even if every record of that equation is lost.
- Two certain rows have the same section and milepost exactly when they were measured at the same spot.
- Every place in the list of defects is where a certain sample was really measured, and a certain defect's length is the true distance along the rails between its ends.
- If you ask for [work limits](#work-limits) around the defects, those are such places too. They take in all of a certain defect, and reach no further than your margin from either end. They may fall short of it, and the row gives the true distances.

Those proofs assume three things, and [What can go unnoticed](#what-can-go-unnoticed) says what happens otherwise:
- The recorder follows [FORMAT.md](FORMAT.md), which defines the log, and **every location, distance, direction and equation that it writes is true.** A wrong starting milepost or a slipping wheel isn't covered.
- A record with a right checksum is as it was written.
- Two neighboring records with consecutive numbers were written one after the other, unless the first ends a log.

For any log at all, it's also proved that every gap in it is reported by its byte position, that every intact sample gets one row, and that every sample that's over a limit is counted in exactly one defect of that kind. [More on the proofs and tests](#more-on-the-proofs-and-tests) has the rest. The proofs are about runs that finish, and don't rule out a crash or running out of memory.

## What's only tested
The proofs begin once the options and the log's bytes have been read. They end once the CSV's lines, the list of problems and the exit code are decided. So these are only tested:
- The options, their defaults and the input are read correctly, and a usable log is never refused.
- The CSV reaches its file or standard output, and `--out` doesn't replace the input.
- Messages are worded rightly, no damage is listed twice, and exit codes 2 and 3 are given when they should be.
- Records are laid out as FORMAT.md says.
- `generate` makes the log that its plan describes.

## Decoding
`trackgeo decode LOG [--out FILE] [--order track|log]` writes a row for each intact sample. LOG may be `-` for standard input. Rows are sorted along the track, by section and then milepost, unless you ask for the log's order.

| Column | Holds |
|-|-|
| section | The stretch of line between two equations. The number goes up by one at each |
| milepost | Miles, to five decimals |
| location | `certain` or `uncertain` |
| direction | `up` if the vehicle was moving toward higher mileposts, or else `down` |
| gauge_in, cant_in | Inches. Cant is positive when the left rail is higher, looking up the line |
| byte | Where the sample's record begins in the log, counting from 0 |
| problem_byte | For an uncertain location, the position of the problem that caused the doubt |

The exit code is 0 for a clean log, 1 if it had problems but the CSV was written, 2 for a wrong option or input that can't be used, and 3 if the output couldn't be written. The whole log is held in memory: 1,000 miles at a sample a foot takes about a second and 630 MB.

## Listing defects
`trackgeo defects LOG [--out FILE]` writes a row for each stretch of track that's over a limit. It reads the log, reports damage, treats `--out` and exits just as `decode` does. Finding defects doesn't change the exit code.

Only the kinds that are given are checked, and a sample that's exactly at a limit isn't over it.

| Option | Means |
|-|-|
| `--wide INCHES` | A sample is over the limit if its gauge is above this |
| `--tight INCHES` | Its gauge is below this |
| `--cant INCHES` | Its cant, ignoring the sign, is above this |
| `--twist INCHES` | Its *twist*, the change in cant over a short distance, is above this |
| `--base MILES` | The *base*: the distance over which twist is measured. The default is 0.01174, about 62 feet |
| `--join MILES` | The *reach*: how far apart two neighbors in one defect may be. The default is 0.001. For twist, the reach is the base if that's greater |

Inches have at most three decimals, miles at most five, and none may be negative. A bad value, no limit at all, or `--tight` above `--wide` is refused with exit code 2.

A *pass* is a series of records with no reversal among them, and no [break](#damage-and-doubt), such as a lost record. It runs on through equations, and may hold uncertain samples. A sample's twist is the largest difference between its cant and that of any of these samples, or 0 if there are none:
- Those of its pass that are no more than the base before or after it, by the distance rolled.
- If it's certain, the certain ones of every pass that are no more than the base from it along the rails. That never reaches across an equation that's missing from the log, or that another contradicts.

So **passes that disagree about cant show as twist,** even at a single spot. An uncertain sample is only compared within its pass, so track that twists beside one, at a break or a reversal, can be missing from the list. So can track that twists at a lost equation.

Each kind is grouped separately:
- Certain samples that are over the limit are taken from all passes, in track order. Neighbors belong to one defect if they're within reach along the rails. So a defect can span equations, but never one that's missing from the log or that another contradicts.
- Uncertain ones never join certain ones. They're taken in the log's order, and neighbors belong to one defect if they're in one pass, and within reach by the distance rolled.

| Column | Holds |
|-|-|
| kind | `wide`, `tight`, `cant` or `twist` |
| location | `certain` or `uncertain`. An uncertain defect has no sections or mileposts, since an estimate can be miles off |
| from_section, from_milepost, to_section, to_milepost | Its first and last samples, in track order |
| length_mi | The distance between its end samples, measured as for grouping |
| samples | How many of its samples are over the limit. A repeated record counts again |
| worst_in | The gauge, signed cant or twist of the sample that's furthest over the limit. A tie goes to the first in the log |
| worst_section, worst_milepost, byte, problem_byte | That sample's place, byte and problem, as `decode` gives them |

Certain defects come first, in the order that they begin along the track, and uncertain ones follow by `byte`. Ties go by kind, in the order above. 1,000 miles takes about two seconds and 500 to 800 MB, whatever the passes, the base and the reach. Limits that give ten million rows take under ten seconds and 1.4 GB.

### Work limits
A crew's order covers a margin at each end of the bad track. `--margin MILES` adds six cells to the header and to every row, which say where the work begins and ends, and how much margin that gives:

    out/trackgeo defects demo.tg --tight 56.45 --cant 2.5 --join 0.1 --margin 0.2

```
kind,location,from_section,from_milepost,to_section,to_milepost,length_mi,samples,worst_in,worst_section,worst_milepost,byte,problem_byte,work_from_section,work_from_milepost,work_to_section,work_to_milepost,margin_before_mi,margin_after_mi
tight,certain,1,10.45000,2,10.55000,0.20000,7,56.393,2,10.45000,112,,1,10.35000,3,12.05000,0.10000,0.10000
cant,certain,2,10.55000,2,10.55000,0.00000,2,2.991,2,10.55000,140,,1,10.45000,3,12.05000,0.20000,0.10000
```

The work begins up to the margin before the defect, and ends up to the margin after it. That's measured along the rails, so the cant's limits begin at 10.45 in section 1, which is 0.2 mile before 10.55 in section 2.

Like every place in the list, a work limit is where a certain sample was measured. It's the furthest one, from any pass, that's within the margin, even if lost or uncertain samples lie between. Each end is worked out alone. `margin_before_mi` is the distance along the rails from the work's beginning to the defect's, and `margin_after_mi` is that from the defect's end to the work's. Check them, since **a work limit can fall short of the margin**, and nothing else says so:
- It stops at the last sample, since the log says nothing of the track beyond. The other three limits above are only 0.1 mile from their defects for that reason.
- It doesn't cross an equation that's missing from the log, or that another contradicts.
- If the margin ends between two certain samples, the limit is the one on the defect's side. At a sample a foot that costs less than a foot, but it costs more where samples are sparse, lost or uncertain.

With `--margin 0` the limits are the defect's own ends, and an uncertain defect leaves all six cells empty. The margin doesn't group defects, so two whose limits overlap keep their own rows and their order. Its value is read as that of `--join` is, and one of the four limits still has to be given. On 1,000 miles it adds about half a second and up to 150 MB, whatever its size, or about three seconds for ten million rows.

## Damage and doubt
This spoils one byte of the sample log, and decodes what's left:

    out/trackgeo generate examples/demo.plan --out bad.tg --spacing 0.1 --damage 120
    out/trackgeo decode bad.tg --out bad.csv

```
trackgeo: bad.tg: byte 112: damaged: 28 bytes can't be read
trackgeo: bad.tg: byte 112: 1 record is lost
```

Problems go to standard error, and the exit code is 1 even if every row is certain, as it is here.

A *fix* is a record that states the location in full: a start, a checkpoint, an equation or an end. Each sample is placed by *counting on* from the fix before it, which means adding up the distances rolled. That goes through the *known* equations, which are those that an intact record gives and no other contradicts. Three things can leave a sample uncertain.

**A break** is a record that's lost or out of order, a missing start, or an end that the log goes on after. Nothing is counted across one. The samples after a break are *counted back* from the next fix instead, through any reversals and known equations, and are certain too. They stay uncertain if:
- No fix follows them, or another break comes before it. Add `--damage 170` above to see this.
- A reversal between the break and that fix disagrees with the next reversal, or with the fix. Only the break is reported then.
- That fix, or the sample itself, is in doubt because of a contradiction. A row whose `problem_byte` names a contradiction is never counted back, even if a break lies between the two.

**A contradiction** is an intact record that disagrees with the others, such as a checkpoint that isn't where the distances lead. [NOTES.md](NOTES.md) lists the kinds. Either side may be wrong, so the doubt reaches back to the fix or break before it, and on to the next fix.

The doubt reaches further back after a *miscount*, where an equation's record disagrees with the counted place or direction, or a fix is reported as ruled out by an equation. Checkpoints only repeat the recorder's own count, so this doubt passes over them, and over other contradictions. It stops at the previous equation's record, which it includes, or at the last break or the log's beginning if that's nearer.

**A place that's ruled out** is at or above an equation's back milepost in the section that it ends, or below its ahead milepost in the next. Any intact record of an equation rules those out, even one that another contradicts. A sample that's counted to such a place gets no section, milepost or direction.

Any other uncertain row shows an *estimate*, which is counted on from the fix before. That leaves out whatever the lost records said, so **an estimate can be miles off** after a long stretch of damage. The cells are empty unless the estimate lies between two certain locations of its section, whether counted on or back, as it could otherwise be a skipped milepost.

## Making sample logs
`trackgeo generate PLAN --out FILE` drives a simulated vehicle. `--spacing MILES` sets the distance between samples (0.0002, about a foot), `--checkpoint-every N` the samples between checkpoints (100), and each `--damage BYTE` spoils one byte. A plan has these lines, and `#` begins a comment:

| Line | Means |
|-|-|
| `equation BACK AHEAD` | The numbering jumps from BACK to AHEAD. List these first, in order up the line. The first ends section 1 |
| `start SECTION MILEPOST up` or `down` | Where the vehicle starts, and which way it goes |
| `roll MILES` | It rolls that far |
| `reverse` | It changes direction |

## What can go unnoticed
- Damage is detected by a CRC-32, which misses about one in four billion randomly spoiled records.
- **A wrong start** only shows against an equation, since checkpoints and the end count on from it. The same goes for a slipping wheel. Rows can stay certain at the wrong place if:
  - The run crosses no equation afterward. Nothing need be reported then, and the exit code can be 0.
  - A break comes before the next equation, or that equation's record is lost. Doubt doesn't reach back across a break.
  - That equation's record isn't compared with the count, because another equation contradicts it, or it's the first fix after a contradiction.
- The faults below are only caught if the next fix disagrees, and no break lies between it and the fix before. Otherwise their samples can be marked certain at the wrong place, which may be a skipped milepost. That includes samples that are counted back, since a break leaves no earlier fix to check them against.
  - The recorder leaves out an equation or a reversal, or gets a distance or a fix wrong.
  - It writes a checkpoint between an equation's record and the crossing, going down, and the equation's record is lost.
  - A log that has lost its end is joined to one that has lost its beginning, and their record numbers run on. They always do if a run was written over an older log, and was cut off between two records.
  - A sector that's left from an older log lies among this one's records, and its numbers fit.
  - Logs of two different lines are joined, so that one line's equations are applied to the other.
- If the recorder writes a sample between an equation's record and the crossing, going down, and every record of that equation is lost, the sample is counted back into the lower section. It's then marked certain at the equation's back milepost.
- The list of defects takes its places from the decoder, so those faults can put a defect in the wrong place or give it the wrong length.
- **Samples that are further apart than the base give no twist,** and there's no warning. The sample log has one every 0.1 mile, so `defects demo.tg --twist 0` lists nothing.
- **A certain defect and its work limits can end in the middle of bad track.** If damage leaves the rest of that track uncertain, the rest is in an uncertain row, which has no place. Nothing says that the two rows adjoin.
- **A run that's cut short where two logs are joined reads like a harmless join.** Both give a message such as "record 0 is here, where record 4 should be", and nothing says that the first run has lost its end.
- **`--out` can replace a log that was changed on its way through a pipe.** `cat a.tg b.tg | trackgeo decode - --out a.tg` replaces a.tg, and `zcat run.gz | trackgeo decode - --out run.gz` replaces run.gz. Standard input's file is only recognized if it begins or ends with all the bytes that were read.

## More on the proofs and tests
These are proved for any log at all, whether or not its records are true. Here, distances along the rails go by the equations that the log gives.
- Bytes are read as a record exactly when they make a whole, valid one, checksum included. No intact record is passed over, unless it overlaps another.
- Every gap in the log's bytes or record numbers is reported, at the byte where it begins. All the damage that's reported is there, with the right size and the right jump in numbers. A record that's called lost is nowhere in the file.
- Contradictions are reported, and samples are placed, doubted and given estimates, exactly as [Damage and doubt](#damage-and-doubt) and NOTES.md say. An uncertain row's `problem_byte` is the byte of a reported problem.
- No row shows a place that an intact equation's record rules out. A sample that would land there loses its place, and no other row changes because of it.
- `decode` writes the header and then each intact sample's own readings, byte, location and certainty, in the order that was asked for.
- `defects` writes the header and then a row for each defect. Twist, the grouping, each row's figures, its work limits and the order of the rows are as [Listing defects](#listing-defects) says. `--margin` changes no other cell, and no cell shows an estimate.
- If either command finishes its CSV, that CSV comes from the log that it read, and each problem was reported, in the log's order. The exit code is then 0 exactly when there were no problems.

The tests compare all three commands with a model that moves a vehicle 0.00001 mile at a time, and check that its logs meet the proofs' assumptions. They compare all that `decode` and `defects` print with slow, plain versions, on logs that are spoiled, torn, cut short, repeated, joined, have stray bytes or come from a faulty recorder. They also check that in an undamaged log, a wrong start or a slipping wheel leaves no row certain at the wrong place if an equation comes after the mistake. Scripts run `decode` and `defects` on 1,000 miles, including logs with 20,000 passes or half a million contradictions.
