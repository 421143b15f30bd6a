# trackgeo

Decodes a rail measuring vehicle's binary log into CSV by milepost. Locations stay right through reversals, and through chainage equations, where mileposts are skipped or used twice. [FORMAT.md](FORMAT.md) defines the log.

Build it with `stet release -o out/trackgeo`. Then make a sample log, and decode it:

    out/trackgeo generate examples/demo.plan --out demo.tg --spacing 0.1
    out/trackgeo decode demo.tg

```
section,milepost,location,direction,gauge_in,cant_in,byte,problem_byte
1,10.35000,certain,up,56.500,0.000,28,
1,10.45000,certain,up,56.442,0.997,56,
1,10.45000,certain,down,56.442,0.997,364,
2,10.45000,certain,up,56.393,2.007,112,
2,10.45000,certain,down,56.393,2.007,308,
2,10.45000,certain,up,56.393,2.007,448,
2,10.55000,certain,up,56.424,2.991,140,
2,10.55000,certain,down,56.424,2.991,280,
3,12.05000,certain,up,56.495,2.013,196,
```

This line has two places called 10.45, so **always give a crew the section along with the milepost.**

## Decoding
`trackgeo decode LOG [--out FILE] [--order track|log]` writes a row for each intact sample. LOG may be `-` for standard input. Rows are sorted along the track, by section and then milepost, unless you ask for the log's order.

| Column | Holds |
|-|-|
| section | The stretch of line between two equations. The number goes up by one at each |
| milepost | Miles, to five decimals |
| location | `certain` or `uncertain` |
| direction | `up` if the vehicle was moving toward higher mileposts, or else `down` |
| gauge_in, cant_in | Inches. Cant is positive when the left rail is higher, looking up the line |
| byte | Where the sample's record begins in the log, counting from 0 |
| problem_byte | For an uncertain location, the position of the problem that caused the doubt |

The exit code is 0 for a clean log, 1 if it had problems but the CSV was written, 2 for a wrong option or input that can't be used, and 3 if the output couldn't be written. The whole log is held in memory: 1,000 miles at a sample a foot takes about a second and 630 MB.

### Damage
    out/trackgeo generate examples/demo.plan --out bad.tg --spacing 0.1 --damage 120
    out/trackgeo decode bad.tg --out bad.csv

```
trackgeo: bad.tg: byte 112: damaged: 28 bytes can't be read
trackgeo: bad.tg: byte 112: 1 record is lost
```

Problems go to standard error. After a lost record, locations are uncertain until the next *fix*, which is a record that states the location in full: a start, a checkpoint, an equation or an end. An uncertain row's section, milepost and direction are estimates, which leave out whatever the lost records said. They're empty where the log doesn't show that the estimated track exists, as the estimate could be a skipped milepost.

## Making sample logs
`trackgeo generate PLAN --out FILE` drives a simulated vehicle. `--spacing MILES` sets the distance between samples (0.0002, about a foot), `--checkpoint-every N` the samples between checkpoints (100), and each `--damage BYTE` spoils one byte. A plan has these lines, and `#` begins a comment:

| Line | Means |
|-|-|
| `equation BACK AHEAD` | The numbering jumps from BACK to AHEAD. List these first, in order up the line. The first ends section 1 |
| `start SECTION MILEPOST up` or `down` | Where the vehicle starts, and which way it goes |
| `roll MILES` | It rolls that far |
| `reverse` | It changes direction |

## What's proved
The decoder only knows the equations that the log's intact records give, less any that contradict each other. What follows holds for those equations.
- A certain location is exactly as far along the rails from the last fix as the distances and reversals since then add up to, through any equations, and no record between them is lost.
- Unless intact records contradict each other, a location is uncertain only if there's no such unbroken series of records back to a fix.
- No sample is located at a milepost that an equation rules out of its section. Every estimate lies between two certain locations of its own section.
- Where the equations between two places are known, they have the same section and milepost exactly when they're the same spot.
- A record reads back as it was written, and one with a wrong checksum is refused. No intact record is passed over, unless it overlaps another.
- Every gap in the log's bytes or record numbers is listed as a problem, at the byte where it begins.

## What's only tested
Collecting the equations from the records, noticing records that contradict each other, the `problem_byte` column, sorting and printing the rows and messages, the exit codes, and all of `generate`. Both commands are compared with a model that moves a vehicle one tick at a time, with and without damage.

Damage is detected by a CRC-32, which misses about one in four billion randomly spoiled records. A recorder that leaves out an equation or a reversal is only caught if a later fix disagrees.
