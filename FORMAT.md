# The log format

## Terms and units
- **Mileposts and distances** are whole numbers of *ticks*. A tick is 0.00001 mile, about 0.63 inch, so milepost 12.5 is 1,250,000. A milepost may be negative.
- **Up** is toward higher mileposts, and **down** is the other way.
- **Gauge and cant** are in thousandths of an inch. Cant is positive when the left rail is higher, as seen looking up the line, whichever way the vehicle faces or moves.
- **Sections.** Equations cut the line into sections. The railroad numbers them, and the number goes up by one at each equation. Inside a section, mileposts rise steadily.
- **An equation** ends a section at its *back* milepost, and begins the next at its *ahead* milepost. If ahead is the higher, the mileposts between are skipped. If it's the lower, they're used twice. The spot itself belongs to the higher section, and has the ahead milepost.

## Records
A log is a series of 28-byte records, with nothing before or between them. Numbers are little-endian.

| Bytes | Type | Holds |
|-|-|-|
| 0-1 | | the letters `TG` |
| 2 | letter | the kind of record |
| 3 | letter | the direction of travel from here on: `U` for up, `D` for down. A sample has a zero byte |
| 4-7 | u32 | the record's number: 0 for the first, and then one more each time |
| 8-11 | u32 | the distance rolled since the record before, in the direction that applied until now |
| 12-23 | | three 32-bit fields, which depend on the kind. Those that aren't used are zero |
| 24-27 | u32 | the CRC-32 of bytes 0-23, as in gzip |

| Kind | Record | First field | Second field | Third field |
|-|-|-|-|-|
| `S` | start | section, u32 | milepost, i32 | |
| `M` | sample (a measurement) | gauge, i32 | cant, i32 | |
| `R` | reversal (a direction change) | | | |
| `Q` | equation | the lower section, u32 | back milepost, i32 | ahead milepost, i32 |
| `C` | checkpoint | section, u32 | milepost, i32 | |
| `E` | end | section, u32 | milepost, i32 | |

## What a recorder has to do
- Begin with a start, whose distance is 0, and finish with an end.
- Write a reversal at each spot where the direction changes.
- Write an equation **every time** the vehicle passes from one section to another, in either direction, before any other record in the new section. Its distance takes the vehicle to the equation's spot, and its fields are the same whichever way it's crossed. Going down, it has to be the **last** record at that spot, after any sample, checkpoint or reversal there. A checkpoint between it and the crossing would hide its loss.
- Write a checkpoint now and then, with the location that the recorder has counted its way to. It isn't a correction, and has to agree exactly with the distances before it. Checkpoints are optional, but they limit how many samples damage can put in doubt.

A start, an equation, a checkpoint and an end each state the location and direction in full. They're called *fixes*.
