# ridetrace

Prints a ride controller's binary trace as a timeline of which blocks of track were occupied. Where the trace can't be trusted, it says so and doesn't guess. [FORMAT.md](FORMAT.md) defines the trace.

    stet release -o out/ridetrace
    out/ridetrace samples/long-gap.trace

With no file, or `-`, it reads standard input. Time runs down the page, and each block has a column:

    # occupied   . clear   ? unknown   ~ uncertain time
    Each row holds until the next. Times count from the first intact record.

            time  record  1 2 3 4 5 6
     0:00:00.000    1000  # . . . . #  snapshot
     0:00:03.120    1002  # # . . . #  block 2 occupied
     0:00:07.480    1005  . # . . . #  block 1 clear
     0:00:08.000    1006  ? ? ? ? ? ?  records 1007 to 1057 are missing and could hide a rollover, so later times are uncertain
    ~0:00:22.464    1058  . . # . # .  snapshot
    ~0:00:25.444    1060  . . # # # .  block 4 occupied
    ~0:00:27.904    1062  . . . # # .  block 3 clear
    ~0:00:34.464    1066  . . . # # .  last intact record

- After a missing or damaged record, every block is `?` from the last trustworthy record, which the row names, until the next snapshot. Reading resumes at the next intact record, at whatever byte it starts.
- The controller's counter rolls over every 65.536 seconds, and the timeline runs on. If a gap is long enough to hide a rollover, all later times get a `~`. They may then be short by a multiple of 65.536 seconds, as the last four above are.
- A file that's cut off shows everything before the cut.

| Exit code | Meaning |
|-|-|
| 0 | The timeline was printed, and no fault was found. |
| 1 | It was printed, and marks a fault: a gap, damage, a cut, a restart, or a record that doesn't fit the ones before it. |
| 2 | Nothing was printed: a wrong option, an unreadable file, or no intact record. |
| 3 | The output couldn't be written. |

samples/ has one made-up ride six ways: whole, missing, damaged, long-gap, restart and cut-off. Each `.trace` has its timeline beside it, and `python3 samples/make.py` writes the traces again.

The whole trace is held in memory. A month of one record a second (62 MB) takes about a second and 140 MB.

## What's proved
- A record with any one byte changed is refused, and the search for the next record passes over none that would be accepted.
- For two records of one boot, from a controller that keeps FORMAT.md's promises and fewer than 2³¹ records apart: a gap between them is always noticed, the time is called uncertain exactly when the gap could hide a rollover, and otherwise the time between them is exact. A restart always makes the time uncertain.
- When a record is added after a gap, the earlier rows stand, and all is unknown from the record before the gap. A snapshot always makes the blocks known again. A change alters only its own block, and is only applied if the blocks were known and there was no gap.
- In the rows of any trace, time never goes back, an uncertain time is never followed by a certain one, a fault's row is unknown, and only a snapshot ends an unknown stretch.
- No input makes this program's own code overflow or read out of range. The one exception is checked at run time: it stops if a trace covers 292 million years.

## What's only tested
- That the fields are read as FORMAT.md says. The samples come from a separate writer.
- That every record found is added in turn, that unreadable bytes start an unknown stretch, and that a cut loses nothing before it. Generated rides are damaged and cut at random, and their timelines are compared with what really happened.
- How far back a contradiction reaches (see [NOTES.md](NOTES.md)).
- The printed text and the exit codes.
