# ridetrace

Prints a ride controller's binary trace as a timeline of which blocks of track were occupied. Where the trace can't be trusted, it says so and doesn't guess. [FORMAT.md](FORMAT.md) defines the trace.

    stet release -o out/ridetrace
    out/ridetrace samples/long-gap.trace

With no file, or `-`, it reads standard input. Time runs down the page, and each block has a column:

    # occupied   . clear   ? unknown   ~ uncertain time
    Each row holds until the next. Times count from the first intact record.

            time  record  1 2 3 4 5 6
     0:00:00.000    1000  # . . . . #  snapshot
     0:00:03.120    1002  # # . . . #  block 2 occupied
     0:00:07.480    1005  . # . . . #  block 1 clear
     0:00:08.000    1006  ? ? ? ? ? ?  records 1007 to 1057 are missing and could hide a rollover, so later times are uncertain
    ~0:00:22.464    1058  . . # . # .  snapshot
    ~0:00:25.444    1060  . . # # # .  block 4 occupied
    ~0:00:27.904    1062  . . . # # .  block 3 clear
    ~0:00:34.464    1066  . . . # # .  last intact record

- After a missing or damaged record, every block is `?` from the last trustworthy record, which the row names, until the next snapshot. Reading resumes at the next intact record, at whatever byte it starts.
- The controller's counter rolls over every 65.536 seconds, and the timeline runs on. If a gap is long enough to hide a rollover, all later times get a `~`. They may then be short by a multiple of 65.536 seconds, as the last four above are.
- A record that's late or repeated is *stale*: it's no newer than one already used from its boot. It's left out, and counts as damage, but changes no time. A record that comes early makes those that it overtook stale, and even an exact copy of the record before counts as damage.
- A file that's cut off shows everything before the cut.

Records aren't reordered. So if a trace's halves were swapped, the older half is left out, as at the end of samples/swapped.txt:

    0:00:50.000    1066  . . . # # .  last intact record
    0:00:50.000    1066  ? ? ? ? ? ?  33 late or repeated records at offset 816, left out

To print that part alone, start at its offset. Add 1, since `tail` counts from 1. The times and offsets then count from there.

    tail -c +$((816 + 1)) samples/swapped.trace | out/ridetrace

## Closing in on a stop
Four options work in any combination.

| Option | Effect |
|-|-|
| `--blocks 2,5-7` | Shows only those blocks, and drops the others' change rows. A block is `?` in rows that lack it. |
| `--from TIME`, `--to TIME` | Prints the period's rows, both ends included, and one row on either side. A time is `H:MM:SS` or `H:MM:SS.mmm`. |
| `--stretches` | Lists how long each block was occupied, clear or unknown, in place of the timeline. Any stretch that touches the period is listed whole. |

`out/ridetrace --stretches --blocks 2 --from 0:00:20 --to 0:00:45 samples/missing.trace` prints:

    Times count from the first intact record. ~ marks an uncertain time or length.

    block         from           to  state          length
        2  0:00:03.120  0:00:28.000  occupied  0:00:24.880 or more
        2  0:00:28.000  0:00:34.000  unknown   0:00:06.000
        2  0:00:34.000  0:00:41.500  clear     0:00:07.500 or more
        2  0:00:41.500  0:01:11.700  occupied  0:00:30.200

- `or more` means that the change at the stretch's start or end wasn't seen. An unknown stretch only gets it where time may be lost from the trace's own start or end: as a block's first, if unreadable bytes come before the first intact record, or as its last, if the end is damaged (see below).
- A length only gets a `~` if time was lost within that stretch. So it can be exact between two uncertain times.
- The period is compared with the printed times, `~` or not. If one that's printed has a `~`, a line under the legend warns that this may not be the period you asked for.

## Clock times
`--ends-at TIME` gives the clock time of the `last intact record` row, and moves every time by the same amount, in the timeline and in `--stretches`. `--from` and `--to` are then clock times too.

`out/ridetrace --ends-at 14:22:40 --from 14:22:00 --to 14:22:10 samples/whole.trace` prints:

    # occupied   . clear   ? unknown   ~ uncertain time
    Each row holds until the next. The last intact record is set to 14:22:40.000.

            time  record  1 2 3 4 5 6
    14:21:53.410    1036  . # . # . .  block 3 clear
    14:22:08.220    1045  . # . # # .  block 5 occupied
    14:22:09.060    1046  . # . . # .  block 4 clear
    14:22:10.350    1048  . # # . # .  block 3 occupied

- **The program can't check the TIME that it's given.** If that's wrong, every time is wrong by as much, with no mark. Whole records that are lost from the file's end leave no sign either.
- The trace's *end is damaged* if a row for unreadable bytes or a cut comes below `last intact record`. Stale records alone don't count. That record may then be from well before you took the trace, so a line under the legend warns that all times may be too late, whatever is picked.
- Hours don't wrap at 24. For a trace that ran past midnight, give ten past one as `25:10:00`. A TIME that's too early is refused, and the message offers the same time of day on the first day that would do.
- Add those days to `--from` and `--to` too. If `--from`, or else `--to`, is 24 hours or more before TIME, a line under the legend gives the last time that it comes again, and warns that this may not be the day you asked for.
- If any time has a `~` without `--ends-at`, they all have one with it, since the earlier ones are counted back across the lost time. After a restart or a long gap, the rows above it may really be earlier than they say, so its row says `all times are uncertain, especially earlier ones`. Lengths keep their own marks.

## Exit codes, samples and size
Codes 0 and 1 judge the whole trace, whatever part of it is printed.

| Exit code | Meaning |
|-|-|
| 0 | The timeline or its stretches were printed, and no fault was found. `--help` gives 0 too. |
| 1 | They were printed, and the trace has a fault: a gap, damage, a stale record, a cut, a restart, or a record that doesn't fit the ones before it. |
| 2 | Nothing was printed: a wrong option, a block that no row has, an `--ends-at` that would put the first row before 0:00:00.000, `--from` after the last row, `--to` before the first, an unreadable file, or no intact record. |
| 3 | The output couldn't be written, even if it was only the help. |
| 141 | Its reader stopped early, as with `\| head`. |

samples/ has one made-up ride seven ways: whole, missing, damaged, long-gap, restart, swapped and cut-off. Each `.trace` has its timeline beside it, and `python3 samples/make.py` writes the traces again.

The whole trace is held in memory. A month of one record a second (62 MB) takes about a second and 140 MB. With 64 blocks and two faults after every record, it takes about 8 seconds and 490 MB. `--stretches` needs little more memory, and prints over a million stretches a second. That worst month has five million for each block, and listing five minutes of them on all 64 takes about 11 seconds.

## Limits
- An old record from another boot still looks like a restart, if nothing as new from that boot came before it. Its blocks are then shown, and later times are uncertain.
- If the controller failed to record a change, a later record contradicts the ones before it, and all is unknown from the snapshot before. But stray bytes, a stall or a stale record excuse a contradiction, even if no record is missing. The rows above then stand, though those since the last snapshot, up to 2 seconds' worth, could be wrong.
- While the blocks are unknown, changes aren't shown, even if their records are intact.
- A record that lost up to three last bytes counts as intact if the next record begins with the same bytes. The timeline is right, and no fault is marked.
- If reading the file fails midway, nothing is printed, and the exit code is 2.
- The timeline and its lengths rely on the controller's promises in FORMAT.md. If it stalls for a whole rollover, nothing shows that: a stall of 66 seconds reads as 0.464, with no `~`. If it uses a boot number twice, the two starts are taken for one, so an unmarked time could be wrong, or the second's records left out as stale.

## What's proved
The proofs follow a trace from its bytes to its rows, before those are laid out as text. A row is a time, a record's number, the blocks and a cause. Reading the options and printing the rows are only tested, as the next section says. Times here are those without `--ends-at`, unless it's named. The names in brackets are files in src/.

### For any file at all
**Records**
- A record is read if it follows FORMAT.md, and not otherwise. Its fields are read as written, and one with any one byte changed is refused. (record)
- An undamaged file, whole or cut off, gives exactly the whole records that were written to it, whatever they hold. (scan)
- Every intact record is used, in the file's order, whatever lies between, unless it's stale or overlaps the one before by more than three bytes. (scan, sieve, selection)
- Every stale record is counted in a row. It gives no row its time, and changes no other record's time or `~`. (rules, stale)

**Rows**
- The rows run from the first record used to the last. They match a second, simpler statement of the rules. (timeline, model)
- Unreadable bytes, a stale record or a missing record make every block unknown, from the last record used until the next snapshot. The blocks are shown wherever a snapshot and an unbroken run of records give them, unless a contradiction reaches back that far, and nowhere else. (rules)
- Time never goes back, and an uncertain time is never followed by a certain one. A restart, an overdue record and a new number of blocks each make it uncertain. After a restart, it goes on by the new counter. (timeline, continuity)
- A file that's cut off has the whole file's rows, down to the last snapshot or change row whose record ends before the cut. (cuts)
- In the text made for a row's blocks, each block's column has that block's `#`, `.` or `?`, and it's `?` if the row lacks the block. (report)

**Options**
- `--ends-at` gives the `last intact record` row that time, and moves every row by the same amount. Only the times and their `~` change: the rows keep their order, and each stretch keeps its state, length and `or more`. Without it, no row is moved. (clock, moving, main)
- Of the rows that `--blocks` leaves, a period picks those in it, the last before it and the first after it. Picking never changes or hides a listed block's state at any instant of the period. Both hold with `--ends-at` too. (picking)
- A block's rows are divided into stretches wherever its state changes. Those that touch the period are picked, each once and in order. (stretches)
- The end is judged damaged exactly when a row for unreadable bytes or a cut is below `last intact record`. That's exactly when some byte after the last record used is part of no intact record. Printing the warning is only tested. (ends)
- A block's last stretch gets `or more` if the end is damaged, and so does its first if any byte comes before the first intact record. No other unknown stretch does. (lengths)
- For a TIME that's too early, the later one that's worked out has the fewest whole days added that would do. A time is found to come again exactly when it's 24 hours or more before TIME, and then on the last day that fits. Choosing between `--from` and `--to` for that, and printing either answer, are only tested. (clock)
- These are refused: a listed block that no row has, a period that starts after the last row or ends before the first, and an `--ends-at` that would put the first row before zero. (focus, clock, main)

**Exit codes and crashes**
- Exit code 0 or 1 means that all the output was written, even if it was only the help. If writing it fails, the code is 3, unless a closed pipe ends the program first. (main)
- Given valid options that don't ask for help, exit code 0 or 1 means that printing finished. The code is 0 if no fault shows in the trace, and 1 if any does. NOTES.md says what counts as one. Whole records that are lost from the file's start or end don't show. (main, rules)
- Working out the rows always ends, and no input makes this program's own code overflow or read out of range. The one exception is checked at run time: it stops if a trace covers 292 million years. It can still run out of memory.

### For a controller that keeps FORMAT.md's promises
These hold however its records are lost, repeated or reordered, and whatever bytes come between them. They assume that it wrote at most 2³¹ records, and that damage hasn't made up a record that it never wrote. Damage to several bytes can pass the checksum, about once in four billion times.

- A block that's shown as occupied or clear really was so, from that row's record until the next row's. (truth)
- Within a boot, no row shows an earlier moment than a row above it, and no row comes from a second copy of a record. A record is left out as stale exactly when one at least as new, from its boot, came before it in the file. (truth)
- A row's time with no `~` is the true time since the first intact record. With `--ends-at`, it's the true clock time, if TIME is when the record in the `last intact record` row was written. (truth, moving)
- Between two records with the same boot and number of blocks, a gap is always noticed, and makes the time uncertain exactly when it could hide a rollover. (continuity)
- Through an occupied or clear stretch, the block really was so, and its length is true, even if its times have a `~`. Without `or more`, the block wasn't so just before it or just after. (lengths)

## What's only tested
- That the command reads all of the file or standard input, reads each option as it was typed, and refuses nothing that it should print. So are its messages.
- The rest of the printed text: the legends, the warnings, the help, the digits of each time and number, and the words for each cause. Generated rows, and each block of every size of ride, are printed and read back.
- That a damaged end's warning comes with every clock time, in either view or a refusal, and that a period on an earlier day is questioned. Endings, periods and times of up to 255 days are generated. On generated rides, a row's words also have to point at each time that's really wrong.
- That each picked row or stretch is printed once, for the right blocks and under the right heading, and that no other is. On generated rides, both views are compared with what the whole timeline's text gives by hand, with and without a clock.
- In `--stretches`, the `from` and `to` times and their `~`, and an unknown stretch's length and its `~`. It's also only tested that a stretch isn't called `unknown` without need, and that an occupied or clear one isn't given `or more` without need.
- Speed, on a month of records. Memory is only measured by hand.

Generated rides also check the rows without the model. They have from 1 to 64 blocks and every kind of fault, are cut at random, and are compared with what really happened. The samples come from a separate writer.
