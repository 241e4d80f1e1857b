# ridetrace

A roller coaster's track is divided into *blocks*, each meant to hold one train at a time. The ride's controller keeps a binary *trace*, with a record each time a block becomes occupied or clear, and a *snapshot* of all the blocks at least every two seconds. [FORMAT.md](FORMAT.md) defines it.

When a ride stops unexpectedly, ridetrace turns that trace into a timeline, so that a technician can see where the trains were. Where the trace can't be trusted, it says so and doesn't guess.

## From a trace to the moments before a stop
Build the program with `stet release -o out/ridetrace`. Then give it a trace, and it prints the whole timeline. With no file, or `-`, it reads standard input.

    out/ridetrace samples/whole.trace

Those times count from the start of the trace. Say that you know this trace ended when the ride stopped, at 14:22:40. Give that time to get clock times, and ask for the last half minute:

    $ out/ridetrace --ends-at 14:22:40 --from 14:22:10 --to 14:22:40 samples/whole.trace
    # occupied   . clear   ? unknown   ~ uncertain time
    Each row holds until the next. The last intact record is set to 14:22:40.000.

            time  record  1 2 3 4 5 6
    14:22:09.060    1046  . # . . # .  block 4 clear
    14:22:10.350    1048  . # # . # .  block 3 occupied
    14:22:11.700    1049  . . # . # .  block 2 clear
    14:22:30.980    1060  . . # # # .  block 4 occupied
    14:22:33.440    1062  . . . # # .  block 3 clear
    14:22:40.000    1066  . . . # # .  last intact record

Time runs down the page, and each block has a column. Here one train stayed in block 5, while the other came up behind it from block 2. It entered block 4 about nine seconds before the stop.

These options work in any combination.

| Option | What it does |
|-|-|
| `--from TIME`, `--to TIME` | They print a period's rows, with both ends included, and one row on either side. |
| `--blocks 2,5-7` | It shows only those blocks, and drops the others' changes. A block is `?` in a row that lacks it. |
| `--stretches` | It lists how long each block was occupied, clear or unknown, in place of the timeline. |
| `--ends-at TIME` | It gives the clock time of the `last intact record` row, and moves every time by the same amount. `--from` and `--to` are then clock times too. |

A TIME is `H:MM:SS` or `H:MM:SS.mmm`. Its hours have nine digits at most, counting any leading zeros.

### How long a block was occupied
`--stretches` lists each *stretch* of time in which a block had one state. Any that touches the period is listed whole. This sample has lost three records:

    $ out/ridetrace --stretches --blocks 2 --from 0:00:20 --to 0:00:45 samples/missing.trace
    Times count from the first intact record. ~ marks an uncertain time or length.

    block         from           to  state          length
        2  0:00:03.120  0:00:28.000  occupied  0:00:24.880 or more
        2  0:00:28.000  0:00:34.000  unknown   0:00:06.000
        2  0:00:34.000  0:00:41.500  clear     0:00:07.500 or more
        2  0:00:41.500  0:01:11.700  occupied  0:00:30.200

`or more` means that the stretch's start or end wasn't seen. A length only gets a `~` if time was lost within that stretch.

## When a trace is damaged
    $ out/ridetrace samples/long-gap.trace
    # occupied   . clear   ? unknown   ~ uncertain time
    Each row holds until the next. Times count from the first intact record.

            time  record  1 2 3 4 5 6
     0:00:00.000    1000  # . . . . #  snapshot
     0:00:03.120    1002  # # . . . #  block 2 occupied
     0:00:07.480    1005  . # . . . #  block 1 clear
     0:00:08.000    1006  ? ? ? ? ? ?  records 1007 to 1057 are missing and could hide a rollover, so later times are uncertain
    ~0:00:22.464    1058  . . # . # .  snapshot
    ~0:00:25.444    1060  . . # # # .  block 4 occupied
    ~0:00:27.904    1062  . . . # # .  block 3 clear
    ~0:00:34.464    1066  . . . # # .  last intact record

**Unknown blocks.** After a missing or damaged record, every block is `?` from the last trustworthy record until the next snapshot. Reading resumes at the next intact record, at whatever byte it starts.

**Uncertain times.** The controller's counter rolls over to zero every 65.536 seconds. If a gap could hide a rollover, all later times get a `~`, and may be short by a multiple of 65.536 seconds, as the last four above are. A period is compared with the printed times, so if one has a `~`, you're warned that this may not be the period you asked for.

**Stale records.** A late or repeated record is *stale*, which means that it's no newer than one already used from the same *boot*, or start of the controller. It's left out, and counts as damage, but changes no time. That goes even for an exact copy of the record before. Records are never reordered, so one that comes early makes those that it overtook stale, and one that's called missing may be elsewhere in the file.

If a trace's halves were swapped, the older half is left out, with a row such as `33 late or repeated records at offset 816, left out`. To print that part alone, start at its offset, and add 1, since `tail` counts from 1. The times and offsets then count from there.

    tail -c +$((816 + 1)) samples/swapped.trace | out/ridetrace

**A damaged end.** A file that's cut off shows everything before the cut. The *end is damaged* if a row for unreadable bytes or a cut comes below `last intact record`.

## Before you trust a clock time
- **The program can't check the TIME that you give `--ends-at`.** If that's wrong, every time is wrong by as much, with no mark.
- If the end is damaged, the last intact record may be from well before you took the trace, so you're warned that all times may be too late. But whole records that are lost from the file's end leave no sign.
- If any time has a `~` without `--ends-at`, they all have one with it. The rows above a restart or a long gap are counted back across the lost time, so they may really be earlier than they say.
- Hours don't wrap at 24. For a trace that ran past midnight, give ten past one as `25:10:00`, in `--from` and `--to` too. A TIME that's too early is refused, and the message offers the same time of day on the first day that would do. A period that starts a day or more before TIME gets a warning.

## Exit codes
Codes 0 and 1 judge the whole trace, whatever part of it is printed.

| Code | Meaning |
|-|-|
| 0 | The timeline or its stretches were printed, and no fault was found. `--help` gives 0 too. |
| 1 | They were printed, and the trace has a fault: a gap, damage, a stale record, a cut, a restart, or a record that doesn't fit the ones before it. |
| 2 | Nothing was printed. An option was wrong, the file was unreadable, or it had no intact record. Or else the options didn't fit the trace: no row has a listed block, `--ends-at` would put the first row before 0:00:00.000, `--from` is after the last row, or `--to` is before the first. |
| 3 | The output couldn't be written, even if it was only the help. |
| 141 | The output's reader stopped early, as with `\| head`. |

## Limits
- The timeline and its lengths rely on the controller's promises in FORMAT.md. If it stalls for a whole rollover, nothing shows that: a stall of 66 seconds reads as 0.464, with no `~`. If it uses a boot number twice, the two starts are taken for one, so an unmarked time could be wrong, or the second's records could be left out as stale.
- If the controller failed to record a change, a later record contradicts the ones before it, and all is unknown from the snapshot before. But stray bytes, a stall or a stale record excuse a contradiction, even if no record is missing. The rows above then stand, though those since the last snapshot, up to 2 seconds' worth, could be wrong.
- While the blocks are unknown, changes aren't shown, even if their records are intact.
- An old record from another boot looks like a restart, if nothing as new from that boot came before it. Its blocks are then shown, and later times are uncertain.
- Whole records that are lost from the file's start or end don't show, so a cut exactly between two records isn't a fault.
- A record that lost up to three last bytes counts as intact if the next record begins with the same bytes. The timeline is right, and no fault is marked.
- If reading the file fails midway, nothing is printed, and the exit code is 2.
- The whole trace is held in memory, which can run out. A month of one record a second (62 MB) takes about a second and 140 MB. With 64 blocks and two faults after every record, it takes about 8 seconds and 490 MB. `--stretches` needs little more memory, and prints over a million stretches a second. That worst month has five million for each block, and listing five minutes of them on all 64 takes about 11 seconds.

## What's proved
The proofs follow a trace from its bytes to the rows and stretches that are picked, and stop short of the printed text.

### For any file at all
- Only records that follow FORMAT.md are read, and one with any one byte changed is refused. An undamaged file gives exactly the records that were written to it.
- Every intact record is used, unless it's stale or overlaps the one before by more than three bytes. Every stale one is counted in a row, and changes no time.
- Damage or a missing record makes every block unknown until the next snapshot. Blocks are shown just where a snapshot and an unbroken run of records give them, and no later record contradicts those.
- Time never goes back, and once it's uncertain it stays so.
- A file that's cut off keeps every row down to the last snapshot or change that's shown before the cut.
- Picking a period or blocks never changes or hides a listed block's state in that period.
- `--ends-at` moves every row by the same amount, and changes no state or length.
- Stray bytes before the first record or after the last one used are always noticed, and give each block's first or last stretch `or more`.
- Options that don't fit the trace are refused. Exit code 0 or 1 means that all the output was written, and after a timeline it's 1 exactly when the trace shows a fault.
- Working out the rows always ends, and no input makes this program's own code overflow or read out of range. The one exception is checked at run time: it stops if a trace covers 292 million years.

### For a controller that keeps its promises
These hold however records are lost, repeated or reordered. They assume that the controller keeps the promises in FORMAT.md, that it wrote at most 2³¹ records, and that damage hasn't made up a record that it never wrote. Damage to several bytes can pass the checksum, about once in four billion times.

- A block that's shown as occupied or clear really was so, from that row until the next.
- A time with no `~` is the true time since the first intact record. With `--ends-at`, it's the true clock time, if TIME is when the record in the `last intact record` row was written.
- Within a boot, no row shows an earlier moment than a row above it. A record is only left out as stale if one at least as new came before it.
- Between two records with the same boot and number of blocks, a gap is always noticed, and makes the time uncertain exactly when it could hide a rollover.
- An occupied or clear stretch has its true length, even if its times have a `~`. Without `or more`, that's the whole time that the block was so.

## What's only tested
These are tested on examples, and most of them on generated rides too, with up to 64 blocks and every kind of fault.

- The command reads all of its input, takes each option as it was typed, and refuses nothing that it should print.
- Each picked row or stretch is printed once, for the right blocks and under the right heading, and no other is.
- The printed words and digits are right, and each message or warning comes when it should.
- A stretch's `from` and `to` times are right, and so is an unknown one's length, each with its `~`. No stretch is called `unknown` without need, and no occupied or clear one gets `or more` without need.

Speed is only tested on a month of records, and memory is only measured by hand.

## For the next programmer
[NOTES.md](NOTES.md) numbers the rules that must always hold, and has the smaller ones that this page leaves out. A change has to pass `stet prove --thorough` and `stet test --thorough --scripts`.

- src/main.stet has the command's steps. `arguments` reads the options, `timeline` works out the rows, `clock` and `focus` move and pick them, and `report` prints them.
- src/proofs/ has nothing that the program runs, and each file's first lines say what it proves. Start with rules.stet, for any file, and truth.stet, for what really happened. The two `_model` files restate `timeline` and `sieve` plainly, and those two are proved to match them. Claims about one function are beside it.
- src/main.tests and src/command/ test the whole command, and src/investigation.tests and src/by_hand.tests use the rides that src/simulator.tests generates. The scripts in test/ run the built program.
- samples/ has one made-up ride seven ways, each with its timeline beside it. `python3 samples/make.py` writes the traces again, and shares no code with the program.
