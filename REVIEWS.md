# Reviews

## 2027-01-06, of 36659e1
**No bug found.**

### What I tried, on the built program
- The 24 given cases, and 40,000 runs on 8,000 generated traces against a second reader, written in Python. Every output and exit code matched. The traces had 1 to 64 blocks, every kind of fault, tied times, both rollovers, and gaps on either side of hiding a rollover and of being stale. Some were cut, doubled, swapped or put inside themselves. The five options were mixed, with times on a row and 1 ms to either side.
- Malformed and extreme times and lists, and options given twice.
- Links, folders, odd file names, named and slow pipes, a full or closed output, and the program's own output as its input or on the end of a trace.
- A file that's replaced, growing or shortened while it's read. The first two print a right timeline. The last prints nothing, says `it's busy` and exits with 2.
- A month on 64 blocks (1 s, 138 MB), the worst month (7 s, 486 MB), their stretches, and 40 copies of a month through a pipe (2.5 GB, 3 s).

### For the owner to decide
These are as README.md and NOTES.md say, but could mislead a technician. The worst is first.

1. **Should `--ends-at` warn when the trace's end is damaged?** Zero the last 720 bytes of samples/whole.trace, and run README.md's example, `--ends-at 14:22:40 --from 14:22:00 --to 14:22:10`. If 14:22:40 is when the trace was taken, every time is now 46.590 seconds late. So at 14:22:00 it shows trains in blocks 1 and 2, when they were in 2 and 4. There's no `~` or warning, and the row for the damage is outside the period. The only signs are exit code 1 and its usual message. The ticket defines TIME as that of the last intact record, but says that what the technician knows is when they took the trace. If those bytes are cut off instead, the exit code is 0, and no reader of this format could tell.
2. **Should a clock time after the last loss of time have a `~`?** This is NOTES.md's open question. `--ends-at 14:22:40 samples/long-gap.trace` marks all eight rows, and the gap's row says "later times are uncertain". But the four later times are exact, and it's the four earlier ones that are 65.536 seconds late. So the words point at the wrong half.

### Limits that the owner has already accepted
Each still shows as README.md says, and could hurt.
- **An older boot can pass for the ride's end.** Move the first 792 bytes of samples/restart.trace to its end. The timeline ends with blocks 2 and 3 occupied, though the ride stopped with 4 and 5.
- **One stray byte excuses a contradiction.** Take a snapshot with all clear, changes of block 1 at 0.5 and 1.5 seconds, a stray byte, and the next record, a snapshot with block 2 occupied. Block 2 is listed as clear for `0:00:01.500 or more`. Without the byte, it's unknown for that time.
- **A broken promise may leave no sign.** A stall of 66 seconds gives a length of `0:00:00.464`, and exit code 0. If a boot number is used twice, all of the second start can be left out as stale.
- **A trace's last moves can be hidden.** If a record is missing after the last snapshot, no change after it is printed.

## 2027-01-07, of 69baf60
**No bug found.** The questions above still stand.

### What I tried, on the program that `stet release` builds
- 39,000 damaged traces, each compared with the ride that really happened, and not with a second reader. Every shown state and unmarked time was true, and so were the lengths and unmarked clock times, which I checked on 10,000 of them.
  - samples/whole.trace, with each bit flipped and each run of records lost or repeated. At every byte, it was also cut from either end, swapped, given a stray byte, and shortened by up to 25 bytes.
  - 4,000 generated rides, damaged as a card or a cable would: sectors blanked, lost, repeated or rotated, line ends converted, and flow-control bytes dropped.
- A trace in a tar file, a gzipped one (refused), and one 4.5 GB into a disk image (4 s, 4.4 GB, right offsets).
- A pager, a pipe and a named pipe that each wait for over five minutes. Non-blocking pipes, a socket, a terminal, `<(…)`, closed streams, a limit on the output's size, and stopping, resuming or ending it with signals.
- Misspelled options, missing values, and arguments that aren't UTF-8.

### For the owner to decide
These are as the tickets say, but could mislead a technician or hide the stop. The worst is first.

1. **Should a period be questioned when it may be on the wrong day?** Take a 30-hour trace that ends at 14:22:40, with block 1 occupied until its last hour. `--ends-at 14:22:40` is refused, so give `38:22:40`, and the log's times, `--from 14:22:00 --to 14:22:10`. That shows the day before the stop, with block 1 occupied, no warning and exit code 0. The period needed was `38:22:00` to `38:22:10`. README.md gives the rule of adding 24 hours, but the refusal only says `30:00:00.000 or later`, which isn't the clock time.
2. **Should one early record hide all those that it overtook?** Move the last 24 bytes of samples/whole.trace to offset 240. Then 56 of the 67 records are left out as stale, with 13 of the 16 changes. A row calls them missing, and the end is at `~0:00:34.464` in place of 0:01:40.000. README.md's `tail` does print them apart.
3. **Should an exact copy of the record before count as damage?** Write each record of samples/whole.trace twice, as a link that resends might. Nothing is lost, but every block is unknown for the whole 100 seconds, except at each snapshot's instant, and no change gets a row. No option or `tail` gets them back.
4. **Should an unknown stretch at a damaged end say `or more`?** Zero the last 720 bytes of samples/whole.trace, and run `--stretches --blocks 2`. The 46.590 seconds that were lost are listed as `unknown   0:00:00.000`, with no `~`. That reads as if nothing was lost.

### Small things
- The owner has accepted that a read that fails midway prints nothing. That includes a terminal device that hangs up, as a serial line might, after 100 good records. So save such a trace to a file first.
- `--help > /dev/full` exits with 101. README.md's code 3 is only given for a timeline or its stretches.
