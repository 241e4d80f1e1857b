# Notes

## Rules that must always hold
1. A block is never shown as occupied or clear on a guess.
2. After a missing, damaged or stale record, every block is unknown from the last trustworthy record until the next full snapshot that's used, and no longer.
3. Time never runs backward, however often the counter rolls over.
4. A time that isn't marked uncertain is right. Once a gap could have hidden a whole rollover, every later time is marked. With `--ends-at`, this takes the TIME given to be right, and every earlier time is marked too.
5. A file that's cut off still shows everything before the cut.
6. Damage doesn't hide the intact records after it, unless it passes the checksum, and no file crashes the program.
7. Within a boot, no row shows an earlier moment of the ride than a row above it.
8. A stale record never changes the time of another record, or marks it uncertain.
9. Every intact record that isn't stale is used, and every stale one is counted in a row.
10. Picking a period or blocks never changes or hides what the whole timeline says of those blocks in that period.
11. An occupied or clear stretch's length is how long the block really was so. With `or more`, it was at least that long.
12. Setting the clock never changes the order of the rows, or the difference between any two rows' times.
13. Clock times that are set by a damaged end are never printed without a warning, whatever is picked.

## Other rules
- Blocks are unknown before the first snapshot. That isn't a fault.
- A snapshot only gets a row if it ends an unknown stretch or starts the timeline.
- Stray bytes count as a damaged record, even if no sequence number is missing.
- A record contradicts the ones before it if it's a snapshot that differs from them, or a change to the state that its block is already in. The unrecorded change could have come at any time since the snapshot before, so all is unknown from that snapshot on, and the changes since it aren't printed.
- Contradictions are only looked for while the blocks are known. So one before the first snapshot isn't a fault, and after any other fault the earlier rows stand.
- If a record lost four or more last bytes, and the next happens to complete it (at most once in four billion times), it's the next that shows as damaged.
- These are treated like a gap that could hide a rollover: a restart, a record that comes later than the controller promises, and a new number of blocks. Their uncertain times may be too long as well as too short. Records are never reordered, so one that's called missing may be elsewhere in the file.
- Between two records that are used, only one such fault or gap is named. After a restart, say, any missing records aren't listed.
- An intact record is stale unless it's 1 to 2³¹ − 1 sequence numbers ahead of the last record used from its own boot, allowing for their rollover. A boot's first record in the file is never stale. Other boots' records in between make no difference, and nor does the number of blocks.
- A stale record brings no heading, and is never called a restart or a contradiction. The next record that's used is compared with the last one used.
- Stale records share a row if nothing is between them. It's dated from the last record used, and gives the offset of the first. These rows and those for unreadable bytes come in the file's order, and before any row for a gap or a restart.
- `last intact record` is the row of the last record used. The rows for any stale records and unreadable bytes after it follow it.
- After a restart, time goes on from the last record by the new counter's value. The time that the controller was off is left out.
- A new number of blocks gets a new heading.
- Fewer than 24 bytes after the last intact record, stale or not, are called a cut, whatever they hold. More are called unreadable, even if the file is also cut.
- A cut exactly between two records looks like the end of the trace, and isn't a fault. The timeline says nothing about the time after its last row.
- A time without milliseconds means `.000`, so `--to 0:00:05` ends before 0:00:05.001.
- A block's number and a time's hours may have leading zeros. A space, a sign, a `~` or an empty item makes a list or a time malformed.
- If an option is given twice, the last one counts.
- Malformed options are refused before the trace is read. Only one mistake is named. Among malformed options, and then among those that don't fit the trace, the order is `--ends-at`, `--blocks`, `--from`, `--to`.
- A row's time keeps its `~` in a refusal. The legend's time and the TIMEs that a refusal offers never have one, since they're values of `--ends-at`.
- A refusal that gives a row's clock time is followed by the warning about a damaged end, if there is one, on standard error.
- The warning about the day only compares the options, so it's given even if the trace covers just one of those days. A period that's refused doesn't get it.
- If `--ends-at` leaves no time certain, the warning about a period begins `All times are uncertain`.
- With a period or `--stretches`, the message for exit code 1 never says that the faults are marked, since some may not be printed. It points to the whole timeline.
