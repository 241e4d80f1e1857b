# Notes

## Rules that must always hold
Comments in src/ cite these by number.

1. A block is never shown as occupied or clear on a guess.
2. After a missing, damaged or stale record, every block is unknown from the last trustworthy record until the next full snapshot that's used, and no longer.
3. Time never runs backward, however often the counter rolls over. Within a boot, no row shows an earlier moment of the ride than a row above it.
4. A time that isn't marked uncertain is right. Once a gap could have hidden a whole rollover, every later time is marked. With `--ends-at`, this takes the TIME given to be right, and every earlier time is marked too.
5. A file that's cut off still shows everything before the cut.
6. Every intact record that isn't stale is used. Damage before it can only hide it by passing the checksum.
7. No file crashes the program.
8. Every stale record is counted in a row. It never changes the time of another record, or marks it uncertain.
9. Picking a period or blocks never changes or hides what the whole timeline says of those blocks in that period.
10. An occupied or clear stretch's length is how long the block really was so. With `or more`, it was at least that long.
11. Setting the clock never changes the order of the rows, or the difference between any two rows' times.
12. Clock times that are set by a damaged end are never printed without a warning, whatever is picked.

## Other rules
### Rows
- Blocks are unknown before the first snapshot, which isn't a fault. A snapshot only gets a row if it ends an unknown stretch or starts the timeline.
- A new number of blocks gets a new heading.
- `last intact record` is the row of the last record used. The rows for any stale records and unreadable bytes after it follow it. The timeline says nothing about the time after its last row.
- An unknown stretch only gets `or more` as a block's first, if unreadable bytes come before the first intact record, or as its last, if the end is damaged.

### Damage and gaps
- Stray bytes count as a damaged record, even if no sequence number is missing.
- Fewer than 24 bytes after the last intact record, stale or not, are called a cut, whatever they hold. From 24 up, they're called unreadable, even if the file is also cut.
- If a record lost four or more last bytes, and the next happens to complete it (at most once in four billion times), it's the next that shows as damaged.
- A restart, a record that comes later than the controller promises, and a new number of blocks are each treated like a gap that could hide a rollover, but their uncertain times may be too long as well as too short. After a restart, time goes on from the last record by the new counter's value, so the time that the controller was off is left out.
- Between two records that are used, the rows for unreadable bytes and stale records come first, in the file's order. Then at most one gap, restart, overdue record or new number of blocks is named. After a restart, say, any missing records aren't listed.
- A record contradicts the ones before it if it's a snapshot that differs from them, or a change to the state that its block is already in. The changes since the snapshot before then aren't printed. This is only looked for while the blocks are known, so it isn't a fault before the first snapshot or after any other fault.

### Stale records
- An intact record is stale unless it's 1 to 2³¹ − 1 sequence numbers ahead of the last record used from its own boot, allowing for their rollover. A boot's first record in the file is never stale. Other boots' records in between make no difference, and nor does the number of blocks.
- Stale records share a row if nothing is between them. It's dated from the last record used, and gives the offset of the first. They bring no heading, and are never called a restart or a contradiction, since the next record that's used is compared with the last one used.

### Options
- A time without milliseconds means `.000`, so `--to 0:00:05` ends before 0:00:05.001.
- A block's number and a time's hours may have leading zeros. A space, a sign, a `~` or an empty item makes a list or a time malformed.
- If an option is given twice, the last one counts.
- Malformed options are refused before the trace is read. Only one mistake is named. Among malformed options, and then among those that don't fit the trace, the order is `--ends-at`, `--blocks`, `--from`, `--to`.

### Messages and warnings
- A refusal that gives a row's time keeps its `~`. If that's a clock time and the end is damaged, the warning about the end follows on standard error. The legend's time and the TIMEs that a refusal offers never have a `~`, since they're values of `--ends-at`.
- The warnings go under the legend. The one about the day is given if `--from`, or else `--to`, is 24 hours or more before the TIME of `--ends-at`, and names the last time that it comes again. It only compares the options, so it's given even if the trace covers just one of those days. A period that's refused doesn't get it.
- If `--ends-at` leaves no time certain, the warning about a period begins `All times are uncertain`, and a row that loses time says `all times are uncertain, especially earlier ones`. Lengths keep their own marks.
- With a period or `--stretches`, the message for exit code 1 never says that the faults are marked, since some may not be printed. It points to the whole timeline.
