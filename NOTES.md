# Notes

## Open questions
- **Should stray bytes or a stall excuse a contradiction?** Today they do, even if no sequence number is missing, and the rows before them stand. That's right if the change went unrecorded during the fault. If it came earlier, the rows since the last snapshot are wrong, for up to 2 seconds. The other way is to make those unknown too, which would hide the last changes before the fault.
- **Should a read that fails midway count as a cut?** Today nothing is printed, and the exit code is 2. The other way is to print what was read, as for a file that's cut off.
- **Is it a fault if a record lost its last bytes, and the next one supplies them?** Today it isn't, since the record passes its checksum and the timeline is right. The other way is to count it as damage, which would warn that the file has lost bytes, but make the blocks unknown.
- **Should an intact change show while occupancy is unknown?** It's a fact about one block, and an investigator might want it. But the spec says that every block shows as unknown until the next snapshot, so such changes aren't printed.
- **Can a real controller promise a record every 2 seconds?** The spec doesn't say how to tell whether a gap could hide a rollover, so FORMAT.md asks for that promise. If a controller stalls for a whole rollover and then goes on with the next sequence number, nothing in the trace shows it.
- **Can a real controller count its starts?** FORMAT.md asks it never to use a boot number twice in one trace. If it did, and every record in between were lost, nothing in the trace would tell the two boots apart, and an unmarked time could be wrong.

## Rules that must always hold
1. A block is never shown as occupied or clear on a guess.
2. After a missing, damaged or stale record, every block is unknown from the last trustworthy record until the next full snapshot that's used, and no longer.
3. Time never runs backward, however often the counter rolls over.
4. A time that isn't marked uncertain is right. Once a gap could have hidden a whole rollover, every later time is marked.
5. A file that's cut off still shows everything before the cut.
6. Damage doesn't hide the intact records after it, unless it passes the checksum, and no file crashes the program.
7. Within a boot, no row shows an earlier moment of the ride than a row above it.
8. A stale record never changes the time of another record, or marks it uncertain.
9. Every intact record that isn't stale is used, and every stale one is counted in a row.

## Other rules
- Blocks are unknown before the first snapshot. That isn't a fault.
- A snapshot only gets a row if it ends an unknown stretch or starts the timeline.
- Stray bytes count as a damaged record, even if no sequence number is missing.
- A record contradicts the ones before it if it's a snapshot that differs from them, or a change to the state that its block is already in. The unrecorded change could have come at any time since the snapshot before, so all is unknown from that snapshot on, and the changes since it aren't printed.
- Contradictions are only looked for while the blocks are known. So one before the first snapshot isn't a fault, and after any other fault the earlier rows stand.
- A record that lost up to three last bytes still counts as intact if the next record begins with the same bytes. That isn't a fault. If it lost more, and the next still happens to complete it (at most once in four billion times), it's the next that shows as damaged.
- These are treated like a gap that could hide a rollover: a restart, a record that comes later than the controller promises, and a new number of blocks. Their uncertain times may be too long as well as too short. Records are never reordered, so one that's called missing may be elsewhere in the file.
- Between two records that are used, only one such fault or gap is named. After a restart, say, any missing records aren't listed.
- An intact record is stale unless it's 1 to 2³¹ − 1 sequence numbers ahead of the last record used from its own boot, allowing for their rollover. A boot's first record in the file is never stale. Other boots' records in between make no difference, and nor does the number of blocks.
- A stale record brings no heading, and is never called a restart or a contradiction. The next record that's used is compared with the last one used.
- Stale records share a row if nothing is between them. It's dated from the last record used, and gives the offset of the first. These rows and those for unreadable bytes come in the file's order, and before any row for a gap or a restart.
- `last intact record` is the row of the last record used. The rows for any stale records and unreadable bytes after it follow it.
- After a restart, time goes on from the last record by the new counter's value. The time that the controller was off is left out.
- A new number of blocks gets a new heading.
- Fewer than 24 bytes after the last intact record, stale or not, are called a cut, whatever they hold. More are called unreadable, even if the file is also cut.
- A cut exactly between two records looks like the end of the trace, and isn't a fault. The timeline says nothing about the time after its last row.
