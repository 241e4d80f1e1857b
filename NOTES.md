# Notes

## Open questions
- **Should an intact change show while occupancy is unknown?** It's a fact about one block, and an investigator might want it. But the spec says that every block shows as unknown until the next snapshot, so such changes aren't printed.

## Rules that must always hold
1. A block is never shown as occupied or clear on a guess.
2. After a missing or damaged record, every block is unknown from the last trustworthy record until the next full snapshot, and no longer.
3. Time never runs backward, however often the counter rolls over.
4. A time that isn't marked uncertain is right. Once a gap could have hidden a whole rollover, every later time is marked.
5. A file that's cut off still shows everything before the cut.
6. Damage doesn't hide the intact records after it, and no file crashes the program.
