# Notes

## Open questions
- **Should a card survive a loss of power?** SPEC.md doesn't say so, and it doesn't: the map is kept only in RAM, and can't be rebuilt from the chip. Bad blocks and static wear leveling are left out for the same reason.
- **Should an old, costly log ever be merged first?** SPEC.md says never, so logs full of scattered pages that nobody writes again can stay for good, and later writes share the logs that are left.
- **Should a chip that misreports its pages be noticed?** SPEC.md has no faulty chips, and it isn't. If `is_programmed` wrongly says no, a merge leaves that sector behind, and it then reads as 0xff.

## Rules that must always hold
1. Every sector reads back its latest write.
2. No page is programmed twice between erasures.
3. A log block that's filled in perfect order is promoted without any copying.
4. The log that's merged is always one that needs the fewest copies.
5. A write reports exactly the copies and erasures that it caused.
6. A request that's refused changes nothing.
7. The state, with a merge's scratch space, is a few kilobytes, and never grows.
8. The mapping never panics, whatever the chip answers.
9. A write makes at most `pages * pages` copies.

## Other rules
- A write goes straight to its block's home if nothing at or after its position has been written, unless it continues an ordered log. Any other write needs a log, since a block's pages are programmed in rising order.
- A log that holds the start of a block in order is kept for that block. If one of its sectors is written again, that write goes to the same log, which any block may then share.
- An ordered log is promoted by the write that fills it. Any other merge waits until a write finds no log that it may use, so a write causes at most one merge.
- An overwrite of a block's first sector starts a new log, and causes a merge if none is empty. But if none is empty and that sector is already in a log, it goes to a shared log with room, or else to a log that has only one page.
- If several logs need equally few copies, the first of them is merged.
- A sector that has never been written is never copied.
