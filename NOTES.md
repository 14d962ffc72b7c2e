# Notes

## Open questions
- **Should an old, costly log ever be merged first?** SPEC.md says never, so logs full of scattered pages that nobody writes again can stay for good, and later writes share the logs that are left. It takes little: after 1,000 random writes to `Mapping<1024, 64, 8>`, 100 hot sectors cost 17 copies for each write in place of 0.4. Merging a log that has long been idle would free it, but breaks rule 4.
- **Should a card survive a loss of power?** SPEC.md doesn't say so, and it doesn't: the map is kept only in RAM, and can't be rebuilt from the chip. Bad blocks are left out for the same reason.
- **Should a chip that misreports its pages be noticed?** SPEC.md has no faulty chips, and it isn't. If `is_programmed` wrongly says no, a merge leaves that sector behind, and it then reads as 0xff.
- **Should wear be leveled?** SPEC.md doesn't ask, and it isn't. A gathered log keeps its block, so a million writes to one sector of that card erase two blocks about 7,800 times each, and no others. Giving logs other blocks in turn would spread that, for some extra copies.
- **Should a rewrite that starts over get a new log?** It stays in the log that it began, so writing a block's first two sectors and then all of it in order ends in no promotion, and the block may be gathered later. A new log would save that, but each rewrite of a hot first sector would then take one too.

## Rules that must always hold
1. Every sector reads back its latest write.
2. No page is programmed twice between erasures.
3. A log block that's filled in perfect order is promoted without any copying.
4. The log that's merged is always one that needs the fewest copies.
5. A write reports exactly the copies and erasures that it caused.
6. A request that's refused changes nothing.
7. The state, with a merge's scratch space, is a few kilobytes, and never grows.
8. The mapping never panics, whatever the chip answers.
9. A write makes at most `pages * pages` copies.

## Other rules
- A write goes straight to its block's home if nothing at or after its position has been written, unless it continues an ordered log. Any other write needs a log, since a block's pages are programmed in rising order.
- A log that holds the start of a block in order is kept for that block. If one of its sectors is written again, that write goes to the same log, which any block may then share.
- An ordered log is promoted by the write that fills it. Any other merge waits until a write finds no log that it may use, so a write causes at most one merge.
- An overwrite of a block's first sector starts a new log, and causes a merge if none is empty. But if none is empty and that sector is already in a log, it goes to a shared log with room, or else to a log that has only one page.
- If several logs need equally few copies, the first of them is merged.
- A sector that has never been written is never copied.
