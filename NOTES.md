# Notes

## Rules that must always hold
1. Every sector reads back its latest write.
2. No page is programmed twice between erasures, or out of order, across cuts and mounts too.
3. A log block that's filled in perfect order is promoted without any copying.
4. The log that's merged is always one that needs the fewest copies, of those in use. That goes for each merge of a cleanup too.
5. A write, a mount or a cleanup reports exactly the copies and erasures that it caused.
6. A request or a mount that's refused changes nothing.
7. The state, with the scratch space of a merge or a mount, is a few kilobytes, and never grows. A card never needs more RAM than README.md says, wherever it's kept, also after a cut.
8. The mapping never panics or hangs, whatever the chip answers.
9. A write makes at most `pages * pages` copies. A mount makes at most `pages`, and at most two erasures.
10. Until formatting starts again, a write that returned while the power was on is never lost, and older contents never come back, wherever and however often power is cut.
11. A stop between calls changes no later read or report, and the mount after it changes nothing on the chip.
12. The mapping never looks at or touches the chip's blocks beyond those that it uses.
13. Cleaning up never changes what any sector reads.
14. Cleaning up never makes more copies than its limit, on a chip that's right about which of its pages are programmed. It merges a log wholly or not at all.
15. Cleaning up stops only when each log that's still in use needs more copies than remain of its limit. It leaves an empty log alone.

## Other rules
- A write goes straight to its block's home if nothing at or after its position has been written, unless it continues an ordered log. Any other write needs a log, since a block's pages are programmed in rising order.
- A log that holds the start of a block in order is kept for that block. If one of its sectors is written again, that write goes to the same log, which any block may then share.
- An ordered log is promoted by the write that fills it. Any other merge waits for a cleanup, or until a write finds no log that it may use, so a write causes at most one merge.
- An overwrite of a block's first sector starts a new log, and causes a merge if none is empty. But if none is empty and that sector is already in a log, it goes to a shared log with room, or else to a log that has only one page.
- If several logs need equally few copies, the first of them is merged.
- A cleanup works out the costs again after each merge, since moving a block takes its sectors out of the other logs too. A log whose pages have all been superseded is still in use, until it's erased.
- A sector that has never been written is never copied.
- A mount finishes moving the one block that a cut caught on its way to a new home. If a log was being gathered, its other blocks stay in it until a write or a cleanup merges it again.
- A write that was cut reads as its new contents exactly if its own page was programmed.
- After a cut during formatting, a mount refuses the card if a log has a sector of a block whose home was erased. Otherwise it gives whatever is left.
