# Notes

## Rules that must always hold
1. Every sector reads back its latest write, until formatting starts again. No merge, cleanup or cut, wherever and however often it comes, loses a write that returned while the power was on, or brings older contents back.
2. No page is programmed twice between erasures, or out of order, across cuts and mounts too.
3. A log that's filled in perfect order is promoted without any copying.
4. The log that's merged, by a write or a cleanup, is always one that needs the fewest copies, of those in use.
5. A write, a mount or a cleanup reports exactly the copies and erasures that it caused.
6. A write makes at most `pages * pages` copies. A mount makes fewer than `pages`, and at most one erasure.
7. A cleanup never makes more copies than its limit, on a chip that's right about which of its pages are programmed, and stops only when each log that's still in use needs more than remain. It merges a log wholly or not at all, and never an empty one.
8. A request or a mount that's refused changes nothing.
9. A stop between calls changes no later read or report, and the mount after it changes nothing on the chip.
10. The state, with the scratch space of a merge or a mount, is a few kilobytes, and never grows. A card never needs more RAM than README.md says, wherever it's kept, also after a cut.
11. The mapping never panics or hangs, whatever the chip answers.
12. The mapping never looks at or touches the chip's blocks beyond those that it uses.

## Other rules
- A write goes straight to its block's home if nothing at or after its position has been written, unless it continues an ordered log. Any other write needs a log.
- An ordered log is kept for its block. If one of its sectors is written again, that write goes to the same log, which is then a shared one.
- An overwrite of a block's first sector starts a new log, and causes a merge if none is empty. But if none is empty and that sector is already in a log, it goes to a shared log with room, or else to a log that has only one page.
- If several logs need equally few copies, the first of them is merged.
- A cleanup works out the costs again after each merge, since moving a block takes its sectors out of the other logs too.
- A log whose pages have all been superseded is still in use, until it's erased.
- If a cut catches a log being gathered, the blocks that hadn't begun to move stay in it, until a write or a cleanup merges it again.
- A write that was cut reads as its new contents exactly if its own page was programmed.
- After a cut during formatting, a mount refuses the card if a log has a sector of a block whose home was erased. Otherwise it gives whatever is left.
