# Notes

## Open questions
- **Should a card survive a loss of power?** SPEC.md doesn't say so, and it doesn't: the map is kept only in RAM, and can't be rebuilt from the chip. Bad blocks and static wear leveling are left out for the same reason.
- **Should an old, costly log ever be merged first?** SPEC.md says never, so logs full of scattered pages that nobody writes again can stay for good, and later writes share the logs that are left.

## Rules that must always hold
1. Every sector reads back its latest write.
2. No page is programmed twice between erasures.
3. A log block that's filled in perfect order is promoted without any copying.
4. The log that's merged is always one that needs the fewest copies.
5. A write reports exactly the copies and erasures that it caused.
6. A request that's refused changes nothing.
7. The state is a few kilobytes, and never grows.
