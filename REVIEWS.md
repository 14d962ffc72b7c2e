# Reviews

Both bugs below have since been fixed, and `cut_power_after` no longer brings the power back. README.md now lists a driver's duties. The owner has settled that the other questions change nothing.

## 2027-01-07, after cleaning up was added
One bug, in the limits on memory. I found no lost write, wrong read, wrong report or panic on a chip that behaves as README.md asks.

### Bug: in a user's program, a card takes more RAM than README.md allows
**Input.** Build this with `stet build FILE --lib c`. Read `own_stack` in the header, or link it with a driver that notes how deep the stack is when it's called.

```stet
import ./hybridflash { Mapping, Refusal, Report, WrongCard, WrongChip }

export fn run(edit buffer: [u8], sector: Int) fails WrongChip | WrongCard | Refusal {
  var repair = Report {}
  var card = Mapping<1024, 64, 8>.mount(edit repair)
  _ = card.write(sector, buffer)
  card.read(sector, edit buffer)
}
```

For the deepest call, write sectors 0 to 63, and then again, with the power cut just before the promotion's erasure. Then call it once more, so that its mount has that to finish.

**The right answer.** README.md says that this card "needs under 8 KiB of RAM, counting the stack of a merge or a mount", and the ticket for mounting required that. Its table limits the map to 6,352 bytes, and gives limits for other sizes.

**What it did.** It took 8,336 bytes, without the driver, and `card` alone has 6,912 of those. With nothing to finish it took 8,064, so a controller that sets aside 8 KiB would only overflow after a cut. More logs make it worse:

| Size | README.md allows | `test/memory.sh` reports | The header says | Measured after the cut |
|-|-:|-:|-:|-:|
| `<1024, 64, 8>` | under 8,192 | 7,632 | 8,448 | 8,336 |
| `<1024, 64, 16>` | 10,484 | 9,712 | 11,008 | 10,848 |
| `<64, 64, 32>` | 10,568 | 10,040 | 12,352 | 12,144 |

These are bytes for the map and the stack together, on x86-64. An ordinary program that adds the package is no different: each log of 64 pages adds 320 bytes to its frame, where README.md allows 260. `test/memory.sh`, which users are told to measure with, passes all three sizes.

### For the owner to decide
README.md or NOTES.md allows each of these, but they could hurt a user. "Full" is a `Mapping<4, 4, 2>` with every sector written.
- **Should the spare bytes have a checksum?** Full, and write 5. With one bit of that page's position or block flipped, the mount succeeds, 5 has its old contents back, and 4 or 1 has 5's new ones. README.md doesn't tell a driver to protect those bytes.
- **Should one bad page cost the whole card?** Full, and write 5. If the log's next page is half programmed, with its spare bytes still 0xff, the mount gives `WrongCard`. A foreign card gets the same refusal, so a caller may well format it.
- **Should a wrong `is_programmed` still go unnoticed, now that an idle card merges?** Full, write 1, and clean up while the chip says that sector 2's page is erased. Sector 2 then reads as 0xff, with no warning. The opposite mistake is NOTES.md's open question: after writing 3 twice to a blank card, a limit of 1 made 4 copies.
- **Should a mount with too few blocks be able to ruin a card?** Write only sector 40 of a `Mapping<16, 4, 2>`. It mounts as a blank `Mapping<4, 4, 2>`, and after one write to that, the right sizes get `WrongCard`.
- **Should a cleanup be able to spare ordered logs?** Rewriting 6,400 sectors of a full `Mapping<1024, 64, 8>` in order needs no copies. With `clean_up(100)` after each write it took 409,500, and after every 16th, 13,852. Writing one sector 10,000 times, with a cleanup after each, put 20,000 erasures on three blocks.
- **Should a short idle time be of use on a scattered card?** After 3,000 random writes to that card, 100 cleanups with a limit of 1,000 left all 8 logs in use.
- **Should a negative limit count as 0?** It panics, and a limit that's worked out from the time that's left can easily be one.
- **Should a format that was cut leave the old data readable?** Cut after one erasure, a full card mounted with 12 of its 16 sectors intact.

### What else I tried
- 37 million random calls on 12 sizes, from `<1, 2, 1>` to 255 pages, 260 logs and 65,533 blocks, with cuts in writes, cleanups, mounts and formats. After each I checked every sector, the report against the chip's counts, and a twin card that's mounted after every call. After each cleanup I checked its limit, and that what was left of it could empty no more.
- Sectors of nothing but 0xff, sector numbers at the ends of Int, an empty buffer, and the largest limit.
- README.md's example, released as a user's program, and a driver that copies by reading and programming. The demo, and the benchmark, whose copies and erasures match README.md.
- `test/release.sh` and `prove_size.sh` at five sizes that slow/sizes.sh doesn't have. All passed.

## 2027-01-07, a second look at the same code
One more bug in the limits on memory, and the one above is still open. I too found no lost write, wrong read, wrong report or panic on a chip that behaves as README.md asks.

### Bug: at some ordinary sizes, formatting and mounting take more stack than the whole map
**Input.** Run `test/memory.sh 512 128 8`. That card has 65,536 sectors, like README.md's, in blocks of 128 pages. To see it as a user would, add the package to a new project, export the script's `Card` with a driver that notes how deep the stack is, and release it with `--lib c`. Then call `format`, or `mount` on a blank chip. It takes no cut.

**The right answer.** README.md's table allows that card at most 2,112 bytes of stack to format, and 2,626 to mount. With its map, that's 8,914. NOTES.md's rule 7 says "a few kilobytes".

**What it did.** The script failed. In the released library, formatting took 7,072 bytes of stack and mounting 7,648, on top of a map of 6,272. That's 13,920, so a controller that's sized by the table would overflow as it starts.

| Size | Map | Stack allowed to mount | The header says | Measured on a blank chip |
|-|-:|-:|-:|-:|
| `<512, 128, 8>` | 6,272 | 2,626 | 8,304 | 7,648 |
| `<512, 64, 24>` | 8,384 | 1,990 | 9,904 | 9,504 |
| `<256, 255, 16>` | 17,472 | 3,866 | 19,488 | 18,304 |
| `<503, 128, 8>`, which is fine | 6,232 | 2,624 | 1,984 | 1,360 |

These are bytes, on x86-64. Of nearly 400 sizes, 15 did this, all with 250, 256 or 512 blocks. `<511, 128, 8>`, `<513, 128, 8>` and `<512, 128, 7>` don't. Some maps are also a little over their limit, though their blocks don't have 8 or 16 pages: `<512, 64, 10>` has 4,800 bytes, where 4,760 are allowed.

It isn't the bug above, which the script misses. Here the card is a field of a record that a function returns, and `<512, 128, 8>` in a local variable takes about as much as its neighbor. README.md does say to measure your own size, but a user who does is given no way to get under the limit.

### For the owner to decide
README.md allows each of these, and the review above doesn't list them. "Full" is as it is there.
- **Should a half-erased block be able to lose data without warning?** An erasure is a real chip's slowest change, so a cut is likely to fall in one. Full, write 1, 1, 0 and 1, and clean up, with a cut that lets the first erasure clear only its block's first page. The mount succeeds, and reports a repair. Sector 0 then reads as 0xff and 1 has older contents, though the half-erased log held nothing that was current. Of 65,372 random half erasures, 111 gave wrong sectors, and 7,884 got the card refused.
- **Should a driver be able to say that a program or a copy failed?** The port gives it no way but to panic. Full, write 1, and clean up while the chip drops the third copy. The old home is erased all the same, the report is as usual, and sector 2 is gone for good. A write whose program is dropped succeeds too, and its sector reads as 0xff.
- **Should an old map go on working after its chip is mounted again?** Nothing but README.md's warning stops it. Full, mount a second map, and rewrite 0 to 3 through the first: the second reads 0 as 0xff. Or write 5 through one and 9 through the other, and the same page is programmed twice.
- **Should `cut_power_after` bring the power back?** After `cut_power_after(0)`, a `cut_power_after(5)` turns it on again, with no `restore_power()`. A user's test that does so before it drops its map would go on with one that's out of date.

### What else I tried
- Every state that eight tiny cards can reach, from `<1, 2, 1>` to `<2, 2, 2>`, `<2, 3, 1>` and `<1, 4, 1>`, by writes, cleanups, mounts and formats that are each cut at every change. That's 3.8 million states, keeping only the order of each block's stamps, and for six of the cards, one random order of the chip's blocks. I checked every sector, the rules of flash, the reports and the limit, and that a stop changes nothing in the next call. The search caught a slip that I planted in a copy.
- The largest sizes: `<65534, 255, 1>`, `<1, 2, 65534>` and `<32768, 2, 32767>`. Each read back after scattered writes, a mount and a cleanup. The slowest call was the last one's cleanup, at 15 seconds.
- Users' programs, each of which was released: one that formats if the mount is refused, one with two sizes on two chips, one with its own driver and a list of cards, and a freestanding C library. C can't provide `Flash` itself once the package has been added, so that one needs a port of its own that forwards to C, which README.md doesn't mention.
- `stet release` of the package, `stet prove deps` in a user's project, and `test/release.sh` at four more sizes. `prove_size.sh` proves `<512, 128, 8>`, and refuses sizes that are too small.
- Interleaved files, reversed writes and hot headers. README.md's figures for a used card held, though one run in four cost 30 copies for each hot write, where it says about 17. After a full cleanup, two files that are written side by side need no copies, as the ticket wants.
