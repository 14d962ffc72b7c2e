# Reviews

## 2027-01-07, after cleaning up was added
One bug, in the limits on memory. I found no lost write, wrong read, wrong report or panic on a chip that behaves as README.md asks.

### Bug: in a user's program, a card takes more RAM than README.md allows
**Input.** Build this with `stet build FILE --lib c`. Read `own_stack` in the header, or link it with a driver that notes how deep the stack is when it's called.

```stet
import ./hybridflash { Mapping, Refusal, Report, WrongCard, WrongChip }

export fn run(edit buffer: [u8], sector: Int) fails WrongChip | WrongCard | Refusal {
  var repair = Report {}
  var card = Mapping<1024, 64, 8>.mount(edit repair)
  _ = card.write(sector, buffer)
  card.read(sector, edit buffer)
}
```

For the deepest call, write sectors 0 to 63, and then again, with the power cut just before the promotion's erasure. Then call it once more, so that its mount has that to finish.

**The right answer.** README.md says that this card "needs under 8 KiB of RAM, counting the stack of a merge or a mount", and the ticket for mounting required that. Its table limits the map to 6,352 bytes, and gives limits for other sizes.

**What it did.** It took 8,336 bytes, without the driver, and `card` alone has 6,912 of those. With nothing to finish it took 8,064, so a controller that sets aside 8 KiB would only overflow after a cut. More logs make it worse:

| Size | README.md allows | `test/memory.sh` reports | The header says | Measured after the cut |
|-|-:|-:|-:|-:|
| `<1024, 64, 8>` | under 8,192 | 7,632 | 8,448 | 8,336 |
| `<1024, 64, 16>` | 10,484 | 9,712 | 11,008 | 10,848 |
| `<64, 64, 32>` | 10,568 | 10,040 | 12,352 | 12,144 |

These are bytes for the map and the stack together, on x86-64. An ordinary program that adds the package is no different: each log of 64 pages adds 320 bytes to its frame, where README.md allows 260. `test/memory.sh`, which users are told to measure with, passes all three sizes.

### For the owner to decide
README.md or NOTES.md allows each of these, but they could hurt a user. "Full" is a `Mapping<4, 4, 2>` with every sector written.
- **Should the spare bytes have a checksum?** Full, and write 5. With one bit of that page's position or block flipped, the mount succeeds, 5 has its old contents back, and 4 or 1 has 5's new ones. README.md doesn't tell a driver to protect those bytes.
- **Should one bad page cost the whole card?** Full, and write 5. If the log's next page is half programmed, with its spare bytes still 0xff, the mount gives `WrongCard`. A foreign card gets the same refusal, so a caller may well format it.
- **Should a wrong `is_programmed` still go unnoticed, now that an idle card merges?** Full, write 1, and clean up while the chip says that sector 2's page is erased. Sector 2 then reads as 0xff, with no warning. The opposite mistake is NOTES.md's open question: after writing 3 twice to a blank card, a limit of 1 made 4 copies.
- **Should a mount with too few blocks be able to ruin a card?** Write only sector 40 of a `Mapping<16, 4, 2>`. It mounts as a blank `Mapping<4, 4, 2>`, and after one write to that, the right sizes get `WrongCard`.
- **Should a cleanup be able to spare ordered logs?** Rewriting 6,400 sectors of a full `Mapping<1024, 64, 8>` in order needs no copies. With `clean_up(100)` after each write it took 409,500, and after every 16th, 13,852. Writing one sector 10,000 times, with a cleanup after each, put 20,000 erasures on three blocks.
- **Should a short idle time be of use on a scattered card?** After 3,000 random writes to that card, 100 cleanups with a limit of 1,000 left all 8 logs in use.
- **Should a negative limit count as 0?** It panics, and a limit that's worked out from the time that's left can easily be one.
- **Should a format that was cut leave the old data readable?** Cut after one erasure, a full card mounted with 12 of its 16 sectors intact.

### What else I tried
- 37 million random calls on 12 sizes, from `<1, 2, 1>` to 255 pages, 260 logs and 65,533 blocks, with cuts in writes, cleanups, mounts and formats. After each I checked every sector, the report against the chip's counts, and a twin card that's mounted after every call. After each cleanup I checked its limit, and that what was left of it could empty no more.
- Sectors of nothing but 0xff, sector numbers at the ends of Int, an empty buffer, and the largest limit.
- README.md's example, released as a user's program, and a driver that copies by reading and programming. The demo, and the benchmark, whose copies and erasures match README.md.
- `test/release.sh` and `prove_size.sh` at five sizes that slow/sizes.sh doesn't have. All passed.
