# hybridflash
A flash layer for tiny controllers. It maps whole blocks, and absorbs scattered overwrites in a few log blocks that are mapped page by page. A card of 65,536 sectors needs under 8 KiB of RAM, counting the stack of a merge, and no heap, where a map of every page would take 128 KiB.

Add it with `stet add DIR cards/hybridflash`, where DIR is this folder.

```stet
import cards/hybridflash { Mapping }
import cards/hybridflash/flash { Flash, Geometry }
import cards/hybridflash/simulated { SimulatedFlash }

fn main() {
  // The chip has 1,024 blocks for data, 8 for logs and 1 spare.
  var chip = SimulatedFlash(Geometry { blocks: 1033, pages_per_block: 64, page_size: 512 })
  with Flash = edit chip {
    var card = Mapping<1024, 64, 8>.format(), buffer = [u8(0); 512]
    for sector in 0..64 { _ = card.write(sector, ['a'; 512]) }
    for sector in 0..63 { _ = card.write(sector, ['b'; 512]) }
    report = card.write(63, ['b'; 512])
    Console.print("{report}")  // promoted a log: 0 copies, 1 erasure

    card.read(5, edit buffer)
    Console.print("{Char(buffer[0])}")  // b
  }
}
```

| Call | What it does |
|-|-|
| `Mapping<blocks, pages, logs>.format()` | Erases `blocks + logs + 1` blocks of the chip, and returns a blank card of `blocks * pages` sectors. It fails with `WrongChip` if the chip doesn't fit. |
| `write(sector, contents)` | Stores a sector, and returns a `Report` with the `merge`, `copies` and `erasures` that this caused. |
| `read(sector, edit buffer)` | Gives the sector's latest write, or bytes of 0xff if it has had none. |
| `sector_count()`, `sector_size` | The card's size. A sector is one page of the chip. |

`read` and `write` fail with `:no_such_sector` or `:wrong_size`. A block can have 2 to 255 pages, and a mapping can use up to 65,536 blocks, or else `format` panics. Always use a mapping with the chip that it formatted. For a real chip, provide the port in flash.stet. The map is only in RAM, so a card doesn't survive a loss of power.

demo/main.stet takes a small card through each kind of merge: `stet build demo/main.stet -o tmp/demo && tmp/demo`.

## Merges
When a write finds no log that it can use, the log that needs the fewest copies is merged. A log that fills in perfect order is promoted at once.

| The log holds | It's | Copies | Erasures |
|-|-|-|-|
| a whole block, in order | promoted to be that block | none | 1 |
| the start of a block, in order | completed, and then promoted | the rest of that block | 1 |
| anything else | gathered into fresh blocks | each block that has a current sector in it | 1, and 1 for each block |

So the worst write costs `pages * pages` copies. These are the averages for a write to a freshly filled `Mapping<1024, 64, 8>`, from bench/main.stet. The time is the mapping's own, on an x86-64 server.

| Writes | Copies | Erasures | Time |
|-|-:|-:|-:|
| The card in order | 0 | 0.016 | 20 ns |
| Files and their table | 0.00 | 0.016 | 70 ns |
| 100 hot sectors | 0.37 | 0.021 | 120 ns |
| 20 blocks' first sectors | 0.01 | 0.016 | 50 ns |
| Anywhere in 8 blocks | 1.46 | 0.039 | 160 ns |
| Anywhere on the card | 44.56 | 0.720 | 210 ns |

**A used card can do far worse.** Logs full of scattered sectors are never the cheapest, so they stay, and later writes share what's left. After just 1,000 writes anywhere on the card, the 100 hot sectors cost about 17 copies for each write, and the 20 first sectors about 63. Wear isn't leveled either, so a hot sector's erasures fall on two or three blocks.

## Memory
| | At most, in bytes | For `Mapping<1024, 64, 8>` |
|-|-|-:|
| The map | `4 * blocks + blocks / 8 + logs * (4 * pages + 4) + 32` | 6.2 KiB |
| The stack, with a merge's scratch space | `6 * pages + blocks / 8 + 1280` | 1.1 KiB |

If a block has 8 or 16 pages, the compiler may pad the map by up to `8 * pages` bytes more. The stack is for x86-64, and leaves out the chip's driver. These limits come from measuring, so **measure your own size** with `test/memory.sh BLOCKS PAGES LOGS`.

## What's proved
These hold after any sequence of calls. The claims are on `format`, `read` and `write` in hybridflash.stet, and in proved.stet.

Whatever the chip answers:
- **No page is programmed twice between erasures,** or after a later page of its block. Nothing outside the formatted blocks is touched.
- **The mapping never panics,** and its reads and writes end, as long as the chip's driver does the same.
- **A log that's filled in perfect order is promoted** by the write that fills it, with no copies and one erasure. While it's in order, each next sector of its block goes to that log, and causes no merge.
- No log is completed or gathered while one is empty. Nor while a shared log has room, unless the write is to a block's first sector.
- A write programs one page, and reports exactly the copies and erasures that it asked the chip for. It merges at most one log, and makes at most `pages * pages` copies.
- A request is refused exactly when its sector or its size is wrong, and a chip exactly when it doesn't fit. A refusal changes neither the map nor the chip.

If the chip behaves like the model in chip.stet, so that each page keeps what it was given until its block is erased, and `is_programmed` is right:
- **Every sector reads back its latest write,** or 0xff if it has had none. An erased page is never copied.
- **No other log would have taken fewer copies than the one that's merged.** A log's cost is defined from the sectors that have been written, as in the table of merges. The mapping's estimate and the copies that merging it makes are both proved to equal that.
- An ordered log keeps its order until a write goes to it, and is never gathered while it's in order. Once it has two sectors, a write to another block can complete it, but can't spoil it.
- Rewriting a block in order ends in a promotion, and only its first write can cause copies. That's for a block whose first sector has been written, and isn't in a log.

On the simulated chip, reads and writes never allocate.

### Where the proofs stop
- They take it that only this mapping uses its blocks, and that it's always used with the chip that it formatted. They don't cover a driver, a chip that fails to program or erase, or a loss of power.
- Stet proves each size separately. `stet prove` covers all of the above for `Mapping<1024, 64, 8>`, and building your program doesn't repeat it for another size. Releasing it repeats only a part, which can take a minute.

**To prove your own size,** run `./prove_size.sh BLOCKS PAGES LOGS` in this folder, which takes about a minute. It exits with 0 only if every claim is proved. slow/sizes.sh does that for the smallest card, the most pages, the most blocks and three ordinary sizes.

## What's only tested, or checked as it runs
- Which log takes a scattered write, and which is merged in a tie. Each write's report is compared with a plain version's, up to the largest number of pages and of blocks.
- That the model and the costs mean what they should. An audit works out reading back, promotion and the cheapest log from the simulated chip's contents, for every sequence of 6 or 7 writes to tiny cards, and for random traffic on small ones. Another test reaches `pages * pages` copies.
- Which of the two refusals a bad request gets.
- That a program which imports the package can be released. test/release.sh tries a small card, and slow/sizes.sh each of its sizes.
- That the simulated chip behaves like the model. It also checks the rules of flash on every call, and panics if a caller breaks one. Its four counters keep their overflow guards, which `stet add` reports.
- The limits on memory. test/memory.sh measures the map and the stack in built code, at sizes that include the most pages and the most blocks, and slow/memory.sh does so at 70 more.
