# hybridflash
A flash layer for tiny controllers. It maps whole blocks, and absorbs scattered overwrites in a few log blocks that are mapped page by page. A card of 65,536 sectors needs under 8 KiB of RAM, counting the stack of a merge, and no heap, where a map of every page would take 128 KiB.

Add it with `stet add DIR cards/hybridflash`, where DIR is this folder.

```stet
import cards/hybridflash { Mapping }
import cards/hybridflash/flash { Flash, Geometry }
import cards/hybridflash/simulated { SimulatedFlash }

fn main() {
  // The chip has 1,024 blocks for data, 8 for logs and 1 spare.
  var chip = SimulatedFlash(Geometry { blocks: 1033, pages_per_block: 64, page_size: 512 })
  with Flash = edit chip {
    var card = Mapping<1024, 64, 8>.format(), buffer = [u8(0); 512]
    for sector in 0..64 { _ = card.write(sector, ['a'; 512]) }
    for sector in 0..63 { _ = card.write(sector, ['b'; 512]) }
    report = card.write(63, ['b'; 512])
    Console.print("{report}")  // promoted a log: 0 copies, 1 erasure

    card.read(5, edit buffer)
    Console.print("{Char(buffer[0])}")  // b
  }
}
```

| Call | What it does |
|-|-|
| `Mapping<blocks, pages, logs>.format()` | Erases `blocks + logs + 1` blocks of the chip, and returns a blank card of `blocks * pages` sectors. It fails with `WrongChip` if the chip doesn't fit. |
| `write(sector, contents)` | Stores a sector, and returns a `Report` with the `merge`, `copies` and `erasures` that this caused. |
| `read(sector, edit buffer)` | Gives the sector's latest write, or bytes of 0xff if it has had none. |
| `sector_count()`, `sector_size` | The card's size. A sector is one page of the chip. |

`read` and `write` fail with `:no_such_sector` or `:wrong_size`. A block can have 2 to 255 pages, and a mapping can use up to 65,536 blocks. Always use a mapping with the chip that it formatted. For a real chip, provide the port in flash.stet. The map is only in RAM, so a card doesn't survive a loss of power.

demo/main.stet takes a small card through each kind of merge: `stet build demo/main.stet -o tmp/demo && tmp/demo`.

## Merges
When a write finds no log that it can use, the log that needs the fewest copies is merged. A log that fills in perfect order is promoted at once.

| The log holds | It's | Copies | Erasures |
|-|-|-|-|
| a whole block, in order | promoted to be that block | none | 1 |
| the start of a block, in order | completed, and then promoted | the rest of that block | 1 |
| anything else | gathered into fresh blocks | each block that has a current sector in it | 1, and 1 for each block |

So the worst write costs `pages * pages` copies. These are the averages for a write to a full `Mapping<1024, 64, 8>`, from bench/main.stet. The time is the mapping's own, on an x86-64 server.

| Writes | Copies | Erasures | Time |
|-|-:|-:|-:|
| The card in order | 0 | 0.016 | 20 ns |
| Files and their table | 0.00 | 0.016 | 60 ns |
| 100 hot sectors | 0.37 | 0.021 | 100 ns |
| 20 blocks' first sectors | 0.01 | 0.016 | 50 ns |
| Anywhere in 8 blocks | 1.46 | 0.039 | 140 ns |
| Anywhere on the card | 44.56 | 0.720 | 150 ns |

## Memory
| | At most, in bytes | For `Mapping<1024, 64, 8>` |
|-|-|-:|
| The map | `4 * blocks + blocks / 8 + logs * (4 * pages + 4) + 32` | 6.2 KiB |
| The stack, with a merge's scratch space | `6 * pages + blocks / 8 + 1280` | 1.3 KiB |

The stack is for x86-64, and leaves out the chip's driver.

## What's proved
These are proved for the sizes in the demo and the benchmark, and not for all sizes at once. Panics aren't ruled out.
- A write programs one page, and reports exactly the copies and erasures that it asked the chip for.
- A write that reports a promotion made no copies and one erasure.
- A request is refused exactly when its sector or its size is wrong. A refused write changes neither the map nor the chip.
- The search for the cheapest log returns one whose count of copies is the lowest. That the counts are right, and that a write merges that log, is only tested.
- Reads and writes end, if the chip's calls do. At the benchmark's size and on the simulated chip, they never allocate.

## What's tested, or checked as it runs
- Every sector reads back its latest write, a log filled in perfect order is always promoted, and the log that's merged needs the fewest copies. An audit works these out from the chip's contents after each write, for every sequence of 6 or 7 writes to tiny cards, and for random traffic on small ones.
- Each write's report matches a plain version's, up to the largest number of pages and of blocks.
- No page is programmed twice between erasures, or out of order in its block. The simulated chip checks that on every call, and panics. A real chip's driver may not.
- test/memory.sh measures the map and the stack in built code, at four sizes that include the most pages and the most blocks.
