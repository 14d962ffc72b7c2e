# hybridflash
A flash layer for tiny controllers. It maps whole blocks, and absorbs scattered overwrites in a few log blocks that are mapped page by page. A card of 65,536 sectors needs under 8 KiB of RAM, counting the stack of a merge or a mount, and no heap, where a map of every page would take 128 KiB. Its power can be cut without warning, since mounting rebuilds the map from the chip.

Add it with `stet add DIR cards/hybridflash`, where DIR is this folder.

```stet
import cards/hybridflash { Mapping, Report }
import cards/hybridflash/flash { Flash, Geometry }
import cards/hybridflash/simulated { SimulatedFlash }

fn main() {
  // The chip has 1,024 blocks for data, 8 for logs and 1 spare.
  var chip = SimulatedFlash(Geometry { blocks: 1033, pages_per_block: 64, page_size: 512 })
  var buffer = [u8(0); 512], repair = Report {}
  with Flash = edit chip {
    var card = Mapping<1024, 64, 8>.format()
    for sector in 0..64 { _ = card.write(sector, ['a'; 512]) }
    for sector in 0..63 { _ = card.write(sector, ['b'; 512]) }
    report = card.write(63, ['b'; 512])
    Console.print("{report}")  // promoted a log: 0 copies, 1 erasure

    card.read(5, edit buffer)
    Console.print("{Char(buffer[0])}")  // b
  }

  // There's no unmounting. The power fails just as this rewrite is about to be promoted.
  chip.cut_power_after(64)
  with Flash = edit chip {
    var card = Mapping<1024, 64, 8>.mount(edit repair)
    for sector in 0..64 { _ = card.write(sector, ['c'; 512]) }
  }

  chip.restore_power()
  with Flash = edit chip {
    var card = Mapping<1024, 64, 8>.mount(edit repair)
    Console.print("{repair}")  // promoted a log: 0 copies, 1 erasure

    card.read(5, edit buffer)
    Console.print("{Char(buffer[0])}")  // c

    // This overwrite goes to a log. The host then falls idle, so there's time for 100 copies.
    _ = card.write(5, ['d'; 512])
    cleanup = card.clean_up(100)
    Console.print("{cleanup}")  // emptied 1 log: 64 copies, 2 erasures, 0 still in use
  }
}
```

| Call | What it does |
|-|-|
| `Mapping<blocks, pages, logs>.format()` | Erases `blocks + logs + 1` blocks of the chip, and returns a blank card of `blocks * pages` sectors. It fails with `WrongChip` if the chip doesn't fit. |
| `Mapping<blocks, pages, logs>.mount(edit repair)` | Returns the card that those blocks hold, or a blank one if they're all erased. `repair` gets a `Report` of any merge that it had to finish. It fails with `WrongChip` as `format` does, and with `WrongCard` if a page was written with other sizes, or by something else. |
| `write(sector, contents)` | Stores a sector, and returns a `Report` with the `merge`, `copies` and `erasures` that this caused. |
| `read(sector, edit buffer)` | Gives the sector's latest write, or bytes of 0xff if it has had none. |
| `clean_up(limit)` | Empties logs, with at most `limit` copies. It returns a `Cleanup` with how many logs it `emptied`, its `copies` and `erasures`, and how many logs are `still_in_use`. |
| `sector_count()`, `sector_size` | The card's size. A sector is one page of the chip. |

`read` and `write` fail with `:no_such_sector` or `:wrong_size`. A block can have 2 to 255 pages, and a mapping can use up to 65,536 blocks, or else `format` and `mount` panic. A limit is a `CopyLimit`, which is any Int from 0 up, so passing a negative one panics too. Always use a mapping with the chip that it formatted or mounted, and drop it before you mount or format that chip again.

demo/main.stet takes a small card through each kind of merge: `stet build demo/main.stet -o tmp/demo && tmp/demo`.

## Losing power
A *change* is one program, copy or erasure. The power may fail between any two, but **each change has to happen whole or not at all.** A page that's half programmed, or a block that's half erased, can lose data without warning, as "A real chip" explains.

| If the card stopped | Then after `mount` |
|-|-|
| between calls | The chip is unchanged, and every later read and report is what it would have been without the stop. |
| during a write | That sector has its old or its new contents, and keeps them. Every other has its latest write. If a merge was moving a block, the mount finishes that, with fewer than `pages` copies and one erasure. |
| during a cleanup | Every sector has its latest write. The mount finishes any block that was being moved, as above, and the next cleanup can do the rest. |
| during a mount | The next mount carries on from there. |
| during a format | The card works, with any contents, or else it's refused with `WrongCard`. Formatting again always works. |

Mounting looks at every page of the card, and takes at most `pages * (2 * blocks + 9 * logs + 6) + 1` calls to the chip. That's 136,065 for `Mapping<1024, 64, 8>`.

To test your own code, `cut_power_after(changes)` makes a `SimulatedFlash` drop every change after that many, until `restore_power()`. Calling it again replaces a cut that's still due, but never brings the power back. The mapping can't tell, so its calls still return. `has_power()` says whether the next change would be made.

## A real chip
Provide the port in flash.stet. Besides reading, programming, copying and erasing, a driver has to offer:
- **16 spare bytes for each page.** `program` takes them, and has to store them in the same change as the contents. `read_spare` gives them back. tag.stet has their layout.
- **New spare bytes for a copy.** `copy_page` takes the contents from its source, and the spare bytes from its caller.
- **`is_programmed`,** which has to be right after a loss of power too, even for a page of nothing but 0xff.

**The mapping trusts its driver, and won't notice if it fails in one of these duties.** Data is then lost without warning.

| The driver has to | Or else |
|-|-|
| **Correct bit errors, in the spare bytes too.** That goes for the source of a copy as well. | Reads and copies pass the error on. The spare bytes have no checksum, so with one bit flipped there, a mount can succeed with a sector's new contents in another sector, and its old ones back in their place. |
| **Never return from a change that failed.** It has to make the change good, or else stop, as by a panic or a reset. | The call reports success. A write's sector is lost, and a merge goes on to erase the only good copy of a page that it failed to copy. |
| **See that a change which has begun is finished,** unless the hardware does that, as with a capacitor that outlasts an erasure. | After a half-erased block or a half-programmed page, a mount can succeed with sectors gone or out of date, or refuse the whole card with `WrongCard`. |

The spare bytes number a card's writes, and the blocks that its merges move, in 56 bits. That lasts 2,000 years at a million a second, after which `mount` would refuse the card. Bad blocks aren't handled.

### A driver in another language
A program that has added the package can't leave `Flash` for its host to provide. So declare a port of your own with the same operations, and forward to that.

```stet file=driver.stet
import cards/hybridflash/flash { Address, Flash, Geometry, Spare }

// The host provides this.
pub port Nand {
  geometry() readonly -> Geometry
  read(address: Address, edit buffer: [u8]) readonly
  is_programmed(address: Address) readonly -> Bool
  read_spare(address: Address) readonly -> Spare
  program(address: Address, contents: [u8], spare: Spare)
  copy_page(source: Address, target: Address, spare: Spare)
  erase(block: Size)
}

pub data Driver {}

pub Driver is Flash {
  fn geometry(self) -> Geometry { Nand.geometry() }
  fn read(self, address: Address, edit buffer: [u8]) { Nand.read(address, edit buffer) }
  fn is_programmed(self, address: Address) -> Bool { Nand.is_programmed(address) }
  fn read_spare(self, address: Address) -> Spare { Nand.read_spare(address) }
  fn program(self, to: Address, contents: [u8], spare: Spare) { Nand.program(to, contents, spare) }
  fn copy_page(self, from: Address, to: Address, spare: Spare) { Nand.copy_page(from, to, spare) }
  fn erase(self, block: Size) { Nand.erase(block) }
}
```

Provide `Flash` in each function that you export.

```stet file=firmware.stet
import cards/hybridflash { Mapping, Refusal, Report, WrongChip }
import cards/hybridflash/flash { Flash }
import ./driver { Driver }

pub type Card { mapping: Mapping<1024, 64, 8>? }
pub type Status = mounted | wrong_chip | wrong_card
pub data NotMounted {}

// An export that can't fail builds its result wherever C asks. One that could would return the card
// by value, and C would take a second map to copy it.
export fn Card.mount(edit status: Status, edit repair: Report) -> Card {
  status = :mounted
  with Flash = Driver {} {
    (Card { mapping: Mapping<1024, 64, 8>.mount(edit repair) }) catch problem {
      status = if problem is WrongChip(_) { :wrong_chip } else { :wrong_card }
      Card { mapping: none }
    }
  }
}

export fn Card.write(edit self, sector: Int, contents: [u8]) -> Report fails NotMounted | Refusal {
  edit mapping = @mapping else fail NotMounted {}
  with Flash = Driver {} { mapping.write(sector, contents) }
}

export fn Card.read(self, sector: Int, edit buffer: [u8]) fails NotMounted | Refusal {
  mapping = @mapping else fail NotMounted {}
  with Flash = Driver {} { mapping.read(sector, edit buffer) }
}
```

`stet release firmware.stet --lib c -o out` then writes out/firmware.h, which declares a function for C to define for each operation, such as `void firmware_Nand_erase(int64_t block)`. Link your driver with out/firmware_rt.c and out/libfirmware.a. C can keep the card in a `static firmware_Card card`, and start it with `firmware_Card_mount(&status, &repair, &card)`. test/firmware.c does that, and has all seven functions for a chip in memory.

## Merges
When a write finds no log that it can use, the log that needs the fewest copies is merged. A log that fills in perfect order is promoted at once.

| The log holds | It's | Copies | Erasures |
|-|-|-|-|
| a whole block, in order | promoted to be that block | none | 1 |
| the start of a block, in order | completed, and then promoted | the rest of that block | 1 |
| anything else | gathered into fresh blocks | each block that has a current sector in it | 1, and 1 for each block |

So the worst write costs `pages * pages` copies. These are the averages for a write to a freshly filled `Mapping<1024, 64, 8>`, from bench/main.stet. The time is the mapping's own, on an x86-64 server.

| Writes | Copies | Erasures | Time |
|-|-:|-:|-:|
| The card in order | 0 | 0.016 | 20 ns |
| Files and their table | 0.00 | 0.016 | 70 ns |
| 100 hot sectors | 0.37 | 0.021 | 120 ns |
| 20 blocks' first sectors | 0.01 | 0.016 | 50 ns |
| Anywhere in 8 blocks | 1.46 | 0.039 | 160 ns |
| Anywhere on the card | 44.56 | 0.720 | 210 ns |

**A used card can do far worse.** Logs full of scattered sectors are never the cheapest, so they stay until you clean up, and later writes share what's left. After just 1,000 writes anywhere on the card, the 100 hot sectors cost about 17 copies for each write, and the 20 first sectors about 63. Wear isn't leveled either, so a hot sector's erasures fall on two or three blocks.

## Cleaning up
Call `clean_up(limit)` when the host is idle, with the number of copies that there's time for. It merges the cheapest log that's in use, as in the table of merges, and repeats that until they're all empty, or each needs more copies than remain of the limit. A log is merged wholly or not at all. Erasures don't count toward the limit, so even a limit of 0 can empty a log.

**A limit of `logs * pages * pages` is always enough** to empty every log. That's 32,768 for `Mapping<1024, 64, 8>`. One log can need `pages * pages` copies, so with a lower limit than that, it may stay however often you clean up.

**Cleaning up in the middle of a rewrite costs that rewrite its promotion.** Its ordered log is completed like any other, and is often the cheapest. The rest of the block then goes to a shared log, which has to be gathered later.

## Memory
| | At most, in bytes | For `Mapping<1024, 64, 8>` |
|-|-|-:|
| The map | `4 * blocks + blocks / 8 + logs * (4 * pages + 4) + 48` | 6.2 KiB |
| The stack, with a merge's scratch space | `6 * pages + blocks / 8 + 1280` | 1.1 KiB |
| The stack while mounting | `10 * pages + (blocks + 2 * logs) / 8 + 1280` | 1.3 KiB |

A card needs its map and the larger of the two stacks, **whether it's a local variable or a field** of a record that a function returns, and also when a mount has a cut to finish. The stack is for x86-64, and leaves out the chip's driver and your own variables.

**A small card in a local variable can take up to 384 bytes more.** That's one with at most 256 blocks, of fewer than 32 pages, whose calls the compiler may inline into your function. As a field, it keeps to the table.

**Moving a card takes a second map on the stack,** so allow for the table's first row twice if you do that. The usual way is to assign a new card to a field through an `edit` parameter, as in `@card = Mapping<…>.mount(edit repair)`, since the old value has to survive a refusal. Putting one in a Box or a tuple moves it too, and so does returning one to C from an export that can fail. To avoid it, build the record around the call, as in `Device { card: Mapping<…>.mount(edit repair) }`, and for C, follow the example under "A driver in another language".

No other size is known to be over these limits. But they come from measuring, so **measure your own size** with `test/memory.sh BLOCKS PAGES LOGS`. It fails if the card is over them as a field or as a local variable.

## What's proved
These hold of a formatted card after any sequence of calls. The claims are on `format`, `mount`, `read`, `write` and `clean_up` in hybridflash.stet, and in proved.stet. A log is *ordered* while it holds the start of one block in order, and nothing else. Any other log in use is *shared*.

Whatever the chip answers:
- **No page is programmed twice between erasures,** or after a later page of its block. Nothing outside the formatted blocks is touched.
- **The mapping never panics,** and its reads, writes and cleanups end, as long as the chip's driver does the same. That's for the sizes that are allowed above, and a limit that isn't negative.
- **A log that's filled in perfect order is promoted** by the write that fills it, with no copies and one erasure. While it's in order, each next sector of its block goes to that log, and causes no merge.
- A write never completes or gathers a log while another is empty. If a shared log has room, only a write to a block's first sector can do so.
- A write programs one page, and reports exactly the copies and erasures that it asked the chip for. It merges at most one log, and makes at most `pages * pages` copies.
- **A cleanup reports exactly** the copies and erasures that it asked the chip for, the logs that it emptied and those still in use. It changes the chip only by whole merges, and never merges an empty log. If it empties none, it changes neither the map nor the chip.
- A cleanup with a limit of `logs * pages * pages` or more leaves every log empty.
- A request is refused exactly when its sector or its size is wrong, and a chip exactly when it doesn't fit. A refusal changes neither the map nor the chip.

If the chip behaves like the model in chip.stet, so that each page keeps what it was given until its block is erased, and `is_programmed` is right:
- **Every sector reads back its latest write,** or 0xff if it has had none. An erased page is never copied. **Cleaning up never changes what a sector reads.**
- **A cleanup never makes more copies than its limit.** When it stops, each log that's still in use needs more than remain.
- **No other log in use would have taken fewer copies than the one that's merged,** by a write or a cleanup. A merge makes exactly the copies in the table of merges, leaving out sectors that have never been written.
- An ordered log is never gathered, and stays ordered until it's merged or a write goes to it. Once it has two sectors, a write to another block can complete it, but can't spoil it. That last rule is proved for writes that cause no merge, and only tested for the rest.
- Rewriting a block in order, **with no other write or cleanup in between,** ends in a promotion, and only its first write can cause copies. The block's first sector has to have been written before, and not be in a log. Writes to other blocks in between can cost the rewrite its promotion.

On the simulated chip, reads, writes, mounts and cleanups never allocate. Once its power is off, no call but `restore_power` changes it or brings the power back.

### Of a mounted card
Whatever the chip answers:
- **Mounting never panics,** and it ends, within the number of calls given above. It never looks at or touches a block beyond the card's.
- It programs no page of its own, makes fewer than `pages` copies and at most one erasure, and reports exactly those.
- **A refused mount changes nothing,** and the refusal is `WrongChip` exactly when the chip doesn't fit.
- A page is only programmed or copied to if it and all those after it in its block are known to be erased, because the chip told the mount so, or because the card has erased them since. So **if the chip answered truly, no page is programmed twice or out of order,** wherever the power was cut.

The other rules for a formatted card hold of a mounted one too, on the same conditions, with two differences:
- Reading back, before or after a cleanup, is proved only for **the sectors that have been written since the mount.** For older sectors it's only tested.
- A log's cost counts the sectors that the mount found, and those written since. That the mount finds the right ones is only tested.

### Where the proofs stop
- They take it that only this mapping uses its blocks, and that it's always used with the chip that it formatted or mounted. They don't cover a driver, or a chip that fails to program or erase. They say nothing of what's in the spare bytes, so they don't show that a write survives a loss of power.
- Stet proves each size separately. `stet prove` covers all of the above for `Mapping<1024, 64, 8>`, and building your program doesn't repeat it for another size. Releasing it repeats only a part.

**To prove your own size,** run `./prove_size.sh BLOCKS PAGES LOGS` in this folder, which takes a minute or two. It exits with 0 only if every claim is proved. slow/sizes.sh does that for the smallest card, the most pages, the most blocks and three ordinary sizes.

## What's only tested, or checked as it runs
- **That a mount accepts a card, and gives back its latest writes.** Cards that are mounted after every write are compared with ones that never stop. With random cuts in writes and mounts, each report is compared with a plain version's. Every cut in every sequence of 5 writes to a tiny card is followed by the audit below.
- That a cut during a cleanup loses nothing. Every cut in the cleanup after every 5 writes to a tiny card is followed by the audit, and random cuts are compared with the plain version.
- That a cut during formatting leaves a card that works or is refused, that an erased chip mounts as a blank card, and which pages get `WrongCard`.
- Which log takes a scattered write, and which is merged in a tie. Each write's report is compared with a plain version's, up to the largest number of pages and of blocks, and each cleanup's up to the largest number of pages. That also covers how many erasures a merge takes.
- That the model and the costs mean what they should. An audit works out reading back, promotion and the cheapest log from the simulated chip's contents, for every sequence of 6 or 7 writes to tiny cards, and for random traffic on small ones. It checks where cleanups stop, too. Other tests reach `pages * pages` copies in a write, and `logs * pages * pages` in a cleanup.
- Which of the two refusals a bad request gets.
- That a program which imports the package can be released. test/release.sh tries every call on a small card, and slow/sizes.sh each of its sizes. test/firmware.sh releases the example of a driver in another language, and runs it from C. test/guards.sh quickly looks for the guards that would stop that.
- That the simulated chip behaves like the model. It also checks the rules of flash on every call, and panics if a caller breaks one. Its four counters keep their overflow guards, which `stet add` reports.
- The limits on memory. test/memory.sh measures the map and the stack in built code, for a field and for a local variable, at sizes that include the most pages and the most blocks. slow/memory.sh does so at 70 drawn sizes and 234 round ones. test/firmware.sh runs a released card through a cut, and checks the stack that it really used.
