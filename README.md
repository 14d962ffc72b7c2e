# hybridflash
This package makes a flash chip look like a memory card, whose sectors can be written again and again, in any order. It's for controllers with very little RAM. A card of 65,536 sectors needs under 8 KiB, counting the stack, and no heap, where a map of every page would take 128 KiB. Its power can be cut without warning, since the map can be rebuilt from the chip.

## A first card
Add the package with `stet add DIR cards/hybridflash`, where DIR is this folder. This program formats a simulated chip, writes a sector twice and reads it back.

```stet file=first_card.stet
import cards/hybridflash { Mapping }
import cards/hybridflash/flash { Flash, Geometry }
import cards/hybridflash/simulated { SimulatedFlash }

fn main() {
  geometry = Geometry { blocks: 1033, pages_per_block: 64, page_size: 512 }
  with Flash = SimulatedFlash(geometry) {
    var card = Mapping<1024, 64, 8>.format()
    _ = card.write(5, ['a'; 512])
    _ = card.write(5, ['b'; 512])

    var buffer = [u8(0); 512]
    card.read(5, edit buffer)
    Console.print("{Char(buffer[0])}")  // b
  }
}
```

## How it works
A flash chip is made of *blocks*, and each block of *pages*. A page is written, or *programmed*, only once, until its whole block is erased. So an overwrite has to go to another page.

A `Mapping<blocks, pages, logs>` is a card of `blocks * pages` *sectors*, each one page long. It remembers just one place for each block of sectors: a block of the chip that's called its *home*. A write that can't go there, such as the second one above, goes to a *log*, which is one of a few blocks that are mapped page by page. The chip needs `blocks + logs + 1` blocks, since one is kept spare, and that's why the one above has 1,033.

A log is *ordered* while it holds one block's first sectors, in order, and nothing else. Any other log in use is *shared*. To *merge* a log is to empty it, by giving a new home to each block that has a sector in it. There are three ways to do that.

| A log that's | Is | Copies | Erasures |
|-|-|-|-|
| ordered and full | *promoted* to be its block's home | none | 1 |
| ordered, but not full | *completed* with the rest of its block, whose home it becomes | the rest of that block | 1 |
| shared | *gathered* into fresh blocks | each block that has a current sector in it | 1, and 1 for each block |

An ordered log is promoted by the write that fills it. Any other merge waits until a write finds no log that it can use, or until you ask for a *cleanup*, and then the log that needs the fewest copies is merged. demo/main.stet shows each kind: `stet build demo/main.stet -o tmp/demo && tmp/demo`.

The map is only in RAM, and to *mount* a card is to rebuild it from the chip. Formatting erases the card, so a real controller calls `mount` instead each time that it starts. There's no unmounting.

## What's proved, in short
**It's proved** that the mapping never panics when it's called as described here, that it reports exactly the copies and erasures that it asks for, and that a log which is filled in order is promoted without copying.

**It's also proved,** of a chip that keeps what it's given and is right about which pages are programmed, that:
- Every sector that's been written since the card was formatted or mounted reads back its latest write.
- No page is programmed twice between erasures, even after a loss of power.
- The log that's merged is one that needs the fewest copies, and a cleanup keeps to its limit.

**That a write survives a loss of power is only tested,** and so is all reading back of what was written before a mount. The limits on memory are measured.

The proofs are for `Mapping<1024, 64, 8>`, and a script repeats them for your own size. "The proofs in detail" and "What's only tested", at the end, give the exact conditions.

## The calls
| Call | What it does |
|-|-|
| `Mapping<blocks, pages, logs>.format()` | Erases the chip's first `blocks + logs + 1` blocks, and returns a blank card. It fails with `WrongChip` if the chip doesn't fit. |
| `Mapping<blocks, pages, logs>.mount(edit repair)` | Returns the card that those blocks hold, or a blank one if they're all erased. `repair` gets a `Report` of any merge that it had to finish. It fails with `WrongChip` as `format` does, and with `WrongCard` if one of their pages was written with other sizes, or by something else. |
| `write(sector, contents)` | Stores a sector, and returns a `Report` with the `merge`, `copies` and `erasures` that this caused. |
| `read(sector, edit buffer)` | Gives the sector's latest write, or bytes of 0xff if it has had none. |
| `clean_up(limit)` | Empties logs, with at most `limit` copies. It returns a `Cleanup` with how many logs it `emptied`, its `copies` and `erasures`, and how many logs are `still_in_use`. |
| `sector_count()`, `sector_size` | Give the number of sectors, and the bytes in each. |

`read` and `write` fail with `:no_such_sector` or `:wrong_size`. A block can have 2 to 255 pages, and a mapping can use up to 65,536 blocks, or else `format` and `mount` panic. A limit is a `CopyLimit`, which is any Int from 0 up, so passing a negative one panics too. Always use a mapping with the chip that it formatted or mounted, and drop it before you mount or format that chip again.

## What a write costs
A write causes at most one merge, so the worst costs `pages * pages` copies. These are the averages for a write to a freshly filled `Mapping<1024, 64, 8>`, from bench/main.stet. The time is the mapping's own, on an x86-64 server. A *hot* sector is one that's written again and again.

| Writes | Copies | Erasures | Time |
|-|-:|-:|-:|
| The card in order | 0 | 0.016 | 20 ns |
| Files and their table | 0.00 | 0.016 | 70 ns |
| 100 hot sectors | 0.37 | 0.021 | 120 ns |
| 20 blocks' first sectors | 0.01 | 0.016 | 50 ns |
| Anywhere in 8 blocks | 1.46 | 0.039 | 160 ns |
| Anywhere on the card | 44.56 | 0.720 | 210 ns |

**A used card can do far worse.** Logs full of scattered sectors are never the cheapest, so they stay until you clean up, and later writes share what's left. After just 1,000 writes anywhere on the card, the 100 hot sectors cost about 17 copies for each write, and the 20 first sectors about 63. Wear isn't leveled either, so a hot sector's erasures fall on two or three blocks.

## Cleaning up
Call `clean_up(limit)` when the card is idle, with the number of copies that there's time for. It merges the cheapest log that's in use, and repeats that until they're all empty, or each needs more copies than remain of the limit. A log is merged wholly or not at all. Erasures don't count toward the limit, so even a limit of 0 can empty a log.

**A limit of `logs * pages * pages` is always enough** to empty every log. That's 32,768 for `Mapping<1024, 64, 8>`. One log can need `pages * pages` copies, so with a lower limit than that, it may stay however often you clean up.

**Cleaning up while a block is being rewritten in order costs that rewrite its promotion.** Its ordered log is completed like any other, and is often the cheapest. The rest of the block then goes to a shared log, which has to be gathered later.

## Losing power
After a loss of power, or *cut*, mount the card again. A *change* is one program, copy or erasure. The power may fail between any two, but **each change has to happen whole or not at all.** A page that's half programmed, or a block that's half erased, can lose data without warning, as "A real chip" explains.

| If the card stopped | Then after `mount` |
|-|-|
| between calls | The chip is unchanged, and every later read and report is what it would have been without the stop. |
| during a write | That sector has its old or its new contents, and keeps them. Every other has its latest write. If a merge was moving a block, the mount finishes that, with fewer than `pages` copies and one erasure. |
| during a cleanup | Every sector has its latest write. The mount finishes any block that was being moved, as above, and the next cleanup can do the rest. |
| during a mount | The next mount carries on from there. |
| during a format | The card works, with any contents, or else it's refused with `WrongCard`. Formatting again always works. |

Mounting looks at every page of the card, and takes at most `pages * (2 * blocks + 9 * logs + 6) + 1` calls to the chip. That's 136,065 for `Mapping<1024, 64, 8>`.

To test your own code, `cut_power_after(changes)` makes a `SimulatedFlash` drop every change after that many, until `restore_power()`. Calling it again replaces a cut that's still due, but never brings the power back. The mapping can't tell, so its calls still return. `has_power()` says whether the next change would be made.

## A real chip
To use a real chip, write a driver that provides the `Flash` port in flash.stet. Besides reading, programming, copying and erasing, a driver has to offer:
- **16 spare bytes for each page.** `program` takes them, and has to store them in the same change as the contents. `read_spare` gives them back. tag.stet has their layout.
- **New spare bytes for a copy.** `copy_page` takes the contents from its source, and the spare bytes from its caller.
- **`is_programmed`,** which has to be right after a loss of power too, even for a page of nothing but 0xff.

**The mapping trusts its driver, and won't notice if it fails in one of these duties.** Data is then lost without warning.

| The driver has to | Or else |
|-|-|
| **Correct bit errors, in the spare bytes too.** That goes for the source of a copy as well. | Reads and copies pass the error on. The spare bytes have no checksum, so with one bit flipped there, a mount can succeed with a sector's new contents in another sector, and its old ones back in their place. |
| **Never return from a change that failed.** It has to make the change good, or else stop, as by a panic or a reset. | The call reports success. A write's sector is lost, and a merge goes on to erase the only good copy of a page that it failed to copy. |
| **See that a change which has begun is finished,** unless the hardware does that, as with a capacitor that outlasts an erasure. | After a half-erased block or a half-programmed page, a mount can succeed with sectors gone or out of date, or refuse the whole card with `WrongCard`. |

The spare bytes number a card's writes, and the blocks that its merges move, in 56 bits. That lasts 2,000 years at a million a second, after which `mount` would refuse the card. Bad blocks aren't handled.

### A driver in another language
A program that has added the package can't leave `Flash` for its host to provide. So declare a port of your own with the same operations, and forward to that.

```stet file=driver.stet
import cards/hybridflash/flash { Address, Flash, Geometry, Spare }

// The host provides this.
pub port Nand {
  geometry() readonly -> Geometry
  read(address: Address, edit buffer: [u8]) readonly
  is_programmed(address: Address) readonly -> Bool
  read_spare(address: Address) readonly -> Spare
  program(address: Address, contents: [u8], spare: Spare)
  copy_page(source: Address, target: Address, spare: Spare)
  erase(block: Size)
}

pub data Driver {}

pub Driver is Flash {
  fn geometry(self) -> Geometry { Nand.geometry() }
  fn read(self, address: Address, edit buffer: [u8]) { Nand.read(address, edit buffer) }
  fn is_programmed(self, address: Address) -> Bool { Nand.is_programmed(address) }
  fn read_spare(self, address: Address) -> Spare { Nand.read_spare(address) }
  fn program(self, to: Address, contents: [u8], spare: Spare) { Nand.program(to, contents, spare) }
  fn copy_page(self, from: Address, to: Address, spare: Spare) { Nand.copy_page(from, to, spare) }
  fn erase(self, block: Size) { Nand.erase(block) }
}
```

Provide `Flash` in each function that you export.

```stet file=firmware.stet
import cards/hybridflash { Mapping, Refusal, Report, WrongChip }
import cards/hybridflash/flash { Flash }
import ./driver { Driver }

pub type Card { mapping: Mapping<1024, 64, 8>? }
pub type Status = mounted | wrong_chip | wrong_card
pub data NotMounted {}

// An export that can't fail builds its result wherever C asks. One that could would return the card
// by value, and C would take a second map to copy it.
export fn Card.mount(edit status: Status, edit repair: Report) -> Card {
  status = :mounted
  with Flash = Driver {} {
    (Card { mapping: Mapping<1024, 64, 8>.mount(edit repair) }) catch problem {
      status = if problem is WrongChip(_) { :wrong_chip } else { :wrong_card }
      Card { mapping: none }
    }
  }
}

export fn Card.write(edit self, sector: Int, contents: [u8]) -> Report fails NotMounted | Refusal {
  edit mapping = @mapping else fail NotMounted {}
  with Flash = Driver {} { mapping.write(sector, contents) }
}

export fn Card.read(self, sector: Int, edit buffer: [u8]) fails NotMounted | Refusal {
  mapping = @mapping else fail NotMounted {}
  with Flash = Driver {} { mapping.read(sector, edit buffer) }
}
```

`stet release firmware.stet --lib c -o out` then writes out/firmware.h, which declares a function for C to define for each operation, such as `void firmware_Nand_erase(int64_t block)`. Link your driver with out/firmware_rt.c and out/libfirmware.a. C can keep the card in a `static firmware_Card card`, and start it with `firmware_Card_mount(&status, &repair, &card)`. test/firmware.c does that, and has all seven functions for a chip in memory.

## Memory
A card takes no heap, and its map never grows.

| | At most, in bytes | For `Mapping<1024, 64, 8>` |
|-|-|-:|
| The map | `4 * blocks + blocks / 8 + logs * (4 * pages + 4) + 48` | 6.2 KiB |
| The stack, with a merge's scratch space | `6 * pages + blocks / 8 + 1280` | 1.1 KiB |
| The stack while mounting | `10 * pages + (blocks + 2 * logs) / 8 + 1280` | 1.3 KiB |

A card needs its map and the larger of the two stacks, **whether it's a local variable or a field** of a record that a function returns, and also when a mount has a cut to finish. The stack is for x86-64, and leaves out the chip's driver and your own variables.

**A small card in a local variable can take up to 384 bytes more.** That's one with at most 256 blocks, of fewer than 32 pages, whose calls the compiler may inline into your function. As a field, it keeps to the table.

**Moving a card takes a second map on the stack,** so allow for the table's first row twice if you do that. The usual way is to assign a new card to a field through an `edit` parameter, as in `@card = Mapping<…>.mount(edit repair)`, since the old value has to survive a refusal. Putting one in a Box or a tuple moves it too, and so does returning one to C from an export that can fail. To avoid it, build the record around the call, as in `Device { card: Mapping<…>.mount(edit repair) }`, and for C, follow the example under "A driver in another language".

No other size is known to be over these limits. But they come from measuring, so **measure your own size** with `test/memory.sh BLOCKS PAGES LOGS`. It prints one line of figures, and fails if the card is over them as a field or as a local variable.

## The proofs in detail
The claims are on the calls in hybridflash.stet, and in proved.stet. These hold after any sequence of calls to a formatted card, **whatever the chip answers:**
- No page is programmed twice between erasures, or after a later page of its block. Nothing outside the card's blocks is touched.
- The mapping never panics, and its reads, writes and cleanups end, as long as the driver does the same. That's for the sizes and limits that "The calls" allows.
- Each next sector of an ordered log's block goes to that log, and causes no merge, until the last promotes it, with no copies and one erasure.
- A write never completes or gathers a log while another is empty. If a shared log has room, only a write to a block's first sector can do so.
- A write programs one page, merges at most one log, makes at most `pages * pages` copies, and reports exactly its copies and erasures.
- Each figure in a cleanup's report is exact. A cleanup changes the chip only by whole merges of logs in use, and changes nothing if it empties none. A limit of `logs * pages * pages` or more empties them all.
- A request is refused exactly when its sector or its size is wrong, and a chip exactly when it doesn't fit. A refusal changes nothing.

These hold **if the chip behaves like the model** in chip.stet, where each page keeps what it was given until it's erased, and `is_programmed` is right:
- Every sector reads back its latest write, or 0xff if it has had none, and cleaning up never changes that. An erased page is never copied.
- A cleanup never makes more copies than its limit. When it stops, each log that's still in use needs more than remain.
- No other log in use would have taken fewer copies than the one that's merged. A merge makes exactly the copies in the table under "How it works", leaving out sectors that have never been written.
- An ordered log is never gathered, and stays ordered until it's merged or a write goes to it. Once it has two sectors, a write to another block can complete it, but can't make it a shared one. For writes that cause a merge, that last rule is only tested.
- Rewriting a block in order ends in a promotion, and only its first write can cause copies, if its first sector had been written and wasn't in a log. **Any other write or cleanup in between can cost it that promotion.**

These hold **of a mount,** whatever the chip answers:
- It never panics, ends within the number of calls under "Losing power", and never looks at or touches a block beyond the card's.
- It programs no page of its own, makes fewer than `pages` copies and at most one erasure, and reports exactly those.
- A refused mount changes nothing, and the refusal is `WrongChip` exactly when the chip doesn't fit.

The first two lists hold of a mounted card too, with three differences. That no page is programmed twice or out of order needs the chip to have told the mount truly which pages are erased. Reading back is proved only for sectors that have been written since the mount. A log's cost counts the sectors that the mount found, and that it finds the right ones is only tested.

On the simulated chip, reads, writes, mounts and cleanups never allocate. Once its power is off, no call but `restore_power` changes it.

The proofs take it that only this mapping uses its blocks, and always on the chip that it formatted or mounted. They don't cover a driver, a chip that fails to program or erase, or what's in the spare bytes.

Stet proves each size separately. Building your program doesn't prove yours, and releasing it repeats only a part. **To prove your own size,** run `./prove_size.sh BLOCKS PAGES LOGS` in this folder, which takes a minute or two. It exits with 0 only if every claim is proved. slow/sizes.sh does that for six sizes, which include the extremes.

## What's only tested
The tests compare the mapping's reports with those of a slow, plain version, on random traffic with random cuts. A separate audit works out reading back, promotion and the cheapest log from the chip's contents. On tiny cards, it covers every sequence of 6 or 7 writes, and every cut in 5 writes or in the cleanup after them. These things are tested, and not proved:
- **A mount accepts a card and gives back its latest writes,** as the table under "Losing power" says. An erased chip mounts as a blank card, and the right pages get `WrongCard`.
- The right log takes a scattered write or is merged in a tie, and a merge takes the erasures in its table.
- The proofs' model and costs mean what they should, and the limits on a write's and a cleanup's copies can be reached.
- A bad request gets the right one of the two refusals.
- A program that imports the package can be released, and the examples here run as shown.
- The simulated chip behaves like the model. It also checks the rules of flash on every call, and panics if a caller breaks one. Its four counters keep their overflow guards, which `stet add` reports.
- A card keeps to the limits on memory. test/memory.sh and slow/memory.sh measure built code at over 300 sizes, and test/firmware.sh checks the stack that a released card really uses, through a cut.
