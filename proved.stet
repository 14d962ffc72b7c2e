// This file is only here for its proofs. The package's users can't import it.

import ./flash { Flash }
import ./hybridflash { Mapping }
import ./simulated { SimulatedFlash }

// The mapping needs no heap. That's claimed here, and not on its methods, because there it would
// also forbid a user's own chip to allocate.
pub fn write_and_read(
  edit mapping: Mapping<1024, 64, 8>,
  edit chip: SimulatedFlash,
  sector: Int,
  edit buffer: [u8],
) {
  claim never allocates

  with Flash = edit chip {
    _ = mapping.write(sector, buffer)
    mapping.read(sector, edit buffer)
  }
}

// The mapping never panics. That's claimed here for the same reason: a chip's driver may.
pub fn never_panics(edit mapping: Mapping<1024, 64, 8>, sector: Int, edit buffer: [u8]) uses Flash {
  claim never panics

  _ = mapping.write(sector, buffer)
  mapping.read(sector, edit buffer)
  mapping = Mapping<1024, 64, 8>.format()
}
