#!/bin/sh
# Adds the package to firmware whose driver is in C, releases that, and runs it through a cut.
# firmware.c has the driver, and checks how much RAM each call really takes.
set -eu

package=$(cd "$(dirname "$0")/.." && pwd)

scratch=$(mktemp -d)
trap 'rm -rf "$scratch"' EXIT
cd "$scratch"
stet new firmware package empty > /dev/null
cd firmware
stet add "$package" cards/hybridflash

rm -f firmware.tests
cat > firmware.stet <<END
import cards/hybridflash { Mapping, Refusal, Report, WrongCard, WrongChip }
import cards/hybridflash/flash { Address, Flash, Geometry, Spare }

// The host provides this.
pub port Nand {
  geometry() readonly -> Geometry
  read(address: Address, edit buffer: [u8]) readonly
  is_programmed(address: Address) readonly -> Bool
  read_spare(address: Address) readonly -> Spare
  program(address: Address, contents: [u8], spare: Spare)
  copy_page(source: Address, target: Address, spare: Spare)
  erase(block: Size)
}

type Driver {}

Driver is Flash {
  fn geometry(self) -> Geometry { Nand.geometry() }
  fn read(self, address: Address, edit buffer: [u8]) { Nand.read(address, edit buffer) }
  fn is_programmed(self, address: Address) -> Bool { Nand.is_programmed(address) }
  fn read_spare(self, address: Address) -> Spare { Nand.read_spare(address) }
  fn program(self, to: Address, contents: [u8], spare: Spare) { Nand.program(to, contents, spare) }
  fn copy_page(self, from: Address, to: Address, spare: Spare) { Nand.copy_page(from, to, spare) }
  fn erase(self, block: Size) { Nand.erase(block) }
}

// Mounts the card, writes a sector and reads it back.
export fn store(sector: Int, edit buffer: [u8]) fails WrongChip | WrongCard | Refusal {
  with Flash = Driver {} {
    var repair = Report {}
    var card = Mapping<1024, 64, 8>.mount(edit repair)
    _ = card.write(sector, buffer)
    card.read(sector, edit buffer)
  }
}
END

stet release firmware.stet --lib c -o out

# Binding a symbol on its first call would take stack too.
cc -O2 -iquote out "$package/test/firmware.c" out/firmware_rt.c out/libfirmware.a \
  -pthread -Wl,-z,now -o host
./host
