#!/bin/sh
# Adds the package to firmware whose driver is in C, releases that, and runs it through a cut.
# firmware.c has the driver, and checks how much RAM each call really takes.
set -eu

package=$(cd "$(dirname "$0")/.." && pwd)

scratch=$(mktemp -d)
trap 'rm -rf "$scratch"' EXIT
cd "$scratch"
stet new firmware package empty > /dev/null
cd firmware
stet add "$package" cards/hybridflash

# Passes its arguments on to the C compiler.
release_and_run() {
  stet release firmware.stet --lib c -o out

  # Binding a symbol on its first call would take stack too.
  cc "$@" -O2 -iquote out "$package/test/firmware.c" out/firmware_rt.c out/libfirmware.a \
    -pthread -Wl,-z,now -o host
  ./host
}

# This is README.md's example, whose card C keeps.
rm -f firmware.tests
for file in driver.stet firmware.stet; do "$package/test/readme/extract.sh" $file > $file; done

release_and_run -DIN_A_STATIC

# This has the same driver, and a card in a local variable.
{
  echo 'import cards/hybridflash/flash { Flash }'
  echo 'import ./driver { Driver }'
  "$package/test/memory/store.sh" cards/hybridflash 'Mapping<1024, 64, 8>' 'Driver {}'
} > firmware.stet

release_and_run
