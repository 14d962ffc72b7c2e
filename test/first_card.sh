#!/bin/sh
# Runs README.md's first example as a new user would. It has to print what the comment after its
# `Console.print` says.
set -eu

package=$(cd "$(dirname "$0")/.." && pwd)

scratch=$(mktemp -d)
trap 'rm -rf "$scratch"' EXIT
cd "$scratch"
stet new user tool empty > /dev/null
cd user
stet add "$package" cards/hybridflash
rm -f src/main.tests

"$package/test/readme/extract.sh" first_card.stet > src/main.stet
expected=$(sed -n 's|^ *Console.print(.*)  // ||p' src/main.stet)
printed=$(stet run src/main.stet)
[ "$printed" = "${expected:?}" ]
