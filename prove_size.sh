#!/bin/sh
# Proves all of the package's claims for one size of card, as in `./prove_size.sh 4096 128 16`.
# It works on a copy of the sources, in which proved.stet has that size.
set -eu

if [ $# -ne 3 ]; then
  echo "usage: $0 BLOCKS PAGES LOGS" >&2
  exit 2
fi

copy=$(mktemp -d)
trap 'rm -rf "$copy"' EXIT
cp "$(dirname "$0")"/*.stet "$copy"
cd "$copy"

sed -e "s/^const blocks = .*/const blocks = $1/" \
  -e "s/^const pages = .*/const pages = $2/" \
  -e "s/^const logs = .*/const logs = $3/" proved.stet > sized
mv sized proved.stet

# If the constants were renamed, this would prove the wrong size.
[ "$(grep -c -x -e "const blocks = $1" -e "const pages = $2" -e "const logs = $3" proved.stet)" = 3 ]

stet prove --thorough
echo "Every claim is proved for Mapping<$1, $2, $3>."
