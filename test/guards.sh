#!/bin/sh
# A user's release refuses any guard in the mapping that only the prover of claims can rule out, and
# one in the simulated chip makes `stet add` take minutes. This finds those in every call, without
# releasing a program.
set -eu

cd "$(dirname "$0")/.."
wording="left to the prover of claims"

# This has such a guard. If it isn't listed, then the wording has changed.
mkdir -p tmp/guards
cat > tmp/guards/sample.stet <<END
must only panic explicitly

pub type Row { items: List<Int> }
  claim @items.size == 3

pub fn Row.last(self) -> Int { @items[2] }
END
sample=$(stet check -v tmp/guards/sample.stet 2>&1)
echo "$sample" | grep -q "$wording"

report=$(stet check -v proved.stet 2>&1)
if echo "$report" | grep "$wording"; then exit 1; fi
