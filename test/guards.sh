#!/bin/sh
# A user's release refuses any guard in the mapping that only the prover of claims can rule out.
# This finds those in seconds, where slow/release.sh takes minutes.
set -eu

cd "$(dirname "$0")/.."
report=$(stet check -v proved.stet 2>&1)
left=$(echo "$report" | grep "left to the prover of claims")

# The simulated chip may have them, and does. If none is listed, then the wording has changed.
echo "$left" | grep -q '^simulated\.stet:'
if echo "$left" | grep -v '^simulated\.stet:'; then exit 1; fi
