#!/bin/sh
# Holds cards of many shapes to README's limits on memory. The compiler unrolls and lays out each
# size in its own way, so the extremes don't stand for the sizes between. It takes several minutes.
set -eu

round_blocks="16 32 64 100 128 250 256 500 512 1000 1024 2048 4096"

over=0 seed=1
measure() {
  if ! "$(dirname "$0")/../test/memory.sh" "$@"; then
    echo "Mapping<$1, $2, $3> failed" >&2
    over=$((over + 1))
  fi
}

for pages in 2 3 4 8 16 24 32 64 128 255; do
  for logs in 1 2 4 8 16 32 64; do
    # From 1 to 32,768 blocks, with each order of magnitude as likely as the next.
    seed=$((seed * 48271 % 2147483647))
    measure $((1 + seed / 16 % (1 << seed % 16))) $pages $logs
  done
done

# Users choose round sizes, which a draw seldom does, and those are the ones that get aligned.
for blocks in $round_blocks; do
  for pages in 8 16 32 64 128 255; do
    for logs in 1 8 16; do measure $blocks $pages $logs; done
  done
done

[ $over -eq 0 ]
