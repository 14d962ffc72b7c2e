#!/bin/sh
# Holds cards of many shapes to README's limits on memory. The compiler unrolls and lays out each
# size in its own way, so the extremes don't stand for the sizes between. It takes a few minutes.
set -eu

over=0 seed=1
for pages in 2 3 4 8 16 24 32 64 128 255; do
  for logs in 1 2 4 8 16 32 64; do
    # From 1 to 32,768 blocks, with each order of magnitude as likely as the next.
    seed=$((seed * 48271 % 2147483647))
    blocks=$((1 + seed / 16 % (1 << seed % 16)))
    if ! "$(dirname "$0")/../test/memory.sh" $blocks $pages $logs; then
      echo "Mapping<$blocks, $pages, $logs> failed" >&2
      over=$((over + 1))
    fi
  done
done

[ $over -eq 0 ]
