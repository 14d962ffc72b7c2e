#!/bin/sh
# `limits.sh BLOCKS PAGES LOGS` prints README.md's limits on the figures that measure.sh gives.
set -eu

blocks=$1 pages=$2 logs=$3

map=$((4 * blocks + blocks / 8 + logs * (4 * pages + 4) + 48))
stack=$((6 * pages + blocks / 8 + 1280))
mount_stack=$((10 * pages + (blocks + 2 * logs) / 8 + 1280))

# A small card's calls may be inlined into the function that owns it.
inlining=$((blocks <= 256 && pages < 32 ? 384 : 0))

echo "map=$map"
echo "stack=$stack"
echo "mount_stack=$mount_stack"
echo "remount_stack=$((map + mount_stack))"
echo "in_local=$((map + mount_stack + inlining))"
