#!/bin/sh
# `extract.sh FILE` prints the example that README.md marks with that file's name.
set -eu

sed -n "/^\`\`\`stet file=$1\$/,/^\`\`\`\$/p" "$(dirname "$0")/../../README.md" | sed '1d;$d'
