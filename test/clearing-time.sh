#!/bin/sh
# Clearing takes at most ten times as long as the product, on orthonormal and overlap matrices.
set -e
work=$(mktemp -d)
trap 'rm -rf "$work"' EXIT

stet build bench/clearing_limit.stet -o "$work/clearing"
default=1.1102230246251565e-16

# usage: check KIND SIDE RELATIVE ABSOLUTE OUTPUT
check() {
  "$work/clearing" "$1" "$2" 1 "$3" "$4" > "$work/output"
  grep -x "$5" "$work/output"
}

check orthonormal 500 1e-8 1e-10 '5 slices, 500 nonzero, .*'
check orthonormal 2000 1e-8 1e-10 '5 slices, 2000 nonzero, .*'
check orthonormal 1000 1e-12 1e-15 '7 slices, 610872 nonzero, 389128 cleared, 0 kept'
check overlap 1000 $default 1e-9 '6 slices, 1000 nonzero, .*'
check overlap 2000 $default 1e-9 '6 slices, 2000 nonzero, .*'
check decaying 500 $default 1e-14 '8 slices, 236182 nonzero, 13006 cleared, 4 kept'

# What's dear is an absolute part that's close to the entries or to their error bounds. These go from
# 2^-60 to 1 by half a bit, so some are close to each, at every slice count. With 546 terms, some
# counts' bounds are just under a power of two. Any arguments are other sides to try.
for kind in orthonormal overlap; do
  for side in ${*:-546}; do
    accuracies=$(awk -v usual=$default 'BEGIN {
      split("1e-4 1e-8 1e-12", loose)
      for (i = 0; i <= 120; i++) printf "%s %.17g ", usual, 2 ^ (-i / 2)
      for (i = 0; i <= 60; i++) printf "%s %.17g ", loose[i % 3 + 1], 2 ^ -i
    }')
    "$work/clearing" $kind $side 1 $accuracies > /dev/null
  done
done
