#!/bin/sh
# Runs the built demo. Its energy is the one that demo/density.tests gets from Jacobi's method.
set -e
work=$(mktemp -d)
trap 'rm -rf "$work"' EXIT

stet build demo/main.stet -o "$work/demo"
"$work/demo" > "$work/output"
grep -Fx '96.0000000000 electrons, with an energy of -388.9010453730 eV.' "$work/output"
grep -Fx 'That took 26 products of 8 slices, in 208 device calls.' "$work/output"

# These are the first rows of its table: slices, device calls, byte products and energy.
grep -E '^ +1 +22 +[0-9,]+ +not found *$' "$work/output"
grep -E '^ +2 +50 +[0-9,]+ +not found *$' "$work/output"
grep -E '^ +3 +77 +[0-9,]+ +-388\.90099608834 ' "$work/output"
grep -E '^ +4 +96 +[0-9,]+ +-388\.90105992556 ' "$work/output"

# The answers don't depend on the number of cores.
STET_CORES=1 "$work/demo" | cmp - "$work/output"
