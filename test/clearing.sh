#!/bin/sh
# Clears products of a real size, through optimized code. These answers came from adding up every
# small entry's terms exactly, and they don't depend on the cores.
set -e
work=$(mktemp -d)
trap 'rm -rf "$work"' EXIT

stet build bench/clearing_table.stet -o "$work/clearing"

cat > "$work/expected" <<END
decaying: 7 slices, 44859 of 44859, 60e6d98470fcc6c6
none small: 6 slices, 0 of 0, 60199473cf6ef5cf
most small: 2 slices, 205073 of 205076, 916520ed33b6d0de
all in doubt: 1 slices, 200644 of 200644, aba38934513cf994
all kept: 1 slices, 0 of 250000, 9f67f5f5b36ee443
END

for cores in 1 4; do
  STET_CORES=$cores "$work/clearing" 500 1 | diff "$work/expected" -
done
