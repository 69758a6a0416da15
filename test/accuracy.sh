#!/bin/sh
# Asks for an accuracy at a real size, through optimized code. The benchmark fails unless each product
# is the one for its transposes' quote. The counts don't depend on the cores or the vectors.
set -e
work=$(mktemp -d)
trap 'rm -rf "$work"' EXIT

stet build bench/choosing_table.stet -o "$work/widest"
stet build bench/choosing_table.stet --no-avx512 -o "$work/narrower"

cat > "$work/expected" <<END
dense: 8 slices, 77d4d73b3876bee8
dense_and_mixed: 10 slices, 737065321d5a52ec
whole_numbers: 9 slices, dc4fb60fc9da3d1d
powers_of_two: 9 slices, b0431065c9f93fbb
decaying: 21 slices, ae73cc426351edd3
ring: 9 slices, 98a9ed3302f0760a
scattered: 11 slices, f51542febee77835
zeros_and_ones: 9 slices, e9fa12a08d41a0e2
END

for cores in 1 3 4; do
  STET_CORES=$cores "$work/widest" 500 1 | diff "$work/expected" -
done
"$work/narrower" 500 1 | diff "$work/expected" -
