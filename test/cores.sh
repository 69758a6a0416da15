#!/bin/sh
# An answer's bits don't depend on the number of cores, or on the processor's vectors. The tests in
# Stet can't see that, since they run on one core and a lane at a time.
set -e
work=$(mktemp -d)
trap 'rm -rf "$work"' EXIT

stet build tests/programs/awkward.stet -o "$work/widest"
stet build tests/programs/awkward.stet --no-avx512 -o "$work/narrower"

STET_CORES=1 "$work/widest" > "$work/expected"
for cores in 2 3 4 16; do
  STET_CORES=$cores "$work/widest" | diff "$work/expected" -
done
"$work/narrower" | diff "$work/expected" -

# The sum pins the answers, and shows that the runs above printed all of them.
test "$(cksum < "$work/expected")" = '3072533737 16098'
