#!/bin/sh
# On dense matrices, asking for an accuracy takes at most twice as long as asking for its count.
set -e
work=$(mktemp -d)
trap 'rm -rf "$work"' EXIT

stet build bench/choosing_limit.stet -o "$work/choosing"
"$work/choosing" 10 40 > "$work/output"
grep -Fx 'growing: 9 slices, 9 calls' "$work/output"
grep -Fx 'waves: 9 slices, 9 calls' "$work/output"
