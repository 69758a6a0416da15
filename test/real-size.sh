#!/bin/sh
# Runs products of a real size through optimized code. The benchmark fails if it finds an entry
# outside its bound.
set -e
work=$(mktemp -d)
trap 'rm -rf "$work"' EXIT

stet build bench/main.stet -o "$work/bench"

# usage: check ROWS DEPTH COLUMNS SLICES CALLS
check() {
  "$work/bench" "$1" "$2" "$3" "$4" > "$work/output"
  grep -F ", $5 device calls" "$work/output"
}

check 300 300 300 8 8
check 499 503 497 3 3
check 500 500 500 16 16
check 1000 1000 1000 8 8

# The eight levels have 70,000 to 560,000 terms, and take 2 + 3 + ... + 9 calls.
check 20 70000 20 8 44
