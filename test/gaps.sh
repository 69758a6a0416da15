#!/bin/sh
# A molecule with a very small gap gets its ground state, or no density at all.
set -e
work=$(mktemp -d)
trap 'rm -rf "$work"' EXIT

stet build tests/programs/gaps.stet -o "$work/gaps"
"$work/gaps"
