#!/bin/sh
# Runs the chemist's load. These answers are from the package before it was tuned.
set -e
work=$(mktemp -d)
trap 'rm -rf "$work"' EXIT

stet build bench/load.stet -o "$work/load"
"$work/load" > "$work/output"
diff - "$work/output" <<END
density: 30470fbce5449474
8 slices: 932a65020365994a
4 slices: f4d10ea71f0e8ca5
8 slices: 932a65020365994a
12 slices: ca62d55724dd776e
8 slices: 9a09a1b65c41f686
4 slices: cf2b2dde0f8a3656
8 slices: 9a09a1b65c41f686
12 slices: b356d4ffc807d96c
8 slices: 29050adb59bd4209
4 slices: 979ead2062869581
8 slices: 29050adb59bd4209
12 slices: 0575619e6cd1116c
22720 device calls, 639110494000 byte products
END
