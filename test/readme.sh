#!/bin/sh
# Each of README.md's examples prints the text that's shown after it.
set -e
mkdir -p tmp
work=$(mktemp -d tmp/readme_XXXXXX)
trap 'rm -rf "$work"' EXIT

# Inside its own folder, the package is imported without a scope.
awk -v work="$work" '
  /^```stet/ { count++; file = work "/example_" count ".stet"; next }
  /^```text/ { file = work "/example_" count ".expected"; next }
  /^```/ { file = ""; next }
  file { sub("^import lab/ozaki", "import ozaki"); print > file }
' README.md

for example in "$work"/*.stet; do
  stet build "$example" --dev -o "$work/example"
  "$work/example" | diff "${example%.stet}.expected" -
done
