#!/bin/sh
# A bad accuracy or limit is the caller's bug, and panics.
set -e
mkdir -p tmp
work=$(mktemp -d tmp/misuse_XXXXXX)
trap 'rm -rf "$work"' EXIT

cat > "$work/main.stet" <<'END'
import ozaki { Accelerator, Accuracy, Matrix, Simulator }

fn main() {
  [some(relative), some(absolute), some(limit)] = Env.args().map(arg => arg.to_int()) else return
  parts = [0.0, 1.0, -1.0, F64.infinity(), F64.nan()]
  accuracy = Accuracy { relative: parts[relative], absolute: parts[absolute] }
  one = Matrix { rows: 1, columns: 1, entries: [1.0] }
  with Accelerator = Simulator.new() { _ = ozaki.multiply_within(one, one, accuracy, limit) }
}
END
stet build "$work/main.stet" --dev -o "$work/ask"

# The first two arguments pick from `parts`.
"$work/ask" 1 0 32
"$work/ask" 0 1 32
for arguments in '0 0 32' '2 1 32' '3 1 32' '4 1 32' '1 2 32' '1 3 32' '1 4 32' '1 1 0'; do
  if "$work/ask" $arguments 2> "$work/errors"; then exit 1; fi
  grep -E 'not a valid (Accuracy|SliceCount)' "$work/errors"
done
