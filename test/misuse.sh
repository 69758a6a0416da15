#!/bin/sh
# A bad accuracy, limit, slice count or index is the caller's bug, and panics.
set -e
mkdir -p tmp
work=$(mktemp -d tmp/misuse_XXXXXX)
trap 'rm -rf "$work"' EXIT

cat > "$work/main.stet" <<'END'
import ozaki { Accelerator, Accuracy, Matrix, Simulator }

fn main() {
  [some(relative), some(absolute), some(limit)] = Env.args().map(arg => arg.to_int()) else return
  parts = [0.0, 1.0, -1.0, F64.infinity(), F64.nan()]
  accuracy = Accuracy { relative: parts[relative], absolute: parts[absolute] }
  one = Matrix { rows: 1, columns: 1, entries: [1.0] }
  with Accelerator = Simulator.new() { _ = ozaki.multiply_within(one, one, accuracy, limit) }
}
END
stet build "$work/main.stet" --dev -o "$work/ask"

# The first two arguments pick from `parts`.
"$work/ask" 1 0 32
"$work/ask" 0 1 32
for arguments in '0 0 32' '2 1 32' '3 1 32' '4 1 32' '1 2 32' '1 3 32' '1 4 32' '1 1 0'; do
  if "$work/ask" $arguments 2> "$work/errors"; then exit 1; fi
  grep -E 'not a valid (Accuracy|SliceCount)' "$work/errors"
done

cat > "$work/counted.stet" <<'END'
import ozaki { Accelerator, Matrix, Simulator }

fn main() {
  [some(slices), some(at), some(bound_at)] = Env.args().map(arg => arg.to_int()) else return
  left = Matrix.filled_by(2, 2, (_, _) => 1.0)
  right = Matrix.filled_by(2, 3, (_, _) => 1.0)
  product = with Accelerator = Simulator.new() { ozaki.multiply(left, right, slices) }
  Console.print("{right.at(0, at)} {product.error_bound(0, bound_at)}")
}
END
stet build "$work/counted.stet" --dev -o "$work/count"

# usage: panics SLICES COLUMN_OF_ENTRY COLUMN_OF_BOUND MESSAGE
panics() {
  if "$work/count" "$1" "$2" "$3" 2> "$work/errors"; then exit 1; fi
  grep -F "$4" "$work/errors"
}

"$work/count" 1 2 2
panics 0 2 2 'not a valid SliceCount'
panics 1 3 2 'Matrix.at: require'
panics 1 2 3 'Product.error_bound: require'
