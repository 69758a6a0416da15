#!/bin/sh
# Asking for an accuracy peaks at no more than 1.5 times the memory of asking for its count.
set -e
if ! env time -f %M true 2> /dev/null; then
  echo "this needs GNU time" > "$SKIP_FILE"
  exit 0
fi

work=$(mktemp -d)
trap 'rm -rf "$work"' EXIT

stet build bench/choosing_memory.stet -o "$work/memory"

# usage: check POINTS FROM TO
check() {
  for layout in rows columns; do
    env time -f %M -o "$work/chosen" "$work/memory" $layout "$@" > "$work/output"
    read -r slices _ < "$work/output"
    env time -f %M -o "$work/given" "$work/memory" $layout "$@" "$slices" | cmp - "$work/output"
    read -r chosen < "$work/chosen"
    read -r given < "$work/given"
    echo "$* as $layout: $chosen KB by accuracy, $given KB by count"
    test $((2 * chosen)) -le $((3 * given))
  done
}

for points in 1000000 10000000; do
  check $points 3 3
  grep -Fx '8 slices, 8 calls' "$work/output"
done

# The same goes for any shape, whichever of its three sizes are short.
for points in 1 3 40 2000 500000; do
  for from in 1 3 40 2000 500000; do
    for to in 1 3 40; do
      size=$((points * from + from * to + to * points))
      if [ $size -ge 500000 ] && [ $size -le 5000000 ]; then check $points $from $to; fi
    done
  done
done
