#!/bin/sh
# The claims about logarithmic time only count the calls that `row_visits` and `block_visits` list.
# A method that's left out of those would let a search read every weight without breaking one.
set -eu

# Takes a module and its type. `new` makes a value with no weights to read.
check() {
  names=$(sed -nE "s/^(pub|internal|export) ((inline|simd) )?fn ($2\.[a-z_0-9]+).*/\4/p" "$1" | grep -v '\.new$')
  for name in $names; do
    if ! grep -qF "$name.calls.size" "$1"; then
      echo "$1 doesn't count calls of $name as visits"
      exit 1
    fi
  done
}

check rows.stet Row
check blocks.stet Blocks
