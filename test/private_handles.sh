#!/bin/sh
# A program that imports the urn can't make up a handle, or alter one.
set -eu

. test/helpers/app.sh

check_line() {
  cat > src/main.stet <<END
import $urn

fn main() {
  var numbers = urn.Urn<Int>.new()
  var handle = numbers.add(1, 1)
  $1
  _ = numbers.has(handle)
}
END
  stet check src/main.stet
}

check_line 'handle = numbers.add(2, 1)'
for misuse in \
  'handle = urn.Handle<Int> { id: 0 }' \
  'handle = urn.Handle<Int> { ..handle, id: 1 }' \
  'handle.id = 1' \
  'handle.id += 1'
do
  if ! check_line "$misuse" 2>&1 | grep -q 'error: private-field'; then
    echo "This wasn't refused for using a private field: $misuse"
    exit 1
  fi
done
