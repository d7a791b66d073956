#!/bin/sh
# A new user can release each of the README's examples and the demo, and run them.
set -eu

cd "$(dirname "$0")/.."
. test/helpers/app.sh

for number in $(seq "$example_count"); do
  example "$number" > src/main.stet
  release_afresh
  out/main
done

as_imported < "$package/demo/main.stet" > src/main.stet
release_afresh
out/main
