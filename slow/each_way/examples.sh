#!/bin/sh
# A new user can release each of the README's examples and the demo, and run them.
set -eu

cd "$(dirname "$0")/../.."
. test/helpers/app.sh

for name in $examples; do
  example "$name" > src/main.stet
  release_afresh
  out/main
done

as_imported < "$package/demo/main.stet" > src/main.stet
release_afresh
out/main
