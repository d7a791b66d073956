#!/bin/sh
# Each of README.md's examples can be run and released as it's shown, in a program that adds the urn
# as README.md says.
set -eu

. test/helpers/app.sh

for name in $examples; do
  example "$name" > src/main.stet
  stet run
  stet release
  out/main
done
