#!/bin/sh
# The tests of the public calls have to pass in a separate program too, and the demo and the
# benchmarks have to compile there. Code in the package's own folder can do more than a user's, such
# as compare private fields.
set -eu

. test/helpers/app.sh

for folder in test test/api test/helpers demo bench; do
  mkdir "$folder"
  for file in "$package/$folder"/*.stet "$package/$folder"/*.tests; do
    [ -f "$file" ] || continue
    as_imported < "$file" > "$folder/${file##*/}"
  done
done

stet test
for program in samples emptying; do
  stet build "test/$program.stet" -o "$program"
  "./$program"
done
