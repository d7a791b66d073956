#!/bin/sh
# All that the package shows a user doing has to work in a separate program, which adds it as the
# README says. Code in the package's own folder can do more, such as compare private fields.
set -eu

. test/helpers/app.sh

# Each of the README's examples has a turn as the program's main.
for name in $examples; do
  example "$name" > src/main.stet
  stet release
  out/main
done

# These come too, with only the name that they import changed.
for folder in test test/api test/helpers demo bench; do
  mkdir "$folder"
  for file in "$package/$folder"/*.stet "$package/$folder"/*.tests; do
    [ -f "$file" ] || continue
    as_imported < "$file" > "$folder/${file##*/}"
  done
done

stet test
stet run
for program in samples emptying; do
  stet build "test/$program.stet" -o "$program"
  "./$program"
done

# A user can't make up a handle, or alter one.
check_line() {
  cat > src/main.stet <<END
import $urn

fn main() {
  var numbers = urn.Urn<Int>.new()
  var handle = numbers.add(1, 1)
  $1
  _ = numbers.has(handle)
}
END
  stet check src/main.stet
}

check_line 'handle = numbers.add(2, 1)'
for misuse in \
  'handle = urn.Handle<Int> { id: 0 }' \
  'handle = urn.Handle<Int> { ..handle, id: 1 }' \
  'handle.id = 1' \
  'handle.id += 1'
do
  if ! check_line "$misuse" 2>&1 | grep -q 'error: private-field'; then
    echo "This wasn't refused for using a private field: $misuse"
    exit 1
  fi
done
