#!/bin/sh
# All that the package shows a user doing has to work in a separate program, which adds it as the
# README says. Code in the package's own folder can do more, such as compare private fields.
set -eu

package=$PWD
scratch=$(mktemp -d)
trap 'rm -rf "$scratch"' EXIT

stet new "$scratch/app" tool empty
cd "$scratch/app"
stet add "$package" local/urn

# The README's example is the program's main.
sed -n '/^```stet$/,/^```$/p' "$package/README.md" | grep -v '^```' > src/main.stet

# These come too, with only the name that they import changed.
for folder in tests test demo bench; do
  mkdir "$folder"
  for file in "$package/$folder"/*.stet "$package/$folder"/*.tests; do
    [ -f "$file" ] || continue
    sed 's|^import urn|import local/urn|' "$file" > "$folder/${file##*/}"
  done
done

stet test
stet run
