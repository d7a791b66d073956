#!/bin/sh
# Runs the tests of handles in a separate program, which adds the package as the README says.
# Code in the package's own folder can do more than a user's can, such as compare private fields.
set -eu

package=$PWD
scratch=$(mktemp -d)
trap 'rm -rf "$scratch"' EXIT

stet new "$scratch/app" tool empty
cd "$scratch/app"
stet add "$package" local/urn

mkdir tests
sed 's|^import urn|import local/urn|' "$package/tests/handles.tests" > tests/handles.tests
stet test
