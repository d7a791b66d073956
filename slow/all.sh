#!/bin/sh
# Runs every check that's too slow for the gate, and stops at the first that fails.
set -eu

cd "$(dirname "$0")"
for script in *.sh; do
  [ "$script" != all.sh ] || continue
  echo "Running slow/$script"
  sh "./$script"
done

echo "All the slow checks passed"
