#!/bin/sh
# Publishes the urn to the folder that's its argument. That proves every claim for any type of item,
# where `stet prove` only covers the types that are used here.
set -eu

cd "$(dirname "$0")/../.."
scratch=$(mktemp -d)
trap 'rm -rf "$scratch"' EXIT

# Publishing writes package.proved beside the code, so this works on a copy.
mkdir -p "$scratch/urn/test"
cp -R ./*.stet ./*.tests ./*.fakes proofs "$scratch/urn"
cp -R test/api "$scratch/urn/test"
cd "$scratch/urn"
stet publish "$1" urn 1.0 | tee "$scratch/report"

# Publishing passes even if that proof fails, and then leaves this line out.
grep -q 'Programs that trust urn will assume its claims\.' "$scratch/report"
