#!/bin/sh
# Programs can be released whether they add the urn from its folder or from a published copy, and
# whether they trust it or not. Each way leaves their release different things to prove.
# The scripts in each_way/ are the parts of this one.
set -eu

cd "$(dirname "$0")/.."
host=$(mktemp -d)
trap 'rm -rf "$host"' EXIT
sh slow/each_way/publish.sh "$host"

for URN_HOST in "$host" ''; do
  for URN_MARK in trusted ''; do
    export URN_HOST URN_MARK
    echo "From ${URN_HOST:-its folder}, ${URN_MARK:-not trusted}:"
    sh slow/each_way/examples.sh

    # The README says that a program which trusts a published copy can't have claims like these.
    if [ -z "$URN_HOST" ] || [ -z "$URN_MARK" ]; then sh slow/each_way/steps.sh; fi
  done
done
