#!/bin/sh
# Programs can be released whether they add the urn from its folder or from a published copy, and
# whether they trust it or not. Each way leaves their release different things to prove.
set -eu

cd "$(dirname "$0")/.."
host=$(mktemp -d)
trap 'rm -rf "$host"' EXIT
sh slow/any_item.sh "$host"

for URN_HOST in "$host" ''; do
  for URN_MARK in trusted ''; do
    export URN_HOST URN_MARK
    echo "From ${URN_HOST:-its folder}, ${URN_MARK:-not trusted}:"
    sh slow/examples.sh

    # The README says that a program which trusts a published copy can't have claims like these.
    if [ -z "$URN_HOST" ] || [ -z "$URN_MARK" ]; then sh slow/steps.sh; fi
  done
done
