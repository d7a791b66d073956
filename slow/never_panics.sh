#!/bin/sh
# A user can prove that their own function never panics, though it draws from an urn. The cache
# starts empty, as theirs does, since proofs from this folder would hide a search that fails there.
set -eu

cd "$(dirname "$0")/.."
cache=$(mktemp -d)
trap 'rm -rf "$cache"' EXIT

STET_CACHE=$cache sh test/release.sh 'claim never panics'
