#!/bin/sh
# A user can claim that their function never panics beside claims about what it returns, in a
# program that says `must only panic explicitly`. pairs.sh and each_way/steps.sh only try that claim
# by itself.
set -eu

cd "$(dirname "$0")/.."
. test/helpers/app.sh
. "$package/test/helpers/every_call.sh"

every_call > src/main.stet
release_afresh
run_every_call
