#!/bin/sh
# A user has to be able to ship a program that makes any of the urn's calls. Their release checks
# the package's code again, for their type of item and their arguments, and can refuse what passes
# in this folder.
set -eu

. test/helpers/app.sh
. "$package/test/helpers/every_call.sh"

# Without claims of its own, it has none of ours to prove. Such a proof depends on how the urn was
# added, and may fail for one way alone. A `proved require` on a `pub` function would bring one.
every_call | grep -Ev '^(must| *claim) ' > src/main.stet
stet release -v 2>&1 | tee "$scratch/report"
grep -q '^claims: [0-9]*, not proved here' "$scratch/report"
grep -q '^release: passed' "$scratch/report"

# It's released with its claims too, apart from the slow one, which slow/never_panics.sh tries.
every_call | grep -v 'claim never panics' > src/main.stet
stet release
run_every_call
