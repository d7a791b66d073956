#!/bin/sh
# The README's player runs out of weight if it has only twenty songs. It has to do what the README
# says then, with each of the two sources of tickets.
set -eu

. test/helpers/app.sh

# With Random.below, each song plays once, and the 21st draw is refused.
example player | sed 's/1\.\.=50/1..=20/' > src/main.stet
stet build --dev src/main.stet -o player
if ./player > played 2> log; then exit 1; fi
seq -f 'Song %g' 20 | sort > songs
sort played | diff songs -
grep 'the urn has no weight left' log

# With a seeded generator, nothing panics. The `must` line has that proved for any songs and seed.
{ echo 'must only panic explicitly'; example seeded_player; } > src/main.stet
stet prove
stet build --dev src/main.stet -o player
./player > played
head -n 20 played | sort | diff songs -
{ echo 'No weight is left'; head -n 1 played; } > expected
tail -n +21 played | diff expected -
