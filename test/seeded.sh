#!/bin/sh
# The README's player runs out of weight if it has only twenty songs. It has to do what the README
# says then, with each of the two sources of tickets.
set -eu

. test/helpers/app.sh

example 2 | sed 's/1\.\.=50/1..=20/' > "$scratch/player.stet"

# With Random.below, the 21st draw is refused.
cp "$scratch/player.stet" src/main.stet
stet build --dev src/main.stet -o player
if ./player > played 2> log; then exit 1; fi
[ "$(sort -u played | wc -l)" -eq 20 ]
grep 'the urn has no weight left' log

# With a seeded generator, nothing panics. The `must` line has that proved for any songs and seed.
echo 'must only panic explicitly' > src/main.stet
sed 's/Random\.below/rng.below/; s/^  var songs = .*/&, rng = random.new(7)/; s/^import .*/&\nimport random/' \
  "$scratch/player.stet" >> src/main.stet
stet prove
stet build --dev src/main.stet -o player
./player > played 2> log || true
cat log
grep 'the urn has no weight left' log
