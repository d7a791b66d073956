#!/bin/sh
# A call's work may grow no faster than the tree's depth, which is 2 in the small urn here and 5 in
# the large one. The claims only count visits to rows and blocks, and this counts everything, such
# as a walk through the slots. The count is Stet's, and doesn't depend on the clock.
set -eu

scratch=$(mktemp -d)
trap 'rm -rf "$scratch"' EXIT

work() { sed -n "s/^ *cost for (:*$1, $2): \([0-9]*\) units.*/\1/p" "$scratch/report" | grep .; }

# Takes a function of test/work.stet, its type of call, and the calls.
check() {
  maker=$1 kind=$2
  shift 2

  # Each size has its own line, since the report leaves out some costs when a line has many cases.
  stet eval test/work.stet --cost --for 2m <<END | tee "$scratch/report"
$maker(each($kind.all), each([1024]))
$maker(each($kind.all), each([1048576]))
END
  [ "$(grep -c "=> ok (all $(($# + 1)) cases)" "$scratch/report")" = 2 ]

  small_setup=$(work nothing 1024)
  large_setup=$(work nothing 1048576)

  # The setup's adds make new slots, and the large urn has 1024 times as many. Later ones reuse slots.
  [ "$large_setup" -le $((small_setup * 1024 * 5 / 2)) ]

  for call in "$@"; do
    small=$(work $call 1024)
    large=$(work $call 1048576)
    small=$((small - small_setup))
    large=$((large - large_setup))
    echo "$call: $small units in the small urn, and $large in the large one"
    [ "$small" -gt 0 ]
    [ "$large" -gt 0 ]
    [ "$large" -le $((small * 5 / 2)) ]
  done
}

check make_calls Call add remove draw set_weight draw_and_remove
check make_line_calls LineCall \
  set_aside draw_and_set_aside put_back put_back_first ask set_weight remove
