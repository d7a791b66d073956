#!/bin/sh
# The optimized build has to make the draws that the textbook Fenwick tree made, on all of
# bench/load.stet. These checksums came from that tree.
set -eu

scratch=$(mktemp -d)
trap 'rm -rf "$scratch"' EXIT

stet build bench/load.stet -o "$scratch/load"
"$scratch/load" > "$scratch/actual"
diff - "$scratch/actual" <<END
1000 reactions: checksum 6225055161179156473
100000 reactions: checksum -3227898381445277219
1000000 reactions: checksum 1632982568486966374
10000 songs: checksum 1564326947165348982
1000000 songs: checksum 5181170205329504084
END
