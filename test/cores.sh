#!/bin/sh
# The same call gives the same answer on any number of cores, down to which tied placements it names.
set -eu
folder=$(mktemp -d)
trap 'rm -rf "$folder"' EXIT
stet build test/verdicts.stet -o "$folder/verdicts"

STET_CORES=1 "$folder/verdicts" 100 > "$folder/one_core"
for cores in 2 3 4; do
  STET_CORES=$cores "$folder/verdicts" 100 > "$folder/several"
  diff "$folder/one_core" "$folder/several"
done
