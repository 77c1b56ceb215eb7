#!/bin/sh
# Runs 200 days of full-size merges, on one core and on all of them. The answers below come from
# slow/daily_answers.stet, which scores every placement. Never copy them from the search itself.
set -eu
folder=$(mktemp -d)
trap 'rm -rf "$folder"' EXIT
stet build bench/daily.stet -o "$folder/daily"

cat > "$folder/expected" <<'END'
whole_home: 100 of 100 merged, 100 at the start, checksum 1cb389c51e032fe6
some_rooms: 68 of 80 merged, 68 at the start, checksum 51d13c1368a79009
other_floor: 8 of 20 merged, 0 at the start, checksum 50c6a5579e721101
END

STET_CORES=1 "$folder/daily" 20 > "$folder/one_core"
"$folder/daily" 20 > "$folder/all_cores"
for run in one_core all_cores; do
  sed -n 's/, [^,]* each$//p' "$folder/$run" | diff "$folder/expected" -
done
