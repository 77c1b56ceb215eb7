#!/bin/sh
# A program with no claims of its own is left with none of this package's to prove. A `proved
# require` on a `pub` function, in any module, would break that, so make such a function `internal`.
set -eu
package=$PWD
folder=$(mktemp -d)
trap 'rm -rf "$folder"' EXIT
cd "$folder"
stet new . tool empty > /dev/null
stet add "$package" robot/floormap > /dev/null

for program in demo/main.stet test/large.stet; do
  sed 's|^import floormap|import robot/floormap|' "$package/$program" > src/main.stet
  stet prove -v > report 2>&1 || { cat report; exit 1; }
  if grep '^deps/.*proved' report; then exit 1; fi
done
