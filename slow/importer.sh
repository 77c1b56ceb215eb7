#!/bin/sh
# A program that imports the package can be released, and can rely on its claims. That proves much
# of the package again, in a way that `stet prove` here doesn't try, and without proofs/found/. Run
# this from the project's top after changing any proof. It takes a few minutes.
set -eu
package=$PWD
folder=$(mktemp -d)
trap 'rm -rf "$folder"' EXIT
cd "$folder"
stet new . tool empty > /dev/null
stet add "$package" robot/floormap

# The programs are the README's three examples.
example() {
  awk -v fence="\`\`\`$1" -v n="$2" \
    '/^```/ { is_inside = $0 == fence && ++seen == n; next } is_inside' "$package/README.md"
}

for n in 1 2 3; do
  example stet $n > src/main.stet
  example text $n > expected
  stet release > report 2>&1 || { cat report; exit 1; }

  # If a proof fails, a release only says so, and may fall back on slower code.
  if grep "isn't proved, so" report; then exit 1; fi
  stet run | diff expected -
done

cat > src/main.stet <<'END'
import robot/floormap { Coordinate, FloorMap, Home, SearchRange }

pub fn updated(saved: FloorMap, today: FloorMap) -> FloorMap {
  claim if succeeds {
    every x: Coordinate, y: Coordinate {
      if saved.get(x, y) == :forbidden { result.get(x, y) == :forbidden }
    }
  }

  floormap.merge(saved, today, SearchRange { offsets: saved.area }, 1).map
}

pub fn merged(saved: FloorMap, today: FloorMap) -> floormap.Merged {
  claim if succeeds { result.is_merge_of(saved, today) and result.is_snug(saved, today) }

  floormap.merge(saved, today, SearchRange { offsets: saved.area }, 1)
}

pub fn updated_within(saved: FloorMap, today: FloorMap) -> FloorMap {
  claim if succeeds {
    every x: Coordinate, y: Coordinate {
      saved.area.has(x, y) or result.get(x, y) is :unknown | :forbidden
    }
  }

  floormap.merge(saved, today, SearchRange { offsets: saved.area }, 1, keep_to_saved_area: true).map
}

pub fn update(edit home: Home, today: FloorMap) {
  claim if fails { home == old home }

  _ = home.merge(today, SearchRange { offsets: today.area }, 1, 75)
}

pub fn restored(home: Home) -> Home {
  claim succeeds and result == home

  Home.from_bytes(home.to_bytes())
}

fn main() { Console.print(updated(FloorMap.parse("#.x"), FloorMap.parse("#..")).draw()) }
END
stet prove --thorough
