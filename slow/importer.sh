#!/bin/sh
# A program that imports the package can be released, and can rely on its claims. That proves much
# of the package again, in a way that `stet prove` here doesn't try, and without proofs/found/. Run
# this from the project's top after changing any proof. It takes a few minutes.
set -eu
package=$PWD
folder=$(mktemp -d)
trap 'rm -rf "$folder"' EXIT
cd "$folder"
stet new . tool empty > /dev/null
stet add "$package" robot/floormap

# The program is the README's example.
example() { sed -n "/^\`\`\`$1\$/,/^\`\`\`\$/{/^\`\`\`/!p;}" "$package/README.md"; }
example stet > src/main.stet
example text > expected
stet release
stet run | diff expected -

cat > src/main.stet <<'END'
import robot/floormap { Coordinate, FloorMap, SearchRange }

pub fn updated(saved: FloorMap, today: FloorMap) -> FloorMap {
  claim if succeeds {
    every x: Coordinate, y: Coordinate {
      if saved.get(x, y) == :forbidden { result.get(x, y) == :forbidden }
    }
  }

  floormap.merge(saved, today, SearchRange { offsets: saved.area }, 1).map
}

fn main() { Console.print(updated(FloorMap.parse("#.x"), FloorMap.parse("#..")).draw()) }
END
stet prove --thorough
