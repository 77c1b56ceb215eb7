#!/bin/sh
# A program that imports the package can be released. Its release has to prove much of the package
# again, and `stet add` doesn't copy proofs/found/. Run this from the project's top after changing
# any proof. It takes a few minutes.
set -eu
package=$PWD
folder=$(mktemp -d)
trap 'rm -rf "$folder"' EXIT
cd "$folder"
stet new . tool empty > /dev/null
stet add "$package" robot/floormap

# The program is the README's example.
example() { sed -n "/^\`\`\`$1\$/,/^\`\`\`\$/{/^\`\`\`/!p;}" "$package/README.md"; }
example stet > src/main.stet
example text > expected
stet release
stet run | diff expected -
