#!/bin/sh
# Runs verdicts.stet on 600 homes, which would take too long without an optimized build.
set -eu
folder=$(mktemp -d)
trap 'rm -rf "$folder"' EXIT
stet build test/verdicts.stet -o "$folder/verdicts"
"$folder/verdicts" 600 > /dev/null
