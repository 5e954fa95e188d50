#!/bin/sh
# Runs the README's example through the built program, $PROGRAM, in an empty folder.
set -eu
project=$(dirname "$0")/..
example=$project/example

"$PROGRAM" --stations "$example/stations.csv" --temperatures "$example/temperatures.csv" \
  --changes "$example/changes.csv" --out result > printed

# The README shows what's printed, and each line of the log.
cat printed result/breaks.csv > shown
[ "$(wc -l < shown)" -eq 4 ]
while IFS= read -r line; do grep -qxF -- "    $line" "$project/README.md"; done < shown

# Only the past of the two stations changed, so the step that all six take in 1988 is still there.
past='^(Brook,(198[0-4]|1985-0[1-5])|Denby,(198|199[0-3]|1994-0[12]))'
grep -vE "$past" "$example/temperatures.csv" > before
grep -vE "$past" result/adjusted.csv > after
cmp before after

# The adjusted records have no breaks left. They come through a pipe, which can be read only once.
cat result/adjusted.csv |
  "$PROGRAM" --stations "$example/stations.csv" --temperatures /dev/stdin --out again > printed
grep -qx 'Found 0 breaks at 0 of 6 stations.' printed
cmp result/adjusted.csv again/adjusted.csv
