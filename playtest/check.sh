#!/bin/sh
# Plays the batches of moons that begin at these numbers, and checks their fingerprints.
# Run it from the project's top.
set -eu

folder=$(mktemp -d)
trap 'rm -r "$folder"' EXIT
stet build playtest/moons.stet -o "$folder/moons"

status=0
for first in "$@"; do
  expected=$(grep "^$first to " playtest/fingerprints.txt)
  report=$(timeout 280 "$folder/moons" "$first" || echo "It panicked, or didn't finish.")
  echo "$report"
  if [ "$report" != "$expected" ]; then
    echo "FAILED: it should have printed just \"$expected\"."
    status=1
  fi
done

exit $status
