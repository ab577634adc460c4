#!/bin/sh
# Runs the built program, $PROGRAM, on the scenes that come with it.
set -eu

for scene in "$(dirname "$0")"/../scenes/*.json; do
  "$PROGRAM" "$scene" --out picture.svg > report
  grep -qx 'Overlaps: none' report || { echo "$scene:"; cat report; exit 1; }
done
