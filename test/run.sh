#!/bin/sh
# Runs the built program, $PROGRAM, on the scenes that come with it.
set -eu

for scene in "$(dirname "$0")"/../scenes/*.json; do
  "$PROGRAM" "$scene" --out picture.svg > report
  titles='Overlaps Queues'
  case $scene in */crossing.json) titles="$titles Jams" ;; esac
  for title in $titles; do
    grep -qx "$title: none" report || { echo "$scene:"; cat report; exit 1; }
  done
done
