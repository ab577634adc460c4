#!/bin/sh
# Runs the built program, $PROGRAM, on the scenes that come with it.
set -eu

for scene in "$(dirname "$0")"/../scenes/*.json; do
  "$PROGRAM" "$scene" --out picture.svg > report
  titles='Overlaps Queues'
  case $scene in */crossing.json) titles="$titles Jams" ;; esac
  for title in $titles; do
    grep -qx "$title: none" report || { echo "$scene:"; cat report; exit 1; }
  done
done

# A sample's report and picture change only when that's meant.
is_unchanged() {
  "$PROGRAM" "$(dirname "$0")/../scenes/$1.json" --out picture.svg > report
  [ "$(cat report picture.svg | cksum)" = "$2" ] || { echo "the take of $1 has changed"; exit 1; }
}

is_unchanged crossing '4094742932 1724448'
is_unchanged junction '885791822 1692389'
is_unchanged crossroads '3576052975 7037879'
