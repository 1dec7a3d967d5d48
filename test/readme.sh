#!/bin/sh
# Runs the session in README.md with the built program, $PROGRAM, and expects just what it shows.
set -eu

project=$(dirname "$0")/..
mkdir example tmp
cp "$project"/example/*.csv example
ln -s "$PROGRAM" tmp/leaflet

awk '/^```/ { is_shown = ($0 == "```console"); next } is_shown' "$project/README.md" > shown
grep -qx 'Leaflet: ready to print' shown
sed -n 's/^\$ //p' shown | while read -r command; do
  echo "\$ $command"
  $command
done > printed
diff shown printed
