#!/bin/sh
# Runs the commands that README.md shows with the built program, $PROGRAM, and compares their output.
set -e
set -u

project=$(cd "$(dirname "$0")/.." && pwd)
cp -R "$project/example" .
mkdir tmp
cp "$PROGRAM" tmp/main

awk '/^```/ { is_inside = /console/; next } is_inside' "$project/README.md" > shown
grep '^\$ ' shown > commands
while read -r line; do
  echo "$line"
  sh -c "${line#\$ }"
done < commands > printed

diff shown printed
