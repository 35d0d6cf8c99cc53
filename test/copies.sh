#!/bin/sh
# Runs copies in a table of a million links through an optimized build, which panics if they're
# wrong or too slow.
set -eu

folder=$(mktemp -d)
trap 'rm -r "$folder"' EXIT
stet build bench/copies/main.stet -o "$folder/copies"
"$folder/copies"
