#!/bin/sh
# Runs a small heap after large bursts through an optimized build, which panics if it has slowed.
set -eu

folder=$(mktemp -d)
trap 'rm -r "$folder"' EXIT
stet build bench/bursts/main.stet -o "$folder/bursts"
"$folder/bursts"
