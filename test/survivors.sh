#!/bin/sh
# Runs an interpreter with no extensions through an optimized build, which panics if it takes too
# much memory.
set -eu

folder=$(mktemp -d)
trap 'rm -r "$folder"' EXIT
stet build bench/survivors/main.stet -o "$folder/survivors"
"$folder/survivors"
