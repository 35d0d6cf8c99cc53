#!/bin/sh
# Times every kind of long copy against the loop. Run it from the project's top, with at least four
# cores idle.
set -eu

folder=$(mktemp -d)
trap 'rm -r "$folder"' EXIT
stet build bench/copies/main.stet -o "$folder/copies"
"$folder/copies" all
