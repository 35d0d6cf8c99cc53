#!/bin/sh
# Compares an optimized build's peak memory with the README's list, for objects of one size.
. test/support/setup.sh

if [ ! -r /proc/self/status ]; then
  echo "it reads the peak from Linux's /proc" > "$SKIP_FILE"
  exit 0
fi

build_bench memory
"$program" 640 200000
"$program" 1024 100000
"$program" 2048 50000

# Each size is a sixteenth more than the last, and each heap has 128 MiB of objects.
slots=0
while [ $slots -lt 500000 ]; do
  "$program" $slots $((8 * 1024 * 1024 / (slots / 2 + 1)))
  slots=$((slots + slots / 16 + 1))
done
