#!/bin/sh
# Runs copies in a table of a million links through an optimized build, which panics if they're
# wrong or too slow. The gate's other scripts keep the cores busy, so this uses just one.
. test/support/setup.sh

build_bench copies
STET_CORES=1 "$program"
