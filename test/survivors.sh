#!/bin/sh
# Runs an interpreter with no extensions through an optimized build, which panics if it takes too
# much memory.
. test/support/setup.sh

build_bench survivors
"$program"
