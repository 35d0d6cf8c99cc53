#!/bin/sh
# Runs a small heap after large bursts through an optimized build, which panics if it has slowed.
. test/support/setup.sh

build_bench bursts
"$program"
