#!/bin/sh
# Times every kind of long copy against the loop. Run it from the project's top, with at least four
# cores idle.
. test/support/setup.sh

build_bench copies
"$program" all
