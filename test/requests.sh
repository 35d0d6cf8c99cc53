#!/bin/sh
# Runs the whole load through an optimized build, since only that scans on several threads. The
# answers are those of the collector before it was tuned.
. test/support/setup.sh

build_bench requests
"$program" > "$folder/answers"
diff - "$folder/answers" <<END
5260127 objects; Type1 29556698, Type36 1242380, Type3 1171601
5361129 objects; Type1 60247323, Type36 2744964, Type13 2607745
5441914 objects; Type1 92642564, Type36 4426745, Type13 4312613
5512114 objects; Type1 129389782, Type36 6313634, Type13 6228345
5578345 objects; Type1 169432459, Type36 8405670, Type13 8357286
young: 46746931 reclaimed, 555674799 words scanned
full: 2674725 reclaimed, 253785561 words scanned
checksum: 5217851881
END
