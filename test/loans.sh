#!/bin/sh
# Runs the largest loads of loans through an optimized build.
. test/support/setup.sh

build_bench loans
"$program" > "$folder/answers"
diff - "$folder/answers" <<END
after the table's loans: 0 reclaimed, 2000001 scanned
with the table protected: 0 reclaimed, 0 scanned
Table: 1 exposed, 1 rescans, 2000001 words, 0 open
500 rounds reclaimed nothing, scanned 2800 and left nothing exposed
Record: 200000 exposed, 200000 rescans, 800000 words, 0 open
with every record lent: 0 reclaimed, 10000001 scanned
after every return: 0 reclaimed, 8000000 scanned
with every record protected: 0 reclaimed, 0 scanned
Record: 2000000 exposed, 4000000 rescans, 16000000 words, 0 open
Table: 1 exposed, 1 rescans, 2000001 words, 0 open
END
