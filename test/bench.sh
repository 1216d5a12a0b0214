#!/bin/sh
# Runs the built program's bench at its usual size, where it also compares the two versions' answers.
set -eu

"$PROGRAM" bench > out
cat out
grep -q '^execs: 250,000 ' out
grep -q '^both versions gave the same answers$' out
grep -q '^packed .*x faster$' out

# A seed's execs don't depend on how the run is split up, or on how many cores share it.
for cores in 1 3 4; do
  STET_CORES=$cores "$PROGRAM" bench --count 1000000 > out
  cat out
  grep -q '^execs: 1,000,000 from seed 1, with 121,473 refused$' out
  grep -q '^batches: 245,' out

  # Each version is timed once on each batch.
  grep -q '^reference .*%  *245 ' out
  grep -q '^packed .*%  *245 ' out
done
