#!/bin/sh
# Runs the built program's bench at its usual size, where it also compares the two versions' answers.
set -eu

"$PROGRAM" bench > out
cat out
grep -q '^execs: 250,000 ' out
grep -q '^both versions gave the same answers$' out
grep -q '^packed .*x faster$' out
