#!/bin/sh
# Tests the output and exit codes of the built program, $PROGRAM. It runs in an empty folder.
set -eu

# Runs a command, saves what it prints in the files out and err, and checks its exit code.
expect_exit() {
  expected_code=$1
  shift
  code=0
  "$@" > out 2> err || code=$?
  if [ "$code" != "$expected_code" ]; then
    echo "$*: expected exit code $expected_code, but got $code: $(cat err)"
    exit 1
  fi
}

expect_text() {
  grep -qF -- "$2" "$1" || { echo "expected '$2' in $1, but got: $(cat "$1")"; exit 1; }
}

expect_exit 0 "$PROGRAM" predict --uid 1000 --file-permitted net_raw --file-effective
expect_text out 'effective    0x0000000000002000'

expect_exit 1 "$PROGRAM" predict --uid 0 --bounding none --file-permitted net_raw --file-effective
expect_text out EPERM

expect_exit 2 "$PROGRAM" predict --uid 1000 --ambient net_raw
expect_text err '--ambient has to be within'

# A million steps, of which only the last fails.
yes 'exec --setuid 0
user 1000' | head -n 1000000 > steps
echo 'drop kill' >> steps
expect_exit 1 "$PROGRAM" launch --uid 1000 < steps
expect_text out 'line 1000001: drop'
expect_text err 'line 1000001: drop fails'

# Steps that can't be read are bad input, and not lost output.
expect_exit 2 "$PROGRAM" launch --uid 0 < .
expect_text err "the steps can't be read"

if [ -w /dev/full ]; then
  refused='predict --uid 0 --bounding none --file-permitted net_raw --file-effective'
  for arguments in 'predict --uid 0' "$refused" 'launch --uid 0' 'bench --count 1' --help 'predict --help'; do
    expect_exit 3 sh -c '"$PROGRAM" '"$arguments"' < /dev/null > /dev/full'
    expect_text err 'the output was lost'
  done

  # A launch that loses a warning, or why a step failed, still writes its standard output.
  thread='--uid 1000 --permitted kill --inheritable kill --ambient kill'
  for step in 'exec --setgid --nosuid' 'user 0'; do
    echo "$step" > steps
    expect_exit 3 sh -c '"$PROGRAM" launch '"$thread"' < steps 2> /dev/full'
    expect_text out 'uid 1000 euid 1000'
  done

  # With nothing to say, or with bad input, its exit code is the usual one.
  expect_exit 0 sh -c 'echo exec | "$PROGRAM" launch --uid 1000 2> /dev/full'
  expect_exit 2 sh -c 'echo run | "$PROGRAM" launch --uid 1000 2> /dev/full'
  expect_exit 2 sh -c '"$PROGRAM" launch < /dev/null 2> /dev/full'
fi

expect_exit 0 "$PROGRAM" --help
expect_text out usage
