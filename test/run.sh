#!/bin/sh
# Runs the built program, $PROGRAM, on real files and streams.
set -eu

# check CODE OUTPUT ERROR [ARGUMENT...]
check() {
  expected="$1|$2|$3"
  shift 3
  code=0
  "$PROGRAM" "$@" > out 2> err || code=$?
  actual="$code|$(cat out)|$(cat err)"
  if [ "$actual" != "$expected" ]; then
    echo "backfill $*: expected '$expected', but got '$actual'"
    exit 1
  fi
}

printf 'cores 4\njob a 0 4 10 10\njob b 0 2 5 5\nfail 2 1 3\n' > small
check 0 'a promised=0 start=7 end=17 wait=7 displaced=1 status=done
b promised=10 start=2 end=7 wait=2 displaced=0 status=done
total jobs=2 makespan=17 mean_wait=4.50 utilization=73.53 lost=8' '' < small
check 0 'a queued 7 17
b running 2 7' '' --plan 2 "$PWD/small"
check 1 '' 'error: missing-cores' < /dev/null
check 2 '' 'error: usage' small small
check 3 '' 'error: cannot read absent/file' absent/file
check 3 '' 'error: cannot read .' .
check 3 '' 'error: cannot read a\x0ab\x09c\x1b' "$(printf 'a\nb\tc\033')"

# Standard input that is a folder, is closed, or is only open for writing.
check 3 '' 'error: cannot read -' < .
check 3 '' 'error: cannot read -' - <&-
check 3 '' 'error: cannot read -' --plan 0 0> write-only

# Runs the program on a standard output that fails, and saves how it ended.
write() {
  code=0
  "$PROGRAM" "$@" 2> err || code=$?
  echo "$code|$(cat err)" > ending
}

check_ending() {
  if [ "$(cat ending)" != "$1" ]; then
    echo "$2: expected '$1', but got '$(cat ending)'"
    exit 1
  fi
}

write small >&-
check_ending '3|error: cannot write output' 'a closed output'
if [ -c /dev/full ]; then
  write small > /dev/full
  check_ending '3|error: cannot write output' 'a full disk'
  write small --plan 99 > /dev/full
  check_ending '0|' 'nothing to write to a full disk'
fi

# The report is far longer than a pipe holds, so its reader leaves partway through.
awk 'BEGIN { print "cores 1"; for (i = 0; i < 50000; i++) print "job j" i " 0 1 1 1" }' > many
write many | head -n 1 > /dev/null
check_ending '3|error: cannot write output' 'a reader that has gone'

# One record more than the limit.
awk 'BEGIN { print "cores 1"; for (i = 0; i < 100000; i++) print "job j" i " 0 1 1 1" }' > too-many
check 1 '' 'error: line 100001: range' too-many
