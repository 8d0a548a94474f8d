#!/bin/sh
# Runs the built program, $PROGRAM, on real files and on the largest inputs.
set -eu

# check CODE LAST_LINE_OF_OUTPUT ERROR [ARGUMENT...]
check() {
  expected="$1|$2|$3"
  shift 3
  code=0
  "$PROGRAM" "$@" > out 2> err || code=$?
  actual="$code|$(tail -n 1 out)|$(cat err)"
  if [ "$actual" != "$expected" ]; then
    echo "backfill $*: expected '$expected', but got '$actual'"
    exit 1
  fi
}

printf 'cores 4\njob a 0 4 10 10\njob b 0 2 5 5\nfail 2 1 3\n' > small
check 0 'total jobs=2 makespan=17 mean_wait=4.50 utilization=73.53 lost=8' '' < small
check 0 'b running 2 7' '' --plan 2 "$PWD/small"
check 1 '' 'error: missing-cores' < /dev/null
check 2 '' 'error: usage' small small
check 3 '' 'error: cannot read absent/file' absent/file
check 3 '' 'error: cannot read .' .
check 3 '' 'error: cannot read a\x0ab\x09c\x1b' "$(printf 'a\nb\tc\033')"

# Standard input that is a folder, is closed, or is only open for writing.
check 3 '' 'error: cannot read -' < .
check 3 '' 'error: cannot read -' - <&-
check 3 '' 'error: cannot read -' --plan 0 0> write-only

# Runs the program on a standard output that fails, and saves how it ended.
write() {
  code=0
  "$PROGRAM" "$@" 2> err || code=$?
  echo "$code|$(cat err)" > ending
}

check_ending() {
  if [ "$(cat ending)" != "$1" ]; then
    echo "$2: expected '$1', but got '$(cat ending)'"
    exit 1
  fi
}

write small >&-
check_ending '3|error: cannot write output' 'a closed output'
if [ -c /dev/full ]; then
  write small > /dev/full
  check_ending '3|error: cannot write output' 'a full disk'
  write small --plan 99 > /dev/full
  check_ending '0|' 'nothing to write to a full disk'
fi

# The report is far longer than a pipe holds, so its reader leaves partway through.
awk 'BEGIN { print "cores 1"; for (i = 0; i < 50000; i++) print "job j" i " 0 1 1 1" }' > many
write many | head -n 1 > /dev/null
check_ending '3|error: cannot write output' 'a reader that has gone'

# Every limit at once, so that the totals are as large as they get.
awk 'BEGIN {
  print "cores 1000000"
  for (i = 0; i < 99999; i++) print "job j" i " 4000000000 1000000 10000000 10000000"
}' > queued
check 0 'total jobs=99999 makespan=999990000000 mean_wait=499990000000.00 utilization=100.00 lost=0' '' queued
check 0 'j99998 queued 1003980000000 1003990000000' '' queued --plan 4000000000
echo 'fail 0 1 1' >> queued
check 1 '' 'error: line 100001: range' queued

# All the jobs run at once, are killed at 10, start again at 15, and end early one by one.
awk 'BEGIN {
  print "cores 1000000\nfail 10 1000000 5"
  for (i = 1; i <= 99998; i++) print "job j" i " 0 10 200000 " i + 10
}' > killed
check 0 'total jobs=99998 makespan=100023 mean_wait=15.00 utilization=50.00 lost=9999800' '' killed

# Many outages of a spare core, beside a long queue.
awk 'BEGIN {
  print "cores 3"
  for (i = 0; i < 50000; i++) print "job j" i " 0 2 10 10"
  for (i = 1; i < 50000; i++) print "fail " i * 2 " 1 2"
}' > outages
check 0 'total jobs=50000 makespan=500000 mean_wait=249995.00 utilization=66.67 lost=0' '' outages

# A line of 20 MB.
{ printf 'cores 1\njob a '; head -c 20000000 /dev/zero | tr '\0' 0; echo '7 1 2 2'; } > long
check 0 'a running 7 9' '' long --plan 7
