#!/bin/sh
# Runs the built program, $PROGRAM, on the largest inputs. Every line of its output is compared with
# one that is worked out from the rules.
set -eu

# check ARGUMENT... < EXPECTED_OUTPUT
check() {
  cat > expected
  code=0
  "$PROGRAM" "$@" > out 2> err || code=$?
  if [ "$code" != 0 ] || [ -s err ] || ! cmp -s expected out; then
    echo "backfill $*: exit code $code"
    cat err
    diff expected out | head -n 10
    exit 1
  fi
}

# Runs awk statements that can print the program's lines. Some awks cut %d to 32 bits.
lines() {
  awk '
    function whole(n) { return sprintf("%.0f", n) }
    function job(id, submit, promised, start, end, displaced, status) {
      print id " promised=" whole(promised) " start=" whole(start) " end=" whole(end) \
        " wait=" whole(start - submit) " displaced=" displaced " status=" status
    }
    function window(id, earliest, start, end, status) {
      print id " window start=" whole(start) " end=" whole(end) " late=" whole(start - earliest) \
        " status=" status
    }
    function hold(id, state, start, end) { print id, state, whole(start), whole(end) }
    BEGIN { '"$1"' }'
}

# Every limit at once, so that the totals are as large as they get.
lines '
  print "cores 1000000"
  for (i = 0; i < 99999; i++) print "job j" i " 4000000000 1000000 10000000 10000000"
' > queued
lines '
  for (i = 0; i < 99999; i++) { s = 4e9 + i * 1e7; job("j" i, 4e9, s, s, s + 1e7, 0, "done") }
  print "total jobs=99999 makespan=999990000000 mean_wait=499990000000.00 utilization=100.00 lost=0"
' | check queued
lines '
  for (i = 0; i < 99999; i++) hold("j" i, i ? "queued" : "running", 4e9 + i * 1e7, 4e9 + (i + 1) * 1e7)
' | check queued --plan 4000000000

# All the jobs run at once, are killed at 10, start again at 15, and end early one by one.
lines '
  print "cores 1000000\nfail 10 1000000 5"
  for (i = 1; i <= 99998; i++) print "job j" i " 0 10 200000 " i + 10
' > killed
lines '
  for (i = 1; i <= 99998; i++) job("j" i, 0, 0, 15, i + 25, 1, "done")
  print "total jobs=99998 makespan=100023 mean_wait=15.00 utilization=50.00 lost=9999800"
' | check killed
lines 'for (i = 1; i <= 99998; i++) hold("j" i, "queued", 15, 200015)' | check killed --plan 10

# Many outages of a spare core, beside a long queue.
lines '
  print "cores 3"
  for (i = 0; i < 50000; i++) print "job j" i " 0 2 10 10"
  for (i = 1; i < 50000; i++) print "fail " i * 2 " 1 2"
' > outages
lines '
  for (i = 0; i < 50000; i++) job("j" i, 0, i * 10, i * 10, i * 10 + 10, 0, "done")
  print "total jobs=50000 makespan=500000 mean_wait=249995.00 utilization=66.67 lost=0"
' | check outages

# A full queue at the latest times. Halving j0 moves every job up. The outage then kills j1 and
# displaces j2, which both go to the back, and the rest move up to the outage's end.
lines '
  print "cores 1000000"
  for (i = 0; i < 99997; i++) print "job j" i " 3986000000 1000000 10000000 10000000"
  print "shorten 3986000001 j0 5000000\nfail 4000000000 1 10000000"
' > repaired
lines '
  t = 3986e6
  job("j0", t, t, t, t + 5e6, 0, "timeout")
  for (i = 1; i < 99997; i++) {
    s = 4010e6 + (i < 3 ? 99993 + i : i - 3) * 1e7
    job("j" i, t, t + i * 1e7, s, s + 1e7, i < 3, "done")
  }
  print "total jobs=99997 makespan=999984000000 mean_wait=499993999860.00 utilization=100.00 lost=9000000000000"
' | check repaired

# The spec's second example, 33,333 times over, written from the latest time to the earliest.
lines '
  print "cores 4"
  for (i = 33332; i >= 0; i--) {
    t = i * 120000
    print "job a" i, whole(t), "4 10 10\njob b" i, whole(t), "2 5 5\nfail", whole(t + 2), "1 3"
  }
' > repeated
lines '
  for (i = 33332; i >= 0; i--) {
    t = i * 120000
    job("a" i, t, t, t + 7, t + 17, 1, "done")
    job("b" i, t, t + 10, t + 2, t + 7, 0, "done")
  }
  print "total jobs=66666 makespan=3999840017 mean_wait=4.50 utilization=0.01 lost=266664"
' | check repeated

# Every window is announced at 0. In each 100 seconds, an outage delays one of them by 3, which
# displaces the job that was reserved behind it.
lines '
  print "cores 4"
  for (i = 0; i < 24999; i++) {
    t = i * 100
    print "window w" i, 0, t + 10, "2 20\njob a" i, t, "2 20 20\njob b" i, t, "4 5 5\nfail", t + 8, "1 5"
  }
' > delayed
lines '
  for (i = 0; i < 24999; i++) {
    t = i * 100
    job("a" i, t, t, t, t + 20, 0, "done")
    job("b" i, t, t + 30, t + 33, t + 38, 1, "done")
  }
  for (i = 0; i < 24999; i++) window("w" i, i * 100 + 10, i * 100 + 13, i * 100 + 33, "done")
  print "total jobs=49998 makespan=2499838 mean_wait=16.50 utilization=15.00 lost=0"
' | check delayed
lines '
  hold("a0", "running", 0, 20); hold("b0", "queued", 33, 38); hold("w0", "open", 13, 33)
  for (i = 1; i < 24999; i++) hold("w" i, "booked", i * 100 + 10, i * 100 + 30)
' | check delayed --plan 13

# At the latest times, each window waits for 33,333 running jobs, until after the last time that a
# record can have. Every other one is cancelled, and the last is announced at that time.
lines '
  print "cores 1000000"
  for (i = 0; i < 33333; i++) print "job j" i " 3999000000 30 10000000 10000000"
  for (i = 0; i < 44444; i++) {
    t = whole(4e9 - i)
    print "window w" i, t, t, "1000000 10000000"
    if (i % 2) print "release 4000000000 w" i
  }
' > waiting
lines '
  for (i = 0; i < 33333; i++) job("j" i, 3999e6, 3999e6, 3999e6, 4009e6, 0, "done")
  for (i = 0; i < 44444; i++) {
    if (i % 2) print "w" i " window status=cancelled"
    else window("w" i, 4e9 - i, 4009e6, 4019e6, "done")
  }
  print "total jobs=33333 makespan=10000000 mean_wait=0.00 utilization=100.00 lost=0"
' | check waiting

# A window a week on a spare core, announced a year ahead, beside a queue that lasts for 120 years.
lines '
  print "cores 3"
  for (i = 0; i < 93000; i++) print "job j" i " 0 2 40000 40000"
  for (i = 52; i < 6200; i++) print "window w" i, whole((i - 52) * 604800), whole(i * 604800), "1 28800"
' > weekly
lines '
  for (i = 0; i < 93000; i++) job("j" i, 0, i * 4e4, i * 4e4, (i + 1) * 4e4, 0, "done")
  for (i = 52; i < 6200; i++) window("w" i, i * 604800, i * 604800, i * 604800 + 28800, "done")
  print "total jobs=93000 makespan=3720000000 mean_wait=1859980000.00 utilization=66.67 lost=0"
' | check weekly

# At the latest times, 49,998 jobs ask for the longest estimate as theirs is up. A window leaves
# room for 25,000 of them, and the rest stop where it starts.
lines '
  print "cores 1000000\njob long 3999999900 40 100 100"
  for (i = 0; i < 49998; i++) print "job j" i " 3999999900 20 10 10000000\nextend 3999999910 j" i " 10000000"
  print "window m 3999999905 4000000000 500000 5"
' > extended
lines '
  t = 3999999900
  job("long", t, t, t, t + 100, 0, "done")
  for (i = 0; i < 49998; i++) job("j" i, t, t, t, t + (i < 25000 ? 1e7 : 100), 0, i < 25000 ? "done" : "timeout")
  window("m", t + 100, t + 100, t + 105, "done")
  print "total jobs=49999 makespan=10000000 mean_wait=0.00 utilization=50.00 lost=0"
' | check extended

# One long job is extended 33,332 times beside a long queue, each time as a spare core fails.
lines '
  print "cores 5\njob long 0 1 9000000 10000000"
  for (i = 0; i < 33333; i++) print "job j" i " 0 3 10 10"
  for (i = 1; i < 33333; i++) print "extend " i * 2 " long " 9e6 + i "\nfail " i * 2 " 1 2"
' > creeping
lines '
  job("long", 0, 0, 0, 9033332, 0, "timeout")
  for (i = 0; i < 33333; i++) job("j" i, 0, i * 10, i * 10, i * 10 + 10, 0, "done")
  print "total jobs=33334 makespan=9033332 mean_wait=166655.00 utilization=22.21 lost=0"
' | check creeping

# A line of 20 MB.
{ printf 'cores 1\njob a '; head -c 20000000 /dev/zero | tr '\0' 0; echo '7 1 2 2'; } > long
echo 'a running 7 9' | check long --plan 7
