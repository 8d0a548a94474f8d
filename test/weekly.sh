#!/bin/sh
# Runs the built program, $PROGRAM, on five years of weekly stops that some jobs don't fit between.
# Each checksum is from a build that searched for an earlier fit for every queued job in every pass.
set -eu

# check CHECKSUM ARGUMENT...
# Each run needs a second or two at most. The limit is on processor time, so a busy machine passes.
check() {
  expected=$1
  shift
  code=0
  (ulimit -t 15; exec "$PROGRAM" "$@") > out || code=$?
  if [ "$code" != 0 ] || [ "$(cksum < out)" != "$expected" ]; then
    echo "backfill $*: exit code $code, checksum $(cksum < out)"
    failed=1
  fi
}

failed=0

# Every twentieth job asks for a week. The stops are announced $1 weeks ahead, or else at 0.
regular() {
  awk -v notice="$1" 'BEGIN {
    week = 604800
    print "cores 100"
    for (i = 0; i < 90000; i++) print "job j" i, i * 1800, 1, (i % 20 ? 3600 : week), 3000
    for (k = 1; k <= 268; k++) print "window w" k, (k > notice ? k - notice : 0) * week, k * week, 100, 28800
  }'
}

regular 268 > announced_at_0
check '180274679 7707856' announced_at_0
regular 52 > a_year_ahead
check '2237576082 7706982' a_year_ahead

# drawn SEED NOTICE MIXED EVENTS
# The jobs' sizes and times are random. If MIXED is 1, three stops in four take only half of the
# machine, so a job is kept out by being either wide or very long. If EVENTS is 1, stops end early,
# cores fail and long jobs are shortened. Unless the stops are all announced at 0, the long jobs are
# alike, or each announcement would have R10 repack a long mixed queue (see README.md).
drawn() {
  awk -v seed="$1" -v notice="$2" -v mixed="$3" -v events="$4" '
    function draw(low, high) { seed = seed * 16807 % 2147483647; return low + seed % (high - low + 1) }
    BEGIN {
      week = 604800
      print "cores 100"
      for (i = 0; i < 90000; i++) {
        t = i * 1800 + draw(0, 1799)
        is_long = draw(1, 20) == 1
        is_wide = is_long && mixed && draw(0, 1)
        estimate = is_long ? draw(week, 2 * week) + (mixed && !is_wide) * 3 * week : draw(3000, 9000)
        cores = is_wide ? draw(51, 100) : draw(1, 8)
        if (is_long && notice < 270) { cores = 2; estimate = week }
        print "job j" i, t, cores, estimate, draw(100, 4000)
        if (events && is_long && draw(1, 50) == 1) print "shorten", t + 60, "j" i, estimate - 1000
      }
      for (k = 1; k <= 270; k++) {
        print "window w" k, (k > notice ? k - notice : 0) * week, k * week, (mixed && k % 4 != 2 ? 50 : 100), 28800
        if (events) print "release", k * week + draw(1, 40000), "w" k
        if (events) print "fail", k * week + draw(0, week), 95, 3600
      }
    }'
}

# These end with the last submission, since what's left after the last stop is an ordinary long queue.
drawn 1 270 0 0 > varied
check '2677043347 153142' varied --plan 162000000
drawn 2 270 1 0 > wide_or_long
check '1387754657 155977' wide_or_long --plan 162000000
drawn 3 270 0 1 > eventful
check '1518956436 148731' eventful --plan 162000000
drawn 4 52 0 1 > eventful_a_year_ahead
check '2194860726 148530' eventful_a_year_ahead --plan 162000000

exit $failed
