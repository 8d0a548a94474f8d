#!/bin/sh
# Runs the built program, $PROGRAM, on five years of weekly stops that some jobs don't fit between.
# Each checksum is from a build that searched for an earlier fit for every queued job in every pass.
set -eu

# check CHECKSUM ARGUMENT...
# Each run needs a second or two at most. The limit is on processor time, so a busy machine passes.
check() {
  expected=$1
  shift
  code=0
  (ulimit -t 15; exec "$PROGRAM" "$@") > out || code=$?
  if [ "$code" != 0 ] || [ "$(cksum < out)" != "$expected" ]; then
    echo "backfill $*: exit code $code, checksum $(cksum < out)"
    failed=1
  fi
}

failed=0

# Every twentieth job asks for a week. The stops are announced $1 weeks ahead, or else at 0.
regular() {
  awk -v notice="$1" 'BEGIN {
    week = 604800
    print "cores 100"
    for (i = 0; i < 90000; i++) print "job j" i, i * 1800, 1, (i % 20 ? 3600 : week), 3000
    for (k = 1; k <= 268; k++) print "window w" k, (k > notice ? k - notice : 0) * week, k * week, 100, 28800
  }'
}

regular 268 > announced_at_0
check '180274679 7707856' announced_at_0
regular 52 > a_year_ahead
check '2237576082 7706982' a_year_ahead

exit $failed
