# Reviews

## 2027-01-06, at 5267377: no bug found

### What was tried
- 63,000 random workloads with every kind of record, against a second-by-second model written for
  this review. Most had many extensions, outages, windows and releases in the same few seconds.
  Each was compared as a replay, as a `--plan`, and scaled up to near the limits on times and
  cores. All matched.
- Arguments and input: huge and zero-padded numbers, stray CRs and bytes, the ranking of faults, IDs
  that look like keywords, and the program's own output as input.
- Files: links, a pipe, a writer that pauses for a minute, odd names, and closed or full output.
- 15 inputs of 50,000 to 100,000 records, including mixed replays with extensions, outages and
  weekly windows, 50,000 kills at once, and 99,997 extensions of one job. One took 8 s, being like
  the slow case in point 4, and the rest 2 s or less. The largest totals were exact, and record
  100,001 was refused.

### For the owner to decide
Each of these follows SPEC.md or is named in README.md or NOTES.md, but could hurt a user. A `/`
separates lines of input.

1. **An `extend` can be cut short or refused with no sign of it.** The ticket grants it in full,
   and R21 was added by the programmer. With `cores 4 / job a 0 4 10 14 / job b 1 1 5 5 /
   extend 6 a 20`, a gets nothing and times out at 10. It's refused even where nobody's promise is
   at stake: with `cores 4 / job a 0 2 10 15 / job b 0 2 20 3 / job c 1 4 5 5 / extend 6 a 20`, a
   times out at 10, although c was promised 20 and a would be done at 15. This is the open question
   in NOTES.md.
2. **An unrelated record in the same second reverses that.** Add `window m 6 1000000 1 1` to the
   first input above. That window is 11 days away and meets no job, but now a is done at 14, and b
   starts at 14, after its promise of 10. Announce it at 5 or 7 instead, and a times out again.
3. **A window stops an `extend` even as an outage moves that window away.** With `cores 4 /
   job a 0 2 10 15 / job b 0 1 30 30 / window m 1 10 3 5 / fail 6 1 20 / extend 6 a 20`, a times out
   at 10 for m's sake, but m opens at 26. With the `extend` at 7, a is done at 15 and m still opens
   at 26. R21 says that "what gives way at t in any case doesn't stop it", but its list leaves this
   case out.
4. **The two slow cases in README.md reach minutes within the limits.** 15,000 outages that each
   kill a job, beside 15,000 booked windows and one long job, took 166 s. 15,000 extensions that
   don't fit, each in an outage's second, beside 15,000 queued jobs, took 109 s. Neither looks like
   a real workload, so they aren't counted as bugs.
5. **A file cut short inside its last number is accepted,** since the last line end is optional.
   `job a 0 4 100 100` cut to `job a 0 4 100 10` is replayed with a runtime of 10.

## 2027-01-06, second review, at a101f3f: no bug found

### What was tried
- 16,040 random workloads against a new second-by-second model, as a replay and as a `--plan`.
  Extensions were aimed at jobs that were running just then, with shortenings and releases in the
  same second. 40 had 500 to 1,200 irregular jobs, with up to 1,192 queued at once, where README.md
  says that the tests stop at 300. All matched.
- The ticket's "same output as before, as fast", against a build of 2494f23. Those workloads, less
  their extensions, gave the same output. So did five of 3,000 to 100,000 records, as fast.
- Streams: non-blocking input and output, input a byte at a time, a terminal, a socket that is
  reset, and input that is already partly read. Signals while reading, computing and writing. Paths
  with `.` and `..` beside links. No run that was cut short exited 0, and a trace showed that only
  FILE is opened.
- Long input: a 4.4 GB comment, a number with 500 million leading zeros, 200 million blanks in a
  line (3.2 GB of memory, as README.md warns), and a fault on line 200,000,002. Each was right, in
  under 4 s.
- 90,000 jobs with rolling maintenance, and with weekly stops that some jobs don't fit between.

### For the owner to decide
Each of these follows SPEC.md, but could hurt a user. A `/` separates lines of input.

1. **A weekly stop can take a replay from 0.2 s to minutes, if some jobs ask for a week.** The input
   below has 90,000 jobs on a machine that is 2% busy, and every twentieth has an estimate of 7
   days. It takes 0.2 s without the windows, and 193 s with them. It takes 99 s if each is announced
   a year ahead, and 9 s if a week ahead. The 4,500 long jobs fit between no two stops, so they stay
   queued for up to five years, until the last one. It isn't counted as a bug, since a long queue
   has no time limit, and the ticket calls the speed with a window a week good enough. But the
   question that the ticket settled was about 0.3 s against 1.2 s, and README.md's worst time for
   weekly stops is 3.2 s.

       awk 'BEGIN { print "cores 100"
         for (i = 0; i < 90000; i++) print "job j" i, i * 1800, 1, (i % 20 ? 3600 : 604800), 3000
         for (k = 1; k <= 268; k++) print "window w" k, 0, k * 604800, 100, 28800 }'

2. **A later `extend` can cut an earlier one short,** although they apply in input order. With
   `cores 4 / job a 0 2 6 9 / job b 0 1 5 30 / job c 0 1 7 2 / job d 0 2 2 2 / job e 0 2 6 6 /
   extend 2 a 9`, a is done at 9. Add `extend 2 b 30` as the last line, and a times out at 7, while
   b gains one second and still times out. This follows from R21's last item, which isn't in the
   ticket.
3. **An `extend` that is refused outright can still change when other jobs start.** With `cores 3 /
   job a 0 2 9 30 / job b 0 1 12 6 / job c 0 2 3 3 / job d 0 1 6 6 / job e 0 1 2 2`, d starts at 6
   and e at 12. Add `extend 6 a 30`, and a gets nothing, but e starts at 6 and d at 8. No promise is
   broken. This too follows from R21's last item.
4. **An `extend` in an outage's second can get another job killed.** With `cores 4 /
   job a 0 2 10 15 / job b 1 2 100 100 / fail 10 2 5`, a times out at 10 and b runs on. Add
   `extend 10 a 11`, and b is killed and loses its work, so that a can run one more second. README.md
   says that an extension can displace a queued job or delay a window, but not this.
