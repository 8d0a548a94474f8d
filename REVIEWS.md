# Reviews

## 2027-01-06, at 5267377: no bug found

### What was tried
- 63,000 random workloads with every kind of record, against a second-by-second model written for
  this review. Most had many extensions, outages, windows and releases in the same few seconds.
  Each was compared as a replay, as a `--plan`, and scaled up to near the limits on times and
  cores. All matched.
- Arguments and input: huge and zero-padded numbers, stray CRs and bytes, the ranking of faults, IDs
  that look like keywords, and the program's own output as input.
- Files: links, a pipe, a writer that pauses for a minute, odd names, and closed or full output.
- 15 inputs of 50,000 to 100,000 records, including mixed replays with extensions, outages and
  weekly windows, 50,000 kills at once, and 99,997 extensions of one job. One took 8 s, being like
  the slow case in point 4, and the rest 2 s or less. The largest totals were exact, and record
  100,001 was refused.

### For the owner to decide
Each of these follows SPEC.md or is named in README.md or NOTES.md, but could hurt a user. A `/`
separates lines of input.

1. **An `extend` can be cut short or refused with no sign of it.** The ticket grants it in full,
   and R21 was added by the programmer. With `cores 4 / job a 0 4 10 14 / job b 1 1 5 5 /
   extend 6 a 20`, a gets nothing and times out at 10. It's refused even where nobody's promise is
   at stake: with `cores 4 / job a 0 2 10 15 / job b 0 2 20 3 / job c 1 4 5 5 / extend 6 a 20`, a
   times out at 10, although c was promised 20 and a would be done at 15. This is the open question
   in NOTES.md.
2. **An unrelated record in the same second reverses that.** Add `window m 6 1000000 1 1` to the
   first input above. That window is 11 days away and meets no job, but now a is done at 14, and b
   starts at 14, after its promise of 10. Announce it at 5 or 7 instead, and a times out again.
3. **A window stops an `extend` even as an outage moves that window away.** With `cores 4 /
   job a 0 2 10 15 / job b 0 1 30 30 / window m 1 10 3 5 / fail 6 1 20 / extend 6 a 20`, a times out
   at 10 for m's sake, but m opens at 26. With the `extend` at 7, a is done at 15 and m still opens
   at 26. R21 says that "what gives way at t in any case doesn't stop it", but its list leaves this
   case out.
4. **The two slow cases in README.md reach minutes within the limits.** 15,000 outages that each
   kill a job, beside 15,000 booked windows and one long job, took 166 s. 15,000 extensions that
   don't fit, each in an outage's second, beside 15,000 queued jobs, took 109 s. Neither looks like
   a real workload, so they aren't counted as bugs.
5. **A file cut short inside its last number is accepted,** since the last line end is optional.
   `job a 0 4 100 100` cut to `job a 0 4 100 10` is replayed with a runtime of 10.
