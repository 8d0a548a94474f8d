# backfill

Replays a cluster's workload under conservative backfill, and shows when each job would start.
SPEC.md has the input format and the rules, and NOTES.md the choices made where it's silent.

Build it with `stet build`, which writes tmp/main. Its arguments are `[--plan T] [FILE]`.

    $ printf 'cores 4\njob a 0 4 10 10\njob b 0 2 5 5\nfail 2 1 3\n' > tmp/w.txt
    $ tmp/main tmp/w.txt
    a promised=0 start=7 end=17 wait=7 displaced=1 status=done
    b promised=10 start=2 end=7 wait=2 displaced=0 status=done
    total jobs=2 makespan=17 mean_wait=4.50 utilization=73.53 lost=8
    $ tmp/main --plan 2 tmp/w.txt
    a queued 7 17
    b running 2 7

## What's proved

The three planning functions are in src/plan.stet. Each takes N, the outages and the holds as one
`Plan`, and searches an index of them (src/timeline.stet) that is proved never to be out of date.

- **P1, `earliest_fit`:** the job fits at the start that it's given, which isn't in the past, and at
  no earlier such start.
- **P2, `compress_once`:** a pass only moves queued jobs, only earlier and never into the past, and
  puts no second over capacity. If it reports no move, no queued job has an earlier fit.
- **P3, `put_back`:** a reservation is kept, unchanged, exactly when it fits beside the plan's holds
  and those kept before it.
- **R15:** a fraction is rounded to the nearest hundredth, halves up. Adding up the totals and
  printing them is only tested.

The ranges of these functions' arguments, and that no arithmetic overflows, are checked at run time.

## What's only tested

- **P4 to P6,** on small random workloads, with a model that steps through every second. That covers
  the order of the steps and of a pass, the kills, and the simulator's shortcuts: it compresses only
  after time is freed, and lifts only the reservations that an outage could break.
- Parsing, errors, the command line and the output, by examples.
- Inputs of 100,000 records, by test/run.sh.

## Speed

The time depends on how long the queue gets, since R10 may move every queued job, many times over,
whenever one job ends early.

| Workload | Time |
|-|-|
| 100,000 mixed records, on a machine that is 80% busy | 0.4 s |
| 100,000 jobs running at once | 0.4 s |
| 100,000 equal jobs queued at once, none ending early | 0.1 s |
| The same, with random sizes | 20 to 45 s |
| 25,000 equal jobs queued at once, all ending early | 45 s |
| 1,000 jobs of random sizes queued at once, all ending early | 2.5 s |
| 3,000 of those | 160 s |
| 100,000 mixed records that arrive faster than the machine can run them | over 400 s |
