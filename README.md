# backfill

Replays a cluster's workload under conservative backfill, and shows when each job would start.
SPEC.md has the input format and the rules, and NOTES.md the choices made where it's silent.

Build it with `stet build`, which writes tmp/main. Its arguments are `[--plan T] [FILE]`.

    $ printf 'cores 4\njob a 0 4 10 10\njob b 0 2 5 5\nfail 2 1 3\n' > tmp/w.txt
    $ tmp/main tmp/w.txt
    a promised=0 start=7 end=17 wait=7 displaced=1 status=done
    b promised=10 start=2 end=7 wait=2 displaced=0 status=done
    total jobs=2 makespan=17 mean_wait=4.50 utilization=73.53 lost=8
    $ tmp/main --plan 2 tmp/w.txt
    a queued 7 17
    b running 2 7

A maintenance window is announced ahead, and waits for running jobs instead of killing them.

    $ printf 'cores 4\njob a 0 3 10 10\nwindow m 2 4 2 6\n' | tmp/main
    a promised=0 start=0 end=10 wait=0 displaced=0 status=done
    m window start=10 end=16 late=6 status=done
    total jobs=1 makespan=10 mean_wait=0.00 utilization=75.00 lost=0

An `extend` gives a running job more time, but stops where a reservation or a booked window needs
its cores (R21). Here a asks for 20 seconds and gets 12, since c was promised the machine then.

    $ printf 'cores 4\njob a 0 2 10 15\njob b 0 2 12 12\njob c 1 4 5 5\nextend 6 a 20\n' | tmp/main
    a promised=0 start=0 end=12 wait=0 displaced=0 status=timeout
    b promised=0 start=0 end=12 wait=0 displaced=0 status=done
    c promised=12 start=12 end=17 wait=11 displaced=0 status=done
    total jobs=3 makespan=17 mean_wait=3.67 utilization=100.00 lost=0

The job may get no more time at all, with no error or notice. What it does get is then held like any
other time. So an outage in that second or later may kill or displace another job, or delay a
window, that would have been safe without the extension.

## What's proved

Each proof is about the calls that return, so none rules out a panic. The proofs cover what the
simulator works out. That the printed lines show it correctly, with or without `--plan`, is only
tested.

A *hold* is the cores and seconds set aside for a running or queued job. A *step* is all that
happens in one second.

### Planning

These are in src/plan.stet. A *plan* is N, the outages, the windows and the holds. The index that
speeds up searching it (src/timeline.stet) is proved never to be out of date.

- **P1, `earliest_fit`:** the job fits at the start that it's given, which isn't in the past, and at
  no earlier such start.
- **P2, `compress_once`:** a pass only moves queued jobs, only earlier and never into the past, and
  puts no second over capacity. In queue order, each job gets the earliest fit that it has in its
  turn, and that includes the jobs that the pass doesn't look at. The pass reports a move exactly
  when it made one. It has to be told where the freed time ends, and the simulator is proved to tell
  it a time that is late enough.
- **R10, `compress`:** the passes come to an end, and then no queued job has an earlier fit.
- **P3, `put_back`:** a reservation is kept, unchanged, exactly when it fits beside the plan's holds
  and those kept before it.
- **R18, `earliest_booking`:** a window gets the first start, from its previous one on, that leaves
  room for the holds until the running jobs have drained. That the simulator gives it the right
  time for that, and the right other windows, is only tested.

### The simulation

These hold for every workload, in src/simulator.stet and src/maintenance.stet. They share two gaps:

- They take a job's current estimate as given. That it begins as ESTIMATE, and that each `shorten`
  and `extend` reaches the right job at the right second, in order, is only tested.
- They don't say when a job ends. That it runs only during its hold, and ends just when its RUNTIME
  or its estimate is up, is only tested.

What's proved is this:

- **The promise:** a job's P is the start that it reserves when it's submitted, and that is its
  earliest fit. No later step changes it.
- **P4:** a replay has one outcome for each job, in input order. A job with D equal to 0 starts
  between its SUBMIT and its P. D only rises in a second at which an outage begins or a window
  is announced.
- **Part of P5:** after every step, the holds are within capacity from then on, and each is for its
  job's cores and current estimate. Capacity is N, less every outage that has begun and every window
  that is booked or open. Such a window keeps its CORES, and only a release shortens or removes it.
- **P7:** in a second at which no outage begins, no job is killed and no work is lost.
- **P8:** a replay has one outcome for each window, in input order. A window never opens before its
  START, or stays open for longer than its DURATION. Once it's booked, it only moves in a second at
  which an outage begins, only later, and only before it has opened. That it's booked at its TIME,
  and that a release ends the right window at the right second, is only tested.
- **P9:** an estimate only falls in a second that has a `shorten`. Applying an `extend` lowers no
  estimate, raises only a running job's, and stops or restarts no job that isn't done.
- **Part of P10:** applying an `extend` moves no window and no reservation, and puts no second over
  capacity.
- **Part of R21:** a job gets no more time than was asked for. It gets less only if that time is
  already past, or one more second wouldn't fit. That a job that's done in that second no longer
  counts against it is only tested.
- **Skipping R10 when no time was freed changes nothing:** after every step no reservation has an
  earlier fit, so a pass would move nothing.
- **Repairing only part of the queue changes nothing:** the reservations that are kept are exactly
  those that R9 would keep if it lifted them all. If the repair is skipped, every hold still fits.

### Input and output

- A workload that is accepted has no job, outage or window larger than the machine. It shortens and
  extends only jobs that it has, and releases only windows that it has.
- No report is printed unless the input was accepted, and a rejected input exits 1. A run reports
  one error if it exits with a failure, and none otherwise. It exits 0 only if its output was
  written. Which inputs are rejected, and the error's words, are only tested.
- **R15:** a fraction is rounded to the nearest hundredth, halves up. Adding up the totals is only
  tested.

## What's checked at run time

The program panics, and prints no report, if one of these is broken.

- Arguments and indexes are in range, and no arithmetic overflows.
- Each step is for a later second than the one before.
- Only a job that has no hold and hasn't ended reserves, and only a running job is stopped. A
  reservation that's started or lifted is a current one, and so is the running hold that's last to
  end. No reservation's start goes by without a step.
- A window is never booked while it has a booking, or after a release.
- When the events run out, every job has ended, and every window was booked or has had a release.

## What's only tested

- **P6, and the rest of P5.** That covers which seconds get a step, the order of the steps and of
  the queue, shortenings, ends, which jobs are killed, the order in which displaced jobs reserve,
  the order in which windows book, their statuses, the totals, and that every job ends. Both outputs
  are compared with the model in src/model.tests, which takes none of the simulator's shortcuts:
  - second by second, on random workloads of up to 8 cores and 27 records, with and without up to 8
    windows and their releases, and on ones in which 7 windows compete for the same spare cores
  - event by event, on random workloads of up to 25 jobs, with outages, shortenings, windows and
    releases, whose times, cores and lengths go up to the spec's limits
  - event by event, on random workloads of up to 69 jobs and 12 regular stops, which some jobs just
    fit between and some don't
  - event by event, on three large workloads of 300 jobs and no windows, with at least 200 queued at
    once, and three of 150 jobs and 40 windows, with at least 100
  - with up to 12 extensions added to each kind of workload but those last six, mostly in seconds
    when something else happens too
- **That an extension is granted in full if it's in nobody's way,** which means that it takes no
  booked window's or reservation's cores. Each such step is compared with one that has no R21.
- **P11, and the rest of P10.** Small random workloads are run again without the extensions that
  gained nothing, without later extensions, and without the outages and windows that aren't known
  yet.
- **Inputs of 100,000 records.** test/largest.sh checks every line of output for ten of them. They
  are regular enough to work out by formula, so no irregular queue of over 300 jobs is compared with
  the rules.
- **The speed with weekly stops.** test/weekly.sh limits the time for six inputs of 90,000 jobs, and
  compares their output with that of a build whose passes looked at every queued job.
- **Reading the input.** Random workloads are written in random layouts, and have to read back the
  same. Errors and the command line are tested by examples. test/run.sh tries the built program on
  input that can't be read, output that can't be written and control characters in a file's name.

## Speed

The time can grow with the square of the queue's length, or faster. Whenever a job ends early, is
shortened or is displaced, each pass of R10 searches for an earlier fit for every queued job, except
those that the windows alone keep out of the freed time. In a mixed queue, few of those searches
find one.

| Workload | Time |
|-|-|
| 100,000 mixed records, on a machine that is 80% busy | 0.4 s |
| 100,000 mixed jobs that end early, at 100% of what the machine can run | 20 s |
| The same, at 110% | 130 s |
| 3,000 of those jobs, queued almost at once | 8 s |
| 10,000 of them | 470 s |
| 100,000 jobs running at once | 0.4 s |
| 100,000 equal jobs queued at once, none ending early | 0.1 s |
| The same, with random sizes | 20 to 45 s |
| 25,000 equal jobs queued at once, all ending early | 45 s |
| 100,000 jobs of one size queued at once, 250 running at a time, all ending early | 540 s |
| 1,000 jobs of random sizes queued at once, all ending early | 2.5 s |
| 3,000 of those | 160 s |
| 100,000 mixed records that arrive faster than the machine can run them | over 400 s |

Windows cost little in themselves, but draining the machine makes the queue longer, and a window
that displaces a job sets off R10 as an outage does.

| Workload | Without windows | With |
|-|-|-|
| 92,000 mixed records, 4% busy, and an 8-hour stop each week for 108 years | 0.1 s | 0.2 s |
| The same, 58% busy, over 7 years | 0.2 s | 0.4 s |
| The same, 77% busy, where the stops make the mean wait six times as long | 0.3 s | 1.2 s |
| The same, but each window takes a sixteenth of the cores | 0.3 s | 0.4 s |
| 99,000 equal jobs queued at once, and a stop each week, all announced at 0 | 0.1 s | 0.1 s |
| The same, each announced a week ahead | 0.1 s | 1.1 s |
| The same, each announced a year ahead | 0.1 s | 3.2 s |

A job that fits between no two stops stays queued until after the last, and costs almost nothing
while it waits there. But those jobs make a long queue of their own, which is as slow as any other
when it moves. That happens as it runs, and whenever a newly announced stop displaces its front.

| 90,000 jobs over five years of weekly stops, and one in twenty asks for a week or more | Time |
|-|-|
| The long jobs are all alike, and the stops are announced at 0 | 0.2 s |
| The same, each announced a year ahead | 0.4 s |
| The same, each announced a week ahead | 0.6 s |
| The long jobs have random lengths, and the stops are announced at 0 | 8 s |
| They have random sizes too, and each stop is announced a year ahead | over 80 s |

An outage that takes more than the spare cores rebooks every window that starts before the running
jobs have drained. So 5,000 such outages and 5,000 windows, all during one job, take 6 s, and that
grows with their product.

Extensions cost little: 88,000 mixed jobs on a machine that is 80% busy take 0.4 s, with or without
an extension for every tenth.

The whole input is held in memory, and a line needs 16 more bytes for each blank outside a comment.
