# backfill

This program replays a cluster's workload and shows when each job would start. An operator can use
it to see what an outage, a maintenance window or a changed estimate would do to the queue.

It schedules by *conservative backfill*. Each job says how many cores it needs and estimates how
long it will run. When it's submitted, it gets a *reservation* at the earliest time at which it
fits, and that start is its *promise*. A later job may start ahead of it, in a gap, but only if that
delays no reservation at all. When time is freed, as when a job ends early, the queue moves up.

A promise is only broken when the machine loses cores. An *outage* comes without warning, and can
kill running jobs. A maintenance *window* is announced, and waits for the running jobs. A job that
is killed, or whose reservation no longer fits, is *displaced*, and reserves again.

SPEC.md has the exact rules, limits and errors, and NOTES.md has the choices made where it's silent.

## Running a replay

`stet build` writes the program to tmp/main. Its arguments are `[--plan T] [FILE]`, and with no file
it reads standard input.

```
$ cat > tmp/week.txt <<END
cores 4
job a 0 2 10 8
job b 0 4 5 5
job c 1 2 9 4
window m 2 20 4 6
END
$ tmp/main tmp/week.txt
a promised=0 start=0 end=8 wait=0 displaced=0 status=done
b promised=10 start=8 end=13 wait=8 displaced=0 status=done
c promised=1 start=1 end=5 wait=0 displaced=0 status=done
m window start=20 end=26 late=0 status=done
total jobs=3 makespan=13 mean_wait=2.67 utilization=84.62 lost=0
```

Job b needs the whole machine, so it's promised second 10, when a's estimate is up. Job c fits in
before then, so it starts at once. Both a and c end early, and b moves up to 8.

### The input

Each line is a record, and `#` begins a comment. Times and lengths are whole seconds. The records
needn't be in time order, but a job or a window has to be defined above the records that name it.

| Record | Meaning |
|-|-|
| `cores N` | The machine has N cores. This comes first. |
| `job ID SUBMIT CORES ESTIMATE RUNTIME` | A job arrives at SUBMIT. It's planned by its ESTIMATE, and really needs RUNTIME. |
| `shorten TIME ID ESTIMATE` | At TIME, the job's estimate is lowered to ESTIMATE. |
| `extend TIME ID ESTIMATE` | At TIME, a running job asks for this longer ESTIMATE, counted from its start. |
| `fail TIME CORES DURATION` | An outage takes CORES cores from TIME, for DURATION. |
| `window ID TIME START CORES DURATION` | A window is announced at TIME. It takes CORES cores for DURATION, from START at the earliest. |
| `release TIME ID` | At TIME, the window is called off, or ends early if it's open. |

### The output

There is a line for each job, then one for each window, and then the totals.

| Line | Field | Meaning |
|-|-|-|
| Job | `promised` | The start that it was promised when it was submitted. |
| | `start`, `end` | When its last run started and ended. A killed job starts over. |
| | `wait` | The seconds from its submission to that start. |
| | `displaced` | How often it was killed or lost its reservation. |
| | `status` | `done` if it finished, or `timeout` if its estimate ran out first. |
| Window | `start`, `end` | When it really opened and ended. |
| | `late` | How many seconds after its START it opened. |
| | `status` | `done`, `released` if it ended early, or `cancelled` if it never opened, and so has no times. |
| Total | `jobs` | The number of jobs. |
| | `makespan` | The seconds from the first submission to the last job's end. |
| | `mean_wait` | The mean of the jobs' waits. |
| | `utilization` | The jobs' last runs, as a percentage of all N cores over the makespan. |
| | `lost` | The core-seconds of work that kills threw away. |

## Looking at the plan

`--plan T` shows the schedule as it stands at the end of second T, instead of the replay.

```
$ tmp/main --plan 2 tmp/week.txt
a running 0 10
b queued 10 15
c running 1 10
m booked 20 26
```

Each line has an ID, a state, a start and an end. A job is `running` or `queued`, and a window is
`booked` or `open`. A job's end is its start plus its current estimate, since the scheduler doesn't
know how long it will really run.

## Extending a job

An `extend` stops where a reservation or a booked window needs the job's cores. Here a asks for 20
seconds and gets 12, since c was promised the machine then.

```
$ printf 'cores 4\njob a 0 2 10 15\njob b 0 2 12 12\njob c 1 4 5 5\nextend 6 a 20\n' | tmp/main --plan 6
a running 0 12
b running 0 12
c queued 12 17
```

- The job may get less than it asked for, or no more time at all, with no error or notice.
- Only `--plan` shows how much time it got. A replay doesn't print estimates.
- The time that it does get is held like any other. So an outage in that second or later may kill or
  displace another job, or delay a window, that would have been safe without the extension.

## What's proved and what's tested

A job's *hold* is the cores and seconds set aside for it, whether it's running or queued. The
*capacity* is the machine's cores, less those of the outages that have begun and the windows that
are booked or open.

### Proved

The compiler proves these for every workload. They're about what the simulator works out, in the
runs that finish. None of them rules out a crash.

- **Promises are kept.** A job is promised the earliest start at which it fits, and that promise
  never changes. Unless it's displaced, it starts between its submission and its promise. It's only
  displaced in a second when an outage begins or a window is announced.
- **The machine is never overbooked.** After each second's events, the holds are within capacity
  from then on, and each is for its job's cores and current estimate.
- **Freed time is used, and delays nobody.** When the queue moves up, each job in turn gets its
  earliest fit, which is never later and never in the past. That comes to an end, and then no job
  could start sooner with the others left in place.
- **A reservation is only lost if it no longer fits.** After an outage or an announcement, it's kept
  exactly when it fits beside the running jobs and the reservations kept ahead of it.
- **Only an outage kills.** In a second when no outage begins, no job is killed and no work is lost.
- **A window keeps to its booking.** It never opens before its START, or stays open for longer than
  its DURATION. It keeps its cores, and only a release shortens or removes it. Once it's booked, it
  only moves later, before it has opened, and in a second when an outage begins. The search for its
  booking finds the first start that leaves room for the running jobs that it's told of.
- **An extension takes only spare cores.** Applying one moves no reservation or window, lowers no
  estimate, raises only a running job's, and stops or restarts no job that isn't done. The job gets
  no more than it asked for. It gets less only if that time is already past, or one more second
  wouldn't fit. An estimate only falls in a second that has a `shorten`.
- **The shortcuts in planning change nothing.** The index of taken cores is never out of date. A job
  that's passed over as the queue moves up couldn't have moved, and a reservation that's left alone
  after an outage or an announcement would have been kept.
- **Nothing is left out.** A replay has one outcome for each job and each window, in input order.
- **Rejected input gets no report.** It exits 1. A run reports one error if it fails and none
  otherwise, and exits 0 only if its output was written. An accepted input has no job, outage or
  window larger than the machine, and names only jobs and windows that it has.
- **Fractions are rounded correctly,** to the nearest hundredth, with halves going up.

### Checked as it runs

If one of these is broken, the program crashes and prints no report.

- Arguments and indexes are in range, and no arithmetic overflows.
- Time only moves forward, and no reservation's start is skipped.
- Only a job that has no hold and hasn't ended reserves, only a queued job starts, and only a
  running job is stopped.
- A reservation that's started or lifted is a current one. So is the running hold that a window
  waits for.
- A window is never booked while it has a booking, or after a release.
- When the events run out, every job has ended, and every window was booked or has had a release.

### Only tested

- The printed lines show what the simulator worked out, with or without `--plan`, and the totals and
  the windows' statuses are right.
- No second in which something happens is skipped, each second's events come in the spec's order,
  and the queue is in order of submission.
- An estimate begins as ESTIMATE. Each `shorten`, `extend` and `release` reaches the right job or
  window, at the right second and in order.
- Every job ends. It runs only during its hold, and ends just when its runtime or estimate is up.
- An outage kills the right jobs, and displaced jobs reserve again in queue order.
- Windows are booked when they're announced and in the right order, and each search is told of the
  right running jobs and other windows.
- An extension that's in nobody's way is granted in full, and can use the cores of a job that's done
  in that second. What it gets doesn't depend on later extensions, or on outages and windows that
  become known in its second. If it gains nothing, it changes no output.
- Input is read correctly, the right inputs and arguments are rejected, and errors have the right
  words.

Most of that is tested by comparing both outputs with a slow model of the spec, on random workloads.
Small ones are compared in every second, and those with numbers up to the spec's limits at every
event. The largest has 300 jobs, or 150 with windows, and those have no extensions. No larger
irregular queue is compared with the rules. The command line and the errors are tested by examples.

The scripts in test/ run the built program on files and streams that fail, and on ten inputs of
about 100,000 records that are regular enough to work out by formula. They also limit the time for
six long replays with weekly windows, whose output is only compared with an earlier build's.

## Speed

| Workload | Time |
|-|-|
| 98,000 mixed jobs, on a machine that is 80% busy | 0.2 s |
| 89,000 of them, with an extension for every tenth | 0.3 s |
| 97,000 mixed jobs, 60% busy, with the whole machine down for 8 hours a week | 0.8 s |
| 90,000 jobs and five years of such windows, where one job in twenty asks for a week | 0.4 s |
| 98,000 mixed jobs that arrive just as fast as the machine can run them | 13 s |

These kinds of input are slow:

- A long queue is slow when its jobs end early, are shortened or are displaced, since the whole
  queue then tries to move up. 1,000 mixed jobs queued at once take 3 s, and 3,000 take minutes.
- Jobs that keep arriving faster than the machine can run them build such a queue, so 98,000 of them
  at 110% take minutes.
- Even a queue that never moves takes 30 s for 100,000 jobs of random sizes and lengths, since each
  one searches past the others for a gap.
- Thousands of jobs of different sizes or lengths that fit between no two windows are a long queue
  too. 4,500 take 20 s, or minutes if the windows are announced one by one.
- Each outage that takes more than the spare cores books again every window that is due before the
  running jobs end, so 5,000 of each during one job take 10 s.

The whole input is held in memory, and a line needs 16 more bytes for each blank outside a comment.
