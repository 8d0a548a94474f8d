// The random workloads that simulator.tests draws from a seed.
import random
import ./sample { Sample }
import ./simulator { replay }

// ---- Small enough to step through every second ----

// Up to 27 jobs, outages and shortenings on up to 8 cores. The seed also picks how crowded it is,
// and how long its jobs and outages are.
pub fn small_workload(seed: u64) -> Sample {
  var rng = random.new(seed)
  cores = 1 + rng.below(8)
  period = 1 + rng.below(30)
  longest = 1 + rng.below(15)
  var sample = Sample(cores)
  for _ in 0..rng.below(28) {
    kind = rng.below(5)
    time = rng.below(if kind < 2 { period + 2 * longest } else { period })
    size = 1 + rng.below(cores)
    length = 1 + rng.below(longest)
    if kind == 0 {
      sample.add_outage(time, size, length)
    } else if kind == 1 and sample.job_count > 0 {
      sample.add_shortening(time, rng.below(sample.job_count), length)
    } else {
      sample.add_job(time, size, length, 1 + rng.below(longest))
    }
  }

  sample
}

// The same with up to 8 windows, which may each be released at any time, even twice.
pub fn small_workload_with_windows(seed: u64) -> Sample {
  var sample = small_workload(seed), rng = random.new(~seed)
  period = 1 + rng.below(40)
  notice = 1 + rng.below(20)
  longest = 1 + rng.below(12)
  for _ in 0..=rng.below(8) {
    time = rng.below(period)
    start = time + rng.below(notice)
    id = sample.add_window(time, start, 1 + rng.below(sample.cores), 1 + rng.below(longest))
    for _ in 0..[0, 0, 0, 1, 2][rng.below(5)] {
      sample.add_release(rng.below(start + 2 * longest), id)
    }
  }

  sample
}

// Windows that compete for the few cores beside a long job, so that the order in which they book
// matters. They're announced, and outages begin, within the same few seconds.
pub fn contested_workload(seed: u64) -> Sample {
  var rng = random.new(seed), sample = Sample(4)
  sample.add_job(0, 1 + rng.below(2), 30, 10 + rng.below(30))
  for _ in 0..3 {
    sample.add_job(rng.below(6), 1 + rng.below(2), 1 + rng.below(8), 1 + rng.below(8))
    sample.add_outage(1 + rng.below(5), 1, 1 + rng.below(10))
  }

  for _ in 0..7 {
    time = 1 + rng.below(4)
    _ = sample.add_window(time, time + rng.below(12), 1 + rng.below(2), 1 + rng.below(5))
  }

  sample
}

// Several narrow jobs run at once and many end early, so freed time often meets an extension.
fn narrow_workload(seed: u64) -> Sample {
  var rng = random.new(seed), sample = Sample(5)
  for _ in 0..4 + rng.below(6) {
    sample.add_job(rng.below(4), 1 + rng.below(2), 1 + rng.below(10), 1 + rng.below(12))
  }

  sample
}

// ---- Larger, for the model that skips idle seconds ----

// 12 regular windows, with up to 69 jobs that just fit between them, or just don't. Some windows
// take only part of the machine, and some are released or delayed, which can open a gap.
pub fn workload_with_regular_windows(seed: u64) -> Sample {
  var rng = random.new(seed), sample = Sample(4)
  period = 8 + rng.below(8)
  notice = [3, period, 3 * period, 12 * period][rng.below(4)]
  for round in 1..=12 {
    start = round * period
    id = sample.add_window(max(start - notice, 0), start, [1, 2, 4, 4, 4][rng.below(5)], 3)
    if rng.below(4) == 0 {
      sample.add_release(max(start + 2 - rng.below(notice), 0), id)
    }

    if rng.below(3) == 0 {
      sample.add_outage(start - rng.below(4), 1, 1 + rng.below(period))
    }
  }

  for job in 0..rng.below(70) {
    submit = rng.below(10 * period)
    estimate = [1 + rng.below(5), period - 4 + rng.below(4), 1 + rng.below(3 * period)][job % 3]
    sample.add_job(submit, 1 + rng.below(3), estimate, 1 + rng.below(5))
    if rng.below(6) == 0 {
      sample.add_shortening(submit + rng.below(period), job, max(estimate - rng.below(4), 1))
    }
  }

  sample
}

// A number from 1 to `limit`. It's often at or next to a tenth of the limit times a whole number,
// so that even large numbers tie, or miss by one.
fn draw(edit rng: random.Rng, limit: Int) -> Int {
  if rng.below(4) == 0 { return 1 + rng.below(limit) }
  (rng.below(11) * limit / 10 + [0, 0, 0, -1, 1][rng.below(5)]).clamp(1, limit)
}

// Jobs that arrive faster than they can run, with numbers up to the spec's limits. The outages and
// shortenings go on while the queue drains. The seed picks whether the times start at 0, cross 2^31
// or end at the limit.
pub fn large_workload(seed: u64, job_count: Int, window_count: Int = 0) -> Sample {
  var rng = random.new(seed)
  cores = [10, 1000, 1_000_000][rng.below(3)]
  longest = [1000, 10_000_000][rng.below(2)]
  arrivals = longest * (1 + job_count / 40)
  period = longest * (1 + job_count / 4)
  first = [0, (1 << 31) - arrivals, 4_000_000_000 - period][Int(seed % 3)]

  var sample = Sample(cores)
  for _ in 0..job_count {
    submit = first + draw(edit rng, arrivals)
    estimate = draw(edit rng, longest)
    runtime = if rng.below(2) == 0 { estimate } else { draw(edit rng, longest) }
    sample.add_job(submit, draw(edit rng, cores), estimate, runtime)
  }

  for _ in 0..=job_count / 4 {
    time = first + draw(edit rng, period)
    sample.add_outage(time, draw(edit rng, cores), draw(edit rng, longest))
    sample.add_shortening(
      first + draw(edit rng, period),
      rng.below(job_count),
      draw(edit rng, longest),
    )
  }

  for _ in 0..window_count {
    start = first + draw(edit rng, period)
    time = max(start - draw(edit rng, [longest, period][rng.below(2)]), 0)
    id = sample.add_window(time, start, draw(edit rng, cores), draw(edit rng, longest))
    if rng.below(3) == 0 {
      sample.add_release(min(time + draw(edit rng, 2 * longest), first + period), id)
    }
  }

  sample
}

// ---- With extensions ----

// Adds extensions, one at a time. Most are for a job that the workload so far has running, and come
// in a second when something else happens too.
pub fn with_extensions(take sample: Sample, seed: u64, count: Int) -> Sample {
  var rng = random.new(seed +% 1)
  for _ in 0..count {
    input = sample.input()
    runs = replay(input).outcomes.map(outcome => outcome.run)
    if runs.is_empty() { break }

    events = runs.flat_map(run => [run.start, (run.start + run.end) / 2, run.end])
      + (input.shortenings + input.extensions).map(change => Int(change.time))
      + input.outages.map(outage => Int(outage.time))
      + input.windows.map(window => Int(window.time))
      + input.releases.map(release => Int(release.time))

    time = min(events[rng.below(events.size)], 4_000_000_000)
    jobs = List.filled_by(runs.size, job => job)
    running = jobs.filter(job => runs[job].start < time <= runs[job].end)
    choices = if running.is_empty() or rng.below(6) == 0 { jobs } else { running }
    job = choices[rng.below(choices.size)]
    sample.add_extension(time, job, draw(edit rng, min(4 * input.jobs[job].estimate, 10_000_000)))
  }

  sample
}

// Each of the four small kinds in turn, with up to 12 extensions.
pub fn small_workload_with_extensions(seed: u64) -> Sample {
  sample = each(
    small_workload(seed),
    small_workload_with_windows(seed),
    contested_workload(seed),
    narrow_workload(seed),
  )

  with_extensions(sample, seed, 1 + Int(seed % 12))
}

// Running jobs ask for more time in the second when another ends early, ahead of a queue.
pub fn workload_with_rival_extensions(seed: u64) -> Sample {
  var rng = random.new(seed), sample = Sample(4 + rng.below(3))
  time = 1 + rng.below(3)
  sample.add_job(0, 1 + rng.below(2), 5 + rng.below(10), time)
  widest = each(2, 3)
  for job in 1..=12 {
    sample.add_job(0, 1 + rng.below(widest), 2 + rng.below(8), 30)
    if job <= 4 { sample.add_extension(time, job, 5 + rng.below(20)) }
  }

  if rng.below(4) == 0 { sample.add_outage(time, 1, 1 + rng.below(5)) }
  if rng.below(4) == 0 {
    _ = sample.add_window(time, time + rng.below(40), 1, 1 + rng.below(5))
  }

  sample
}
