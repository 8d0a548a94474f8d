import random
import ./model { Model, Pace, Record }
import ./report

// A workload as the program reads it, and as the model does.
type Sample { cores: Int, text: Text, records: List<Record> = [], job_count: Int = 0 }

fn Sample.new(cores: Int) -> Sample { Sample { cores, text: "cores {cores}\n" } }

fn Sample.input(self) -> Workload { workload.parse(@text) }
fn Sample.model(self, pace: Pace) -> Model { Model(pace, @cores, @records) }

fn Sample.add_job(edit self, submit: Int, cores: Int, estimate: Int, runtime: Int) {
  @text.add("job j{@job_count} {submit} {cores} {estimate} {runtime}\n")
  @records.push(:job("j{@job_count}", submit, cores, estimate, runtime))
  @job_count += 1
}

fn Sample.add_shortening(edit self, time: Int, job: Int, estimate: Int) {
  @text.add("shorten {time} j{job} {estimate}\n")
  @records.push(:shorten(time, "j{job}", estimate))
}

fn Sample.add_extension(edit self, time: Int, job: Int, estimate: Int) {
  @text.add("extend {time} j{job} {estimate}\n")
  @records.push(:extend(time, "j{job}", estimate))
}

fn Sample.add_outage(edit self, time: Int, cores: Int, duration: Int) {
  @text.add("fail {time} {cores} {duration}\n")
  @records.push(:outage(time, cores, duration))
}

// A window's ID is made from its place among the records.
fn Sample.add_window(edit self, time: Int, start: Int, cores: Int, duration: Int) -> Text {
  id = "w{@records.size}"
  @text.add("window {id} {time} {start} {cores} {duration}\n")
  @records.push(:window(id, time, start, cores, duration))
  id
}

fn Sample.add_release(edit self, time: Int, id: Str) {
  @text.add("release {time} {id}\n")
  @records.push(:release(time, id))
}

// The seed also picks how crowded it is, and how long its jobs and outages are.
fn small_workload(seed: u64) -> Sample {
  var rng = random.new(seed)
  cores = 1 + rng.below(8)
  period = 1 + rng.below(30)
  longest = 1 + rng.below(15)
  var sample = Sample(cores)
  for _ in 0..rng.below(28) {
    kind = rng.below(5)
    time = rng.below(if kind < 2 { period + 2 * longest } else { period })
    size = 1 + rng.below(cores)
    length = 1 + rng.below(longest)
    if kind == 0 {
      sample.add_outage(time, size, length)
    } else if kind == 1 and sample.job_count > 0 {
      sample.add_shortening(time, rng.below(sample.job_count), length)
    } else {
      sample.add_job(time, size, length, 1 + rng.below(longest))
    }
  }

  sample
}

// The same with up to 8 windows, which may each be released at any time, even twice.
fn small_workload_with_windows(seed: u64) -> Sample {
  var sample = small_workload(seed), rng = random.new(~seed)
  period = 1 + rng.below(40)
  notice = 1 + rng.below(20)
  longest = 1 + rng.below(12)
  for _ in 0..=rng.below(8) {
    time = rng.below(period)
    start = time + rng.below(notice)
    id = sample.add_window(time, start, 1 + rng.below(sample.cores), 1 + rng.below(longest))
    for _ in 0..[0, 0, 0, 1, 2][rng.below(5)] {
      sample.add_release(rng.below(start + 2 * longest), id)
    }
  }

  sample
}

// Windows that compete for the few cores beside a long job, so that the order in which they book
// matters. They're announced, and outages begin, within the same few seconds.
fn contested_workload(seed: u64) -> Sample {
  var rng = random.new(seed), sample = Sample(4)
  sample.add_job(0, 1 + rng.below(2), 30, 10 + rng.below(30))
  for _ in 0..3 {
    sample.add_job(rng.below(6), 1 + rng.below(2), 1 + rng.below(8), 1 + rng.below(8))
    sample.add_outage(1 + rng.below(5), 1, 1 + rng.below(10))
  }

  for _ in 0..7 {
    time = 1 + rng.below(4)
    _ = sample.add_window(time, time + rng.below(12), 1 + rng.below(2), 1 + rng.below(5))
  }

  sample
}

// A number from 1 to `limit`. It's often at or next to a tenth of the limit times a whole number,
// so that even large numbers tie, or miss by one.
fn draw(edit rng: random.Rng, limit: Int) -> Int {
  if rng.below(4) == 0 { return 1 + rng.below(limit) }
  (rng.below(11) * limit / 10 + [0, 0, 0, -1, 1][rng.below(5)]).clamp(1, limit)
}

// Jobs that arrive faster than they can run, with numbers up to the spec's limits. The outages and
// shortenings go on while the queue drains. The seed picks whether the times start at 0, cross 2^31
// or end at the limit.
fn large_workload(seed: u64, job_count: Int, window_count: Int = 0) -> Sample {
  var rng = random.new(seed)
  cores = [10, 1000, 1_000_000][rng.below(3)]
  longest = [1000, 10_000_000][rng.below(2)]
  arrivals = longest * (1 + job_count / 40)
  period = longest * (1 + job_count / 4)
  first = [0, (1 << 31) - arrivals, 4_000_000_000 - period][Int(seed % 3)]

  var sample = Sample(cores)
  for _ in 0..job_count {
    submit = first + draw(edit rng, arrivals)
    estimate = draw(edit rng, longest)
    runtime = if rng.below(2) == 0 { estimate } else { draw(edit rng, longest) }
    sample.add_job(submit, draw(edit rng, cores), estimate, runtime)
  }

  for _ in 0..=job_count / 4 {
    time = first + draw(edit rng, period)
    sample.add_outage(time, draw(edit rng, cores), draw(edit rng, longest))
    sample.add_shortening(
      first + draw(edit rng, period),
      rng.below(job_count),
      draw(edit rng, longest),
    )
  }

  for _ in 0..window_count {
    start = first + draw(edit rng, period)
    time = max(start - draw(edit rng, [longest, period][rng.below(2)]), 0)
    id = sample.add_window(time, start, draw(edit rng, cores), draw(edit rng, longest))
    if rng.below(3) == 0 {
      sample.add_release(min(time + draw(edit rng, 2 * longest), first + period), id)
    }
  }

  sample
}

// Adds extensions, one at a time. Most are for a job that the workload so far has running, and come
// in a second when something else happens too.
fn with_extensions(take sample: Sample, seed: u64, count: Int) -> Sample {
  var rng = random.new(seed +% 1)
  for _ in 0..count {
    input = sample.input()
    runs = replay(input).outcomes.map(outcome => outcome.run)
    if runs.is_empty() { break }

    events = runs.flat_map(run => [run.start, (run.start + run.end) / 2, run.end])
      + (input.shortenings + input.extensions).map(change => Int(change.time))
      + input.outages.map(outage => Int(outage.time))
      + input.windows.map(window => Int(window.time))
      + input.releases.map(release => Int(release.time))

    time = min(events[rng.below(events.size)], 4_000_000_000)
    jobs = List.filled_by(runs.size, job => job)
    running = jobs.filter(job => runs[job].start < time <= runs[job].end)
    choices = if running.is_empty() or rng.below(6) == 0 { jobs } else { running }
    job = choices[rng.below(choices.size)]
    sample.add_extension(time, job, draw(edit rng, min(4 * input.jobs[job].estimate, 10_000_000)))
  }

  sample
}

// Several narrow jobs run at once and many end early, so freed time often meets an extension.
fn narrow_workload(seed: u64) -> Sample {
  var rng = random.new(seed), sample = Sample(5)
  for _ in 0..4 + rng.below(6) {
    sample.add_job(rng.below(4), 1 + rng.below(2), 1 + rng.below(10), 1 + rng.below(12))
  }

  sample
}

fn small_workload_with_extensions(seed: u64) -> Sample {
  sample = each(
    small_workload(seed),
    small_workload_with_windows(seed),
    contested_workload(seed),
    narrow_workload(seed),
  )

  with_extensions(sample, seed, 1 + Int(seed % 12))
}

test "P6: both outputs match a model that steps through every second" (seed: u64) {
  sample = each(small_workload(seed), small_workload_with_windows(seed), contested_workload(seed))
  compare_every_second(sample)
}

test "P6: so do workloads with extensions" (seed: u64) {
  compare_every_second(small_workload_with_extensions(seed))
}

fn compare_every_second(sample: Sample) {
  input = sample.input()
  var expected = sample.model(:every_second)
  while not expected.is_finished() {
    expected.step()
    expect report.plan_text(plan_at(input, expected.now)) == expected.plan()
  }

  expect report.replay_text(replay(input), input.cores) == expected.report()
}

test "an extension is granted in full wherever it meets no reservation or window" (seed: u64) {
  sample = small_workload_with_extensions(seed)
  var simulator = Simulator(sample.input()), expected = sample.model(:skipping)
  while not expected.is_finished() {
    var unlimited = copy expected
    expected.step()
    simulator.run_through(expected.now)
    if unlimited.step_without_limit() {
      expect report.plan_text(simulator.placements(expected.now)) == unlimited.plan()
    }
  }
}

// The workload with only the first `count` extensions to be applied.
fn with_first_extensions(input: Workload, count: Int) -> Workload {
  Workload { ..input, extensions: input.extensions.sorted_by(extension => extension.time)[..count] }
}

// The workload without the outages and windows that become known from `time` on.
fn known_before(input: Workload, time: Int) -> Workload {
  // A window is put off instead, since a release names it by its place.
  windows = input.windows.map(window => {
    if window.time < time { return window }
    workload.Window { ..window, time: 4_000_000_000, start: 4_000_000_000 }
  })

  Workload { ..input, windows, outages: input.outages.filter(outage => outage.time < time) }
}

// How much of its estimate this extension's job has left after that second, if it was running.
fn time_left(input: Workload, extension: NewEstimate) -> Int? {
  var simulator = Simulator(input)
  simulator.run_through(extension.time - 1)
  rank = simulator.ranks[extension.job_index]
  if simulator.jobs[rank].state is not :running { return none }

  start = simulator.plan.hold(rank).start
  simulator.run_through(extension.time)
  max(start + simulator.jobs[rank].estimate - extension.time, 0)
}

// The plan after each second until the last job ends, and then the report.
fn all_output(input: Workload) -> List<Text> {
  result = replay(input)
  var simulator = Simulator(input), output = List<Text>()
  for time in 0..=(result.outcomes.map(outcome => outcome.run.end).max() else 0) {
    simulator.run_through(time)
    output.push(report.plan_text(simulator.placements(time)))
  }

  output + [report.replay_text(result, input.cores)]
}

// Running jobs ask for more time in the second when another ends early, ahead of a queue.
fn crowded_extensions(seed: u64) -> Sample {
  var rng = random.new(seed), sample = Sample(4 + rng.below(3))
  time = 1 + rng.below(3)
  sample.add_job(0, 1 + rng.below(2), 5 + rng.below(10), time)
  widest = each(2, 3)
  for job in 1..=12 {
    sample.add_job(0, 1 + rng.below(widest), 2 + rng.below(8), 30)
    if job <= 4 { sample.add_extension(time, job, 5 + rng.below(20)) }
  }

  if rng.below(4) == 0 { sample.add_outage(time, 1, 1 + rng.below(5)) }
  if rng.below(4) == 0 {
    _ = sample.add_window(time, time + rng.below(40), 1, 1 + rng.below(5))
  }

  sample
}

test "P10: what an extension gets doesn't depend on later ones" (seed: u64) {
  input = each(small_workload_with_extensions(seed), crowded_extensions(seed)).input()
  extensions = input.extensions.sorted_by(extension => extension.time)
  for at, extension in extensions {
    is_extended_again = extensions[at + 1..].any(
      later => later.time == extension.time and later.job_index == extension.job_index
    )

    if is_extended_again { continue }
    expect time_left(input, extension) == time_left(with_first_extensions(input, at + 1), extension)
  }
}

test "P10: what an extension gets doesn't depend on that second's outages and windows" (seed: u64) {
  input = each(small_workload_with_extensions(seed), crowded_extensions(seed)).input()
  for extension in input.extensions {
    expect time_left(input, extension) == time_left(known_before(input, extension.time), extension)
  }
}

test "P11: an extension that gains no time changes no output" (seed: u64) {
  input = each(small_workload_with_extensions(seed), crowded_extensions(seed)).input()
  var gaining = List<NewEstimate>()
  for at, extension in input.extensions.sorted_by(extension => extension.time) {
    before = time_left(with_first_extensions(input, at), extension)
    after = time_left(with_first_extensions(input, at + 1), extension)
    if after != before { gaining.push(extension) }
  }

  expect all_output(input) == all_output(Workload { ..input, extensions: gaining })
}

test "the model gives the same answers when it skips" (seed: u64) {
  sample = each(small_workload(seed), small_workload_with_windows(seed))
  var stepping = sample.model(:every_second), skipping = sample.model(:skipping)
  while not stepping.is_finished() {
    stepping.step()
    if skipping.next_second() == stepping.now { skipping.step() }
    expect skipping.plan() == stepping.plan()
  }

  expect skipping.report() == stepping.report()
}

// Compares the plan after each of the model's steps, and then the report. Returns the most jobs
// that were queued at once.
fn compare_with_model(sample: Sample) -> Int {
  input = sample.input()
  var simulator = Simulator(input), expected = sample.model(:skipping), longest_queue = 0
  while not expected.is_finished() {
    expected.step()
    simulator.run_through(expected.now)
    expect report.plan_text(simulator.placements(expected.now)) == expected.plan()
    longest_queue = max(longest_queue, simulator.jobs.count(job => job.state is :queued))
  }

  expect report.replay_text(replay(input), input.cores) == expected.report()
  longest_queue
}

test "outages and shortenings at large times match the model" (seed: u64) {
  _ = compare_with_model(large_workload(seed, 1 + Int(seed % 25)))
}

test "windows at large times match the model" (seed: u64) {
  _ = compare_with_model(large_workload(seed, 1 + Int(seed % 25), 1 + Int(seed % 7)))
}

test "extensions at large times match the model" (seed: u64) {
  sample = large_workload(seed, 1 + Int(seed % 25), Int(seed % 7))
  _ = compare_with_model(with_extensions(sample, seed, 12))
}

// Regular stops, with jobs that just fit between them, or just don't. Some stops take only part of
// the machine, and some are released or delayed, which can open a gap.
fn workload_with_stops(seed: u64) -> Sample {
  var rng = random.new(seed), sample = Sample(4)
  period = 8 + rng.below(8)
  notice = [3, period, 3 * period, 12 * period][rng.below(4)]
  for stop in 1..=12 {
    start = stop * period
    id = sample.add_window(max(start - notice, 0), start, [1, 2, 4, 4, 4][rng.below(5)], 3)
    if rng.below(4) == 0 {
      sample.add_release(max(start + 2 - rng.below(notice), 0), id)
    }

    if rng.below(3) == 0 {
      sample.add_outage(start - rng.below(4), 1, 1 + rng.below(period))
    }
  }

  for job in 0..rng.below(70) {
    submit = rng.below(10 * period)
    estimate = [1 + rng.below(5), period - 4 + rng.below(4), 1 + rng.below(3 * period)][job % 3]
    sample.add_job(submit, 1 + rng.below(3), estimate, 1 + rng.below(5))
    if rng.below(6) == 0 {
      sample.add_shortening(submit + rng.below(period), job, max(estimate - rng.below(4), 1))
    }
  }

  sample
}

test "jobs that don't fit between the stops match the model" (seed: u64) {
  _ = compare_with_model(with_extensions(workload_with_stops(seed), seed, Int(seed % 4)))
}

test "a long queue with windows matches the model" {
  set_time_limit(120s)
  expect compare_with_model(large_workload(u64(each(0..3)), 150, 40)) >= 100
}

test "a long queue matches the model" {
  set_time_limit(120s)
  expect compare_with_model(large_workload(u64(each(0..3)), 300)) >= 200
}

test "P4: a job that was never displaced starts between its submission and its promise" (
  seed: u64,
) {
  sample = each(
    small_workload(seed),
    small_workload_with_windows(seed),
    large_workload(seed, 60, each(0, 15)),
  )

  input = with_extensions(sample, seed, each(0, 4)).input()
  for outcome in replay(input).outcomes {
    if outcome.displaced == 0 {
      expect outcome.job.submit <= outcome.run.start <= outcome.promised
    }
  }
}

test "P5: every job ends, and running jobs never use more than the capacity" (seed: u64) {
  sample = each(small_workload(seed), small_workload_with_windows(seed))
  input = with_extensions(sample, seed, each(0, 8)).input()
  windows = replay(input).windows.filter_map(outcome => outcome.span)
  var simulator = Simulator(input), now = 0
  while simulator.next_event() is some(next) {
    expect next >= now
    if next == now { simulator.step(now) }

    covering = input.outages.filter(outage => outage.time <= now < outage.time + outage.duration)
    used = simulator.jobs.sum(entry => if entry.state is :running { entry.job.cores } else { 0 })
    open = windows.filter(span => span.start <= now < span.end).sum(span => span.cores)
    expect used <= max(input.cores - covering.sum(outage => outage.cores) - open, 0)
    now += 1
  }

  expect simulator.jobs.all(entry => entry.state is :ended(_))
}

test "P7 and P8: only an outage kills a job or delays a window" (seed: u64) {
  sample =
    each(small_workload_with_windows(seed), contested_workload(seed), large_workload(seed, 30, 10))

  input = with_extensions(sample, seed, each(0, 8)).input()
  var simulator = Simulator(input)
  while simulator.next_event() is some(now) {
    before = copy simulator
    simulator.step(now)
    has_outage = input.outages.any(outage => outage.time == now)
    has_announcement = input.windows.any(window => window.time == now)
    for rank, job in simulator.jobs {
      if before.jobs[rank].state is :running and not has_outage {
        expect job.state is :ended(_)
          or simulator.plan.hold(rank).start == before.plan.hold(rank).start
      }

      expect has_outage or has_announcement or job.displaced == before.jobs[rank].displaced
    }

    for index, window in simulator.plan.windows {
      span = window else continue
      expect span.start >= input.windows[index].start
      if before.plan.windows[index] is some(booked) {
        expect span.start == booked.start or (has_outage and span.start > booked.start >= now)
      }
    }
  }
}

test "P9: an extension never lowers an estimate, or stops or restarts its job" (seed: u64) {
  input = small_workload_with_extensions(seed).input()
  var simulator = Simulator(input)
  while simulator.next_event() is some(now) {
    before = copy simulator
    simulator.step(now)
    has_outage = input.outages.any(outage => outage.time == now)
    for index, rank in simulator.ranks {
      var unextended = before.jobs[rank].estimate
      for shortening in input.shortenings {
        if shortening.time == now and shortening.job_index == index {
          unextended = min(unextended, shortening.estimate)
        }
      }

      job = simulator.jobs[rank]
      if before.jobs[rank].state is not :running {
        expect job.estimate == unextended
        continue
      }

      expect job.estimate >= unextended
      start = before.plan.hold(rank).start
      if now - start < min(unextended, job.job.runtime) and not has_outage {
        expect job.state is :running and simulator.plan.hold(rank).start == start
      }
    }
  }
}
