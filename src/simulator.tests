// The spec's promises, on the random workloads of generators.tests. A test's name begins with the
// promise that it guards.
import ./generators {
  contested_workload, large_workload, small_workload, small_workload_with_extensions,
  small_workload_with_windows, with_extensions, workload_with_regular_windows,
  workload_with_rival_extensions,
}
import ./model { Pace }
import ./report
import ./sample { Sample }

// ---- The promises to jobs and windows (P4, P5, P7 and P8) ----

test "P4: a job that was never displaced starts between its submission and its promise" (
  seed: u64,
) {
  sample = each(
    small_workload(seed),
    small_workload_with_windows(seed),
    large_workload(seed, 60, each(0, 15)),
  )

  input = with_extensions(sample, seed, each(0, 4)).input()
  for outcome in replay(input).outcomes {
    if outcome.displaced == 0 {
      expect outcome.job.submit <= outcome.run.start <= outcome.promised
    }
  }
}

test "P5: every job ends, and running jobs never use more than the capacity" (seed: u64) {
  sample = each(small_workload(seed), small_workload_with_windows(seed))
  input = with_extensions(sample, seed, each(0, 8)).input()
  windows = replay(input).windows.filter_map(outcome => outcome.span)
  var simulator = Simulator(input), now = 0
  while simulator.next_event() is some(next) {
    expect next >= now
    if next == now { simulator.step(now) }

    covering = input.outages.filter(outage => outage.time <= now < outage.time + outage.duration)
    used = simulator.jobs.sum(entry => if entry.state is :running { entry.job.cores } else { 0 })
    open = windows.filter(span => span.start <= now < span.end).sum(span => span.cores)
    expect used <= max(input.cores - covering.sum(outage => outage.cores) - open, 0)
    now += 1
  }

  expect simulator.jobs.all(entry => entry.state is :ended(_))
}

test "P7 and P8: only an outage kills a job or delays a window" (seed: u64) {
  sample =
    each(small_workload_with_windows(seed), contested_workload(seed), large_workload(seed, 30, 10))

  input = with_extensions(sample, seed, each(0, 8)).input()
  var simulator = Simulator(input)
  while simulator.next_event() is some(now) {
    before = copy simulator
    simulator.step(now)
    has_outage = input.outages.any(outage => outage.time == now)
    has_announcement = input.windows.any(window => window.time == now)
    for rank, job in simulator.jobs {
      if before.jobs[rank].state is :running and not has_outage {
        expect job.state is :ended(_)
          or simulator.plan.hold(rank).start == before.plan.hold(rank).start
      }

      expect has_outage or has_announcement or job.displaced == before.jobs[rank].displaced
    }

    for index, window in simulator.plan.windows {
      span = window else continue
      expect span.start >= input.windows[index].start
      if before.plan.windows[index] is some(booked) {
        expect span.start == booked.start or (has_outage and span.start > booked.start >= now)
      }
    }
  }
}

// ---- Both outputs match the model (P6) ----

// Compares the plan after each of the model's steps, and then the report. Returns the most jobs
// that were queued at once.
fn compare_with_model(sample: Sample, pace: Pace) -> Int {
  input = sample.input()
  var simulator = Simulator(input), expected = sample.model(pace), longest_queue = 0
  while not expected.is_finished() {
    expected.step()
    simulator.run_through(expected.now)
    expect report.plan_text(simulator.placements(expected.now)) == expected.plan()
    longest_queue = max(longest_queue, simulator.jobs.count(job => job.state is :queued))

    // `plan_at` is what `--plan` calls. It starts again from 0, which is too slow for the larger
    // workloads.
    if pace is :every_second {
      expect report.plan_text(plan_at(input, expected.now)) == expected.plan()
    }
  }

  expect report.replay_text(replay(input), input.cores) == expected.report()
  longest_queue
}

test "P6: small workloads match the model in every second" (seed: u64) {
  sample = each(small_workload(seed), small_workload_with_windows(seed), contested_workload(seed))
  _ = compare_with_model(sample, :every_second)
}

test "P6: small workloads with extensions match the model in every second" (seed: u64) {
  _ = compare_with_model(small_workload_with_extensions(seed), :every_second)
}

test "the model gives the same answers when it skips" (seed: u64) {
  sample = each(small_workload(seed), small_workload_with_windows(seed))
  var stepping = sample.model(:every_second), skipping = sample.model(:skipping)
  while not stepping.is_finished() {
    stepping.step()
    if skipping.next_second() == stepping.now { skipping.step() }
    expect skipping.plan() == stepping.plan()
  }

  expect skipping.report() == stepping.report()
}

test "P6: outages and shortenings at large times match the model" (seed: u64) {
  _ = compare_with_model(large_workload(seed, 1 + Int(seed % 25)), :skipping)
}

test "P6: windows at large times match the model" (seed: u64) {
  _ = compare_with_model(large_workload(seed, 1 + Int(seed % 25), 1 + Int(seed % 7)), :skipping)
}

test "P6: extensions at large times match the model" (seed: u64) {
  sample = large_workload(seed, 1 + Int(seed % 25), Int(seed % 7))
  _ = compare_with_model(with_extensions(sample, seed, 12), :skipping)
}

test "P6: jobs that don't fit between regular windows match the model" (seed: u64) {
  sample = workload_with_regular_windows(seed)
  _ = compare_with_model(with_extensions(sample, seed, Int(seed % 4)), :skipping)
}

test "P6: a long queue matches the model" {
  set_time_limit(120s)
  expect compare_with_model(large_workload(u64(each(0..3)), 300), :skipping) >= 200
}

test "P6: a long queue with windows matches the model" {
  set_time_limit(120s)
  expect compare_with_model(large_workload(u64(each(0..3)), 150, 40), :skipping) >= 100
}

// ---- Extensions (R21 and P9 to P11) ----

test "R21: an extension is granted in full wherever it meets no reservation or window" (seed: u64) {
  sample = small_workload_with_extensions(seed)
  var simulator = Simulator(sample.input()), expected = sample.model(:skipping)
  while not expected.is_finished() {
    var unlimited = copy expected
    expected.step()
    simulator.run_through(expected.now)
    if unlimited.step_without_limit() {
      expect report.plan_text(simulator.placements(expected.now)) == unlimited.plan()
    }
  }
}

test "P9: an extension never lowers an estimate, or stops or restarts its job" (seed: u64) {
  input = small_workload_with_extensions(seed).input()
  var simulator = Simulator(input)
  while simulator.next_event() is some(now) {
    before = copy simulator
    simulator.step(now)
    has_outage = input.outages.any(outage => outage.time == now)
    for index, rank in simulator.ranks {
      var unextended = before.jobs[rank].estimate
      for shortening in input.shortenings {
        if shortening.time == now and shortening.job_index == index {
          unextended = min(unextended, shortening.estimate)
        }
      }

      job = simulator.jobs[rank]
      if before.jobs[rank].state is not :running {
        expect job.estimate == unextended
        continue
      }

      expect job.estimate >= unextended
      start = before.plan.hold(rank).start
      if now - start < min(unextended, job.job.runtime) and not has_outage {
        expect job.state is :running and simulator.plan.hold(rank).start == start
      }
    }
  }
}

// How much of its estimate this extension's job has left after that second, if it was running.
fn time_left(input: Workload, extension: NewEstimate) -> Int? {
  var simulator = Simulator(input)
  simulator.run_through(extension.time - 1)
  rank = simulator.ranks[extension.job_index]
  if simulator.jobs[rank].state is not :running { return none }

  start = simulator.plan.hold(rank).start
  simulator.run_through(extension.time)
  max(start + simulator.jobs[rank].estimate - extension.time, 0)
}

// The workload with only the first `count` extensions to be applied.
fn with_first_extensions(input: Workload, count: Int) -> Workload {
  Workload { ..input, extensions: input.extensions.sorted_by(extension => extension.time)[..count] }
}

test "P10: what an extension gets doesn't depend on later ones" (seed: u64) {
  input = each(small_workload_with_extensions(seed), workload_with_rival_extensions(seed)).input()
  extensions = input.extensions.sorted_by(extension => extension.time)
  for at, extension in extensions {
    is_extended_again = extensions[at + 1..].any(
      later => later.time == extension.time and later.job_index == extension.job_index
    )

    if is_extended_again { continue }
    expect time_left(input, extension) == time_left(with_first_extensions(input, at + 1), extension)
  }
}

// The workload without the outages and windows that become known from `time` on.
fn known_before(input: Workload, time: Int) -> Workload {
  // A window is put off instead, since a release names it by its place.
  windows = input.windows.map(window => {
    if window.time < time { return window }
    workload.Window { ..window, time: 4_000_000_000, start: 4_000_000_000 }
  })

  Workload { ..input, windows, outages: input.outages.filter(outage => outage.time < time) }
}

test "P10: what an extension gets doesn't depend on that second's outages and windows" (seed: u64) {
  input = each(small_workload_with_extensions(seed), workload_with_rival_extensions(seed)).input()
  for extension in input.extensions {
    expect time_left(input, extension) == time_left(known_before(input, extension.time), extension)
  }
}

// The plan after each second until the last job ends, and then the report.
fn all_output(input: Workload) -> List<Text> {
  result = replay(input)
  var simulator = Simulator(input), output = List<Text>()
  for time in 0..=(result.outcomes.map(outcome => outcome.run.end).max() else 0) {
    simulator.run_through(time)
    output.push(report.plan_text(simulator.placements(time)))
  }

  output + [report.replay_text(result, input.cores)]
}

test "P11: an extension that gains no time changes no output" (seed: u64) {
  input = each(small_workload_with_extensions(seed), workload_with_rival_extensions(seed)).input()
  var gaining = List<NewEstimate>()
  for at, extension in input.extensions.sorted_by(extension => extension.time) {
    before = time_left(with_first_extensions(input, at), extension)
    after = time_left(with_first_extensions(input, at + 1), extension)
    if after != before { gaining.push(extension) }
  }

  expect all_output(input) == all_output(Workload { ..input, extensions: gaining })
}
