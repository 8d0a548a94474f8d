import random
import ./model { Model, Record }
import ./report

// Each job's promised start, start and end.
fn times(input: Str) -> List<(Int, Int, Int)> {
  replay(workload.parse(input)).outcomes.map(job => (job.promised, job.run.start, job.run.end))
}

test "a short job starts ahead of a reservation, and a longer one waits" {
  expect times("cores 4\njob a 0 2 10 10\njob b 0 4 5 5\njob c 1 2 9 9\njob d 1 2 10 10")
    == [(0, 0, 10), (10, 10, 15), (1, 1, 10), (15, 15, 25)]
}

test "an early end moves the queue up" {
  expect times("cores 4\njob a 0 2 10 2\njob b 0 2 6 6\njob c 0 4 5 5\njob d 0 2 4 4")
    == [(0, 0, 2), (0, 0, 6), (10, 6, 11), (6, 2, 6)]
}

test "the queue is in order of submission, and idle time is skipped" {
  expect times("cores 1\njob a 4000000000 1 5 5\njob b 3999999999 1 5 9") == [
    (4_000_000_004, 4_000_000_004, 4_000_000_009),
    (3_999_999_999, 3_999_999_999, 4_000_000_004),
  ]
}

test "a plan has the jobs that are submitted and not ended, with their estimates" {
  input = workload.parse("cores 1\njob a 1 1 5 3\njob b 2 1 4 4")
  expect plan_at(input, 0) == []
  expect plan_at(input, 3) == [
    Placement { id: "a", is_running: true, hold: Span { start: 1, end: 6, cores: 1 } },
    Placement { id: "b", is_running: false, hold: Span { start: 6, end: 10, cores: 1 } },
  ]
  expect plan_at(input, 8) == []
}

test "a job can be shortened before submission, in the queue or as it runs" {
  jobs = "cores 1\njob a 2 1 10 10\njob b 2 1 10 10\njob c 2 1 1 1\n"
  expect times(jobs + "shorten 0 b 4") == [(2, 2, 12), (12, 12, 16), (16, 16, 17)]
  expect times(jobs + "shorten {each(5, 13)} b 4") == [(2, 2, 12), (12, 12, 16), (22, 16, 17)]
  expect times(jobs + "shorten 19 b 4") == [(2, 2, 12), (12, 12, 19), (22, 19, 20)]
  expect times(jobs + each("shorten 13 a 1", "shorten 0 a 11")) == times(jobs)
}

test "no kill is undone, even if the job can start again at once" {
  result = replay(workload.parse("cores 4\njob a 0 3 9 9\njob b 1 1 9 9\nfail 3 2 2"))
  expect result.outcomes.map(job => (job.run.start, job.displaced)) == [(5, 1), (3, 1)]
  expect result.lost == 3 * 3 + 1 * 2
}

test "a job that ends as an outage begins isn't killed, and one that was due is displaced" {
  result = replay(workload.parse("cores 1\njob a 0 1 5 5\njob b 0 1 5 5\nfail 5 1 2"))
  expect result.outcomes.map(job => (job.run.start, job.displaced)) == [(0, 0), (7, 1)]
  expect result.lost == 0
}

// A small workload. The seed also picks how crowded it is, and how long its jobs and outages are.
fn random_workload(seed: u64) -> (Workload, Model) {
  var rng = random.new(seed)
  cores = 1 + rng.below(8)
  period = 1 + rng.below(30)
  longest = 1 + rng.below(15)
  var text = "cores {cores}\n", records = List<Record>(), job_count = 0
  for _ in 0..rng.below(28) {
    kind = rng.below(5)
    time = rng.below(if kind < 2 { period + 2 * longest } else { period })
    size = 1 + rng.below(cores)
    length = 1 + rng.below(longest)
    if kind == 0 {
      text.add("fail {time} {size} {length}\n")
      records.push(:outage(time, size, length))
    } else if kind == 1 and job_count > 0 {
      id = "j{rng.below(job_count)}"
      text.add("shorten {time} {id} {length}\n")
      records.push(:shorten(time, id, length))
    } else {
      runtime = 1 + rng.below(longest)
      text.add("job j{job_count} {time} {size} {length} {runtime}\n")
      records.push(:job("j{job_count}", time, size, length, runtime))
      job_count += 1
    }
  }

  (workload.parse(text), Model(cores, records))
}

test "P6: both outputs match a model that steps through every second" (seed: u64) {
  (input, fresh) = random_workload(seed)
  var expected = fresh
  while not expected.is_finished() {
    expected.step()
    expect report.plan_text(plan_at(input, expected.now)) == expected.plan()
  }

  expect report.replay_text(replay(input), input.cores) == expected.report()
}

test "P4: a job that was never displaced starts between its submission and its promise" (
  seed: u64,
) {
  (input, _) = random_workload(seed)
  for outcome in replay(input).outcomes {
    if outcome.displaced == 0 {
      expect outcome.job.submit <= outcome.run.start <= outcome.promised
    }
  }
}

test "P5: every job ends, and running jobs never use more than the capacity" (seed: u64) {
  (input, _) = random_workload(seed)
  var simulator = Simulator(input), now = 0
  while simulator.next_event() is some(next) {
    expect next >= now
    if next == now { simulator.step(now) }

    covering = input.outages.filter(outage => outage.time <= now < outage.time + outage.duration)
    used = simulator.jobs.sum(entry => if entry.state is :running { entry.job.cores } else { 0 })
    expect used <= max(input.cores - covering.sum(outage => outage.cores), 0)
    now += 1
  }

  expect simulator.jobs.all(entry => entry.state is :ended(_))
}
