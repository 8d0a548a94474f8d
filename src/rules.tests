// Small examples of single rules, with answers that were worked out by hand. The spec's and the
// tickets' own examples are in main.tests.
import ./plan { Span }
import ./simulator { Placement, plan_at, replay }
import ./workload

// Each job's promised start, start and end.
fn times(input: Str) -> List<(Int, Int, Int)> {
  replay(workload.parse(input)).outcomes.map(job => (job.promised, job.run.start, job.run.end))
}

// Each window's real start and end, unless it was cancelled.
fn window_times(input: Str) -> List<(Int, Int)?> {
  replay(workload.parse(input)).windows
    .map(window => window.span.map(span => (span.start, span.end)))
}

// ---- Jobs and outages (R4 to R12) ----

test "the queue is in order of submission, and idle time is skipped" {
  expect times("cores 1\njob a 4000000000 1 5 5\njob b 3999999999 1 5 9") == [
    (4_000_000_004, 4_000_000_004, 4_000_000_009),
    (3_999_999_999, 3_999_999_999, 4_000_000_004),
  ]
}

test "a plan has the jobs that are submitted and not ended, with their estimates" {
  input = workload.parse("cores 1\njob a 1 1 5 3\njob b 2 1 4 4")
  expect plan_at(input, 0) == []
  expect plan_at(input, 3) == [
    Placement { id: "a", stage: :running, hold: Span { start: 1, end: 6, cores: 1 } },
    Placement { id: "b", stage: :queued, hold: Span { start: 6, end: 10, cores: 1 } },
  ]
  expect plan_at(input, 8) == []
}

test "a job can be shortened before submission, in the queue or as it runs" {
  jobs = "cores 1\njob a 2 1 10 10\njob b 2 1 10 10\njob c 2 1 1 1\n"
  expect times(jobs + "shorten 0 b 4") == [(2, 2, 12), (12, 12, 16), (16, 16, 17)]
  expect times(jobs + "shorten {each(5, 13)} b 4") == [(2, 2, 12), (12, 12, 16), (22, 16, 17)]
  expect times(jobs + "shorten 19 b 4") == [(2, 2, 12), (12, 12, 19), (22, 19, 20)]
  expect times(jobs + each("shorten 13 a 1", "shorten 0 a 11")) == times(jobs)
}

test "a job that ends as an outage begins isn't killed, and one that was due is displaced" {
  result = replay(workload.parse("cores 1\njob a 0 1 5 5\njob b 0 1 5 5\nfail 5 1 2"))
  expect result.outcomes.map(job => (job.run.start, job.displaced)) == [(0, 0), (7, 1)]
  expect result.lost == 0
}

// ---- Windows (R16 to R19) ----

test "a window that waited for a job stays put when that job is killed or shortened" {
  input = "cores 2\njob a 0 2 10 10\nwindow m 1 2 1 3\n" + each("fail 4 1 1", "shorten 4 a 1")
  expect window_times(input) == [(10, 13)]
}

test "a delayed window can delay one announced after it, and frees its old time" {
  input = "cores 4\njob a 0 2 30 30\nwindow n 2 10 2 5\nwindow m 1 5 2 5\njob b 3 1 6 6\nfail 4 1 4"
  expect window_times(input) == [(13, 18), (8, 13)]
  expect times(input) == [(0, 0, 30), (15, 18, 24)]
  expect times(input + "\njob c 3 1 3 3")[2] == (15, 4, 7)
}

test "a window that is due as an outage begins gives way, but an open one doesn't" {
  input = "cores 2\njob a 0 1 10 10\nwindow m 0 5 1 3\n"
  expect times(input + "fail 5 1 1") == [(0, 0, 10)]
  expect window_times(input + "fail 5 1 1") == [(6, 9)]
  expect times(input + "fail 6 1 1") == [(0, 7, 17)]
  expect window_times(input + "fail 6 1 1") == [(5, 8)]
}

test "a window that is released as it's announced displaces nobody" {
  input = "cores 1\njob a 0 1 5 5\njob b 0 1 5 5\nwindow m 2 5 1 9\nrelease 2 m"
  expect replay(workload.parse(input)).outcomes.all(job => job.displaced == 0)
  expect window_times(input) == [none]
}

// ---- Extensions (R20 and R21) ----

test "an extension stops at a reservation that needs its cores" {
  input = "cores 2\njob a 0 1 5 30\njob b 0 1 9 9\nextend {each(2, 5)} a 40\n"
  expect times(input + "job c 1 2 3 3") == [(0, 0, 9), (0, 0, 9), (9, 9, 12)]
  expect times(input + "job c 1 1 3 3") == [(0, 0, 5), (0, 0, 9), (5, 5, 8)]
}

test "an extension stops at a booked window that needs its cores, unless that is released" {
  input = "cores 2\njob a 0 1 5 30\nextend 3 a 20\n"
  expect times(input + "window m 1 8 2 2") == [(0, 0, 8)]
  expect window_times(input + "window m 1 8 2 2") == [(8, 10)]
  expect times(input + each("window m 1 8 1 2", "window m 1 8 2 2\nrelease 3 m")) == [(0, 0, 20)]
}

test "an extension comes before that second's announcements and submissions" {
  input = "cores 1\njob a 0 1 5 30\nwindow m 3 5 1 2\njob b 3 1 1 1\nextend 3 a 20"
  expect times(input) == [(0, 0, 20), (22, 22, 23)]
  expect window_times(input) == [(20, 22)]
}

test "extensions that compete for a spare core get it in input order" {
  input = "cores 3\njob a 0 1 5 30\njob b 0 1 5 30\nwindow m 1 8 2 2\n"
  expect times(input + "extend 3 a 20\nextend 3 b 20") == [(0, 0, 20), (0, 0, 8)]
  expect times(input + "extend 3 b 20\nextend 3 a 20") == [(0, 0, 8), (0, 0, 20)]
}

test "an extension saves a job that was shortened into the past" {
  expect times("cores 1\njob a 0 1 9 30\nextend 7 a 8\nshorten 7 a 1") == [(0, 0, 8)]
  expect times("cores 1\njob a 0 1 9 30\nextend 7 a {each(3, 7)}\nshorten 7 a 1") == [(0, 0, 7)]
}

test "an extension can use the cores of a job that is done in that second" {
  input = "cores 2\njob a 0 1 5 30\njob b 0 1 20 5\njob c 1 1 3 3\nextend 5 b 30\nextend 5 a 12"
  expect times(input) == [(0, 0, 12), (0, 0, 5), (5, 5, 8)]
}

test "a reservation stops an extension where it stands, even if it moves up in that second" {
  input = "cores 2\njob a 0 1 10 30\njob b 0 1 10 5\njob c 0 1 2 2\njob d 0 1 2 2\njob e 0 2 3 3\n"
  expect times(input + "extend 5 a {each(12, 20)}")
    == [(0, 0, 10), (0, 0, 5), (10, 5, 7), (10, 7, 9), (12, 10, 13)]
}

test "in an extension's second too, a job moves up only once outages and windows are known" {
  input = "cores 3\njob a 0 1 9 9\njob b 0 2 20 5\njob c 0 2 4 4\n"
    + each("fail 5 1 2", "window m 5 5 1 2")

  outcome = replay(workload.parse(input + "\nextend 5 a 12")).outcomes[2]
  expect (outcome.run.start, outcome.displaced) == (7, 0)
}

test "an extension displaces no job, even beside an outage or an announcement" {
  input = "cores 3\njob a 0 2 5 30\njob b 0 2 3 3\nextend 5 a 12\n"
    + each("fail 5 1 1", "window m 5 50 1 1", "fail 4 1 9", "window m 5 50 1 1\nrelease 5 m")

  expect times(input) == [(0, 0, 5), (5, 5, 8)]
  expect replay(workload.parse(input)).outcomes[1].displaced == 0
}

test "an extension delays no window, even beside an outage or an announcement" {
  input = "cores 3\njob a 0 2 5 30\nwindow m 1 8 3 2\nextend 3 a 12\n"
    + each("fail 3 1 1", "window n 3 50 1 1")

  expect times(input) == [(0, 0, 8)]
  expect window_times(input)[0] == (8, 10)
}
