import random

fn verdict(input: [u8]) -> Text {
  _ = parse(input) catch e { return e.message() }
  "ok"
}

// The verdict on a third line, after a machine of 4 cores and a job named a.
fn third_line(line: Str) -> Text { verdict("cores 4\njob a 0 1 1 1\n{line}") }

test "blanks, comments, line ends and leading zeros" {
  input = "# café\r\n\n \tcores\t 04 \r\njob A_z-0.9 7 4 {"0".repeat(50)}9 3#x\n"
    + "fail 4000000000 1 10000000\nshorten 0 A_z-0.9 1"

  expect parse(input) == Workload {
    cores: 4,
    jobs: [Job { id: "A_z-0.9", submit: 7, cores: 4, estimate: 9, runtime: 3 }],
    shortenings: [NewEstimate { time: 0, job_index: 0, estimate: 1 }],
    outages: [Outage { time: 4_000_000_000, cores: 1, duration: 10_000_000 }],
  }
}

// Writes a record in one of the layouts that the spec allows.
fn write_line(edit rng: random.Rng, fields: [Text]) -> Text {
  var line: Text = ["", " ", "\t", "\n", " # job a 0 1 1 1\r\n"][rng.below(5)]
  for at, field in fields {
    if at > 0 { line.add([" ", "\t", " \t  "][rng.below(3)]) }
    line.add(field)
  }

  line + ["", "\t ", "#", " # fail 0 1 1 #"][rng.below(4)] + ["\n", "\r\n"][rng.below(2)]
}

test "a workload reads back as it was written, in any layout" (
  seed: u64,
  cores: Cores,
  records: List<(Time, Cores, Seconds, Seconds)>,
) {
  var rng = random.new(seed), expected = Workload { cores }
  zeros = "0".repeat(rng.below(30))
  var text = write_line(edit rng, ["cores", "{zeros}{cores}"])
  for (time, size, length, runtime) in records {
    share = min(size, cores)
    job_count = expected.jobs.size
    kind = rng.below(6)
    if kind == 0 {
      expected.outages.push(Outage { time, cores: share, duration: length })
      text.add(write_line(edit rng, ["fail", "{zeros}{time}", "{share}", "{length}"]))
    } else if kind == 1 and job_count > 0 {
      job_index = rng.below(job_count)
      id = expected.jobs[job_index].id
      expected.shortenings.push(NewEstimate { time, job_index, estimate: length })
      text.add(write_line(edit rng, ["shorten", "{time}", id, "{zeros}{length}"]))
    } else if kind == 2 {
      id = "w{expected.windows.size}"
      start = Time(min(time + runtime - 1, 4_000_000_000))
      expected.windows.push(Window { id, time, start, cores: share, duration: length })
      fields: List<Text> = ["window", id, "{time}", "{zeros}{start}", "{share}", "{length}"]
      text.add(write_line(edit rng, fields))
    } else if kind == 3 and expected.windows.size > 0 {
      window_index = rng.below(expected.windows.size)
      expected.releases.push(Release { time, window_index })
      text.add(write_line(edit rng, ["release", "{zeros}{time}", "w{window_index}"]))
    } else if kind == 4 and job_count > 0 {
      job_index = rng.below(job_count)
      id = expected.jobs[job_index].id
      expected.extensions.push(NewEstimate { time, job_index, estimate: length })
      text.add(write_line(edit rng, ["extend", "{zeros}{time}", id, "{length}"]))
    } else {
      // Some IDs differ only in case or in leading zeros, and some look like numbers.
      id = ["", "0", "job", "Job", "-", "._"][job_count % 6] + "{job_count / 6}"
      expected.jobs.push(Job { id, submit: time, cores: share, estimate: length, runtime })
      text.add(write_line(edit rng, ["job", id, "{time}", "{share}", "{length}", "{runtime}"]))
    }
  }

  expect parse(each(text, text.trim_end())) == expected
}

test "syntax" {
  line = each(
    "Job b 0 1 1 1",
    "job b 0 1 1",
    "job b 0 1 1 1 1",
    "cores",
    "fail 0 1",
    "shorten 0 a",
    "job b -1 1 1 1",
    "job b +1 1 1 1",
    "job b 1_0 1 1 1",
    "job b 1.0 1 1 1",
    "job b/c 0 1 1 1",
    "job é 0 1 1 1",
    "shorten 0 a! 1",
    "fail 0 1 1\r",
    "fail 0 1 1\r\r\n",
    "fail 0\r1 1",
    "fail 0\u{c}1 1",
    "fail 99999999999999999999999x 1 1",
    "window m 0 0 1",
    "window m 0 0 1 1 1",
    "window m! 0 0 1 1",
    "window m 0 -1 1 1",
    "release 0",
    "release 0 m 1",
    "release m 0",
    "release 0 m!",
    "extend 0 a",
    "extend 0 a 1 1",
    "extend 0 a! 1",
    "extend 0 a +1",
  )

  expect third_line(line) == "line 3: syntax"
}

test "range" {
  line = each(
    "job b 4000000001 1 1 1",
    "job b 0 0 1 1",
    "job b 0 5 1 1",
    "job b 0 1 0 1",
    "job b 0 1 10000001 1",
    "job b 0 1 1 0",
    "job b 0 1 1 10000001",
    "shorten 4000000001 a 1",
    "shorten 0 a 0",
    "shorten 0 a 10000001",
    "fail 4000000001 1 1",
    "fail 0 0 1",
    "fail 0 5 1",
    "fail 0 1 0",
    "fail 0 1 10000001",
    "fail 18446744073709551617 1 1",
    "window m 1 0 1 1",
    "window m 0 4000000001 1 1",
    "window m 4000000001 4000000001 1 1",
    "window m 0 0 0 1",
    "window m 0 0 5 1",
    "window m 0 0 1 0",
    "window m 0 0 1 10000001",
    "release 4000000001 m",
    "extend 4000000001 a 1",
    "extend 0 a 0",
    "extend 0 a 10000001",
  )

  expect third_line(line) == "line 3: range"
}

test "the machine's size comes first, and once" {
  expect verdict("") == "missing-cores"
  expect verdict("\n# nothing\n") == "missing-cores"
  expect verdict("\nfail 0 1 1\ncores 1") == "line 2: missing-cores"
  expect verdict("\u{feff}cores 1") == "line 1: syntax"
  expect verdict("cores 0") == "line 1: range"
  expect verdict("cores 1000001") == "line 1: range"
  expect verdict("cores 1000000") == "ok"
  expect third_line("cores 4") == "line 3: duplicate"
}

test "IDs" {
  expect third_line("job {"x".repeat(64)} 0 1 1 1") == "ok"
  expect third_line("job {"x".repeat(65)} 0 1 1 1") == "line 3: syntax"
  expect third_line("job A 0 1 1 1") == "ok"
  expect third_line("job a 0 1 1 1") == "line 3: duplicate"
  expect third_line("shorten 0 b 1\njob b 0 1 1 1") == "line 3: unknown-job"
}

test "jobs and windows share one set of IDs" {
  window = "window m 4000000000 4000000000 4 10000000"
  expect third_line(window) == "ok"
  expect third_line("window a 0 0 1 1") == "line 3: duplicate"
  expect third_line("{window}\n{each(window, "job m 0 1 1 1")}") == "line 4: duplicate"
  expect third_line("{window}\nshorten 0 m 1") == "line 4: unknown-job"
}

test "a release names a window from an earlier line" {
  expect third_line("window m 5 5 1 1\nrelease 0 m\nrelease 4000000000 m") == "ok"
  expect third_line(each("release 0 a", "release 0 m\nwindow m 0 0 1 1"))
    == "line 3: unknown-window"
}

test "an extension names a job from an earlier line" {
  expect third_line("extend 4000000000 a 10000000") == "ok"
  expect third_line("extend 0 b 1\njob b 0 1 1 1") == "line 3: unknown-job"
  expect third_line("extend 0 b 0") == "line 3: range"
}

test "a line with two faults gets the one that the spec lists first" {
  expect verdict("job a x 1 1 1") == "line 1: syntax"
  expect verdict("job a 0 0 1 1") == "line 1: missing-cores"
  expect third_line("job b 0 0 1 x") == "line 3: syntax"
  expect third_line(each("cores 0", "job a 0 1 1 0", "shorten 0 b 0")) == "line 3: range"
  expect verdict("window m 1 0 1 1") == "line 1: missing-cores"
  expect third_line("window a 1 0 1 1") == "line 3: range"
}

test "the record after the 100,000th is out of range" {
  full = "cores 1\n# not a record\n" + "fail 0 1 1\n".repeat(99_999)
  expect verdict(full) == "ok"
  expect verdict(full + "cores 1") == "line 100002: range"
  expect verdict(full + "cores") == "line 100002: syntax"
}
