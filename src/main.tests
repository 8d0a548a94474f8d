// These tests run the real main on a simulated machine.
import server/scenarios { CommandResult, run_command, start_command }

// The input is in the file w.txt if the arguments name that, and otherwise on standard input.
fn run(arguments: Str, input: Str) -> CommandResult {
  var outcome = CommandResult {}
  scenarios.run(main, autostart: false, files: [("w.txt", input)], () => {
    outcome = run_command(arguments, input: if arguments.contains("w.txt") { "" } else { input })
  })

  outcome
}

fn success(lines: Str) -> CommandResult { CommandResult { stdout: "{lines}\n" } }

fn failure(exit_code: u8, message: Str) -> CommandResult {
  CommandResult { exit_code, stderr: "error: {message}\n" }
}

test "the option may come before or after the file" with scenarios {
  arguments = each("--plan 2", "--plan 002 w.txt", "w.txt --plan 2", "- --plan 2", "--plan 2 -")
  expect run(arguments, "cores 1\njob a 0 1 5 3") == success("a running 0 5")
}

test "an empty plan prints nothing" with scenarios {
  expect run("--plan 4000000000", "cores 1\njob a 0 1 5 3") == CommandResult {}
}

test "arguments are checked before the input" with scenarios {
  arguments = each(
    "--help",
    "-x",
    "--",
    "--plan=1",
    "--plan",
    "--plan ''",
    "--plan x",
    "--plan -1",
    "--plan +1",
    "--plan 4000000001",
    "--plan 99999999999999999999",
    "--plan 1 --plan 1",
    "--plan 1 --plan 2",
    "w.txt w.txt",
    "- -",
    "absent.txt --plan",
  )

  expect run(arguments, "nonsense") == failure(2, "usage")
}

test "a file that can't be read is named" with scenarios {
  name = each("absent.txt", "two words", ".", "")
  expect run("'{name}'", "") == failure(3, "cannot read {name}")
}

test "control characters in a file's name are escaped" with scenarios {
  code = each(1..=32)
  control = if code == 32 { 127 } else { code }
  expect run("'a{Char(u8(control))}b'", "") == failure(3, "cannot read a\\x{control.hex(2)}b")
}

test "output that nobody reads is an error" with scenarios {
  scenarios.run(main, autostart: false, () => {
    process = start_command(each("", "--plan 0"))
    process.close_output()
    process.type_text("cores 1\njob a 0 1 5 3")
    process.close_input()
    expect process.wait_for_exit(1s) == 3
    expect process.stderr() == "error: cannot write output\n"
  })
}

test "the whole input is checked, even for a plan" with scenarios {
  (input, message) = each(
    ("", "missing-cores"),
    ("cores 4\njob a 0 5 10 10\n", "line 2: range"),
    ("cores 4\njob a -1 2 10 10\n", "line 2: syntax"),
    ("cores 4\njob a 0 1 1 1\njob a 9 1 1 1\n", "line 3: duplicate"),
    ("cores 2\n# two lines skipped\n\nwindow a 50 60 1 5\njob a 70 1 5 5\n", "line 5: duplicate"),
    ("cores 4\njob m 0 1 5 5\nwindow m 10 9 4 5\n", "line 3: range"),
    ("cores 4\nwindow m 0 9 4 5\njob a 0 1 5 5\nrelease 2 a\n", "line 4: unknown-window"),
    ("cores 4\nwindow m 0 9 4 5\nextend 10 m 8\n", "line 3: unknown-job"),
    ("cores 4\njob a 0 1 5 5\nextend 2 a 10000001\n", "line 3: range"),
  )

  expect run(each("", "--plan 0"), input) == failure(1, message)
}

test "example: a job backfills if it delays nobody" with scenarios {
  input = "cores 4\njob a 0 2 10 10\njob b 0 4 5 5\njob c 1 2 9 9\njob d 1 2 10 10\n"
  output = """
    a promised=0 start=0 end=10 wait=0 displaced=0 status=done
    b promised=10 start=10 end=15 wait=10 displaced=0 status=done
    c promised=1 start=1 end=10 wait=0 displaced=0 status=done
    d promised=15 start=15 end=25 wait=14 displaced=0 status=done
    total jobs=4 makespan=25 mean_wait=6.00 utilization=78.00 lost=0
    """

  expect run("w.txt", input) == success(output)
}

test "example: an early end compresses the queue" with scenarios {
  input = "cores 4\njob a 0 2 10 2\njob b 0 2 6 6\njob c 0 4 5 5\njob d 0 2 4 4\n"
  output = """
    a promised=0 start=0 end=2 wait=0 displaced=0 status=done
    b promised=0 start=0 end=6 wait=0 displaced=0 status=done
    c promised=10 start=6 end=11 wait=6 displaced=0 status=done
    d promised=6 start=2 end=6 wait=2 displaced=0 status=done
    total jobs=4 makespan=11 mean_wait=2.00 utilization=100.00 lost=0
    """

  expect run("", input) == success(output)
}

test "example: the latest submission, and a half that rounds up" with scenarios {
  input = "cores 32\njob a 4000000000 1 5 1"
  output = """
    a promised=4000000000 start=4000000000 end=4000000001 wait=0 displaced=0 status=done
    total jobs=1 makespan=1 mean_wait=0.00 utilization=3.13 lost=0
    """

  expect run("", input) == success(output)
}

test "example: no jobs" with scenarios {
  input = "# idle machine\n\ncores 8 # no jobs\n"
  output = """
    total jobs=0 makespan=0 mean_wait=0.00 utilization=0.00 lost=0
    """

  expect run("", input) == success(output)
}

test "example: a shortened job times out" with scenarios {
  input = "cores 1\njob a 0 1 10 10\njob b 0 1 4 9\njob c 0 1 2 2\nshorten 5 a 2\nshorten 6 b 8\n"
  output = """
    a promised=0 start=0 end=5 wait=0 displaced=0 status=timeout
    b promised=10 start=5 end=9 wait=5 displaced=0 status=timeout
    c promised=14 start=9 end=11 wait=9 displaced=0 status=done
    total jobs=3 makespan=11 mean_wait=4.67 utilization=100.00 lost=0
    """

  expect run("", input) == success(output)
}

test "example: an outage kills a job, and two passes move it up" with scenarios {
  input = "cores 4\njob a 0 4 10 10\njob b 0 2 5 5\nfail 2 1 3\n"
  output = """
    a promised=0 start=7 end=17 wait=7 displaced=1 status=done
    b promised=10 start=2 end=7 wait=2 displaced=0 status=done
    total jobs=2 makespan=17 mean_wait=4.50 utilization=73.53 lost=8
    """

  expect run("", input) == success(output)
}

test "example: an outage displaces only what no longer fits" with scenarios {
  input = "cores 4\njob a 0 2 10 10\njob b 0 4 5 5\njob c 0 3 5 5\nfail 3 1 14\n"
  output = """
    a running 0 10
    b queued 17 22
    c queued 10 15
    """

  expect run("--plan 3", input) == success(output)
}

test "example: outages are known before that second's submissions" with scenarios {
  input = "cores 2\njob y 5 1 3 3\njob x 4 2 2 2\nfail 4 2 3\nfail 4 1 1\n"
  output = """
    y promised=9 start=9 end=12 wait=4 displaced=0 status=done
    x promised=7 start=7 end=9 wait=3 displaced=0 status=done
    total jobs=2 makespan=8 mean_wait=3.50 utilization=43.75 lost=0
    """

  expect run("-", input) == success(output)
}

test "example: of two jobs that started together, the later in the queue is killed" with scenarios {
  input = "cores 2\njob a 0 1 6 6\njob b 0 1 6 6\nfail 2 1 10\n"
  output = """
    a promised=0 start=0 end=6 wait=0 displaced=0 status=done
    b promised=0 start=6 end=12 wait=6 displaced=1 status=done
    total jobs=2 makespan=12 mean_wait=3.00 utilization=50.00 lost=2
    """

  expect run("", input) == success(output)
}

test "example: the machine drains for a window" with scenarios {
  input = "cores 4\nwindow m 2 10 4 5\njob a 0 2 8 8\njob b 2 2 9 4\njob c 2 2 8 8\n"
  output = """
    a promised=0 start=0 end=8 wait=0 displaced=0 status=done
    b promised=15 start=15 end=19 wait=13 displaced=0 status=done
    c promised=2 start=2 end=10 wait=0 displaced=0 status=done
    m window start=10 end=15 late=0 status=done
    total jobs=3 makespan=19 mean_wait=4.33 utilization=52.63 lost=0
    """

  expect run("", input) == success(output)
}

test "example: a window waits for a running job's estimate, and never moves earlier"
    with scenarios {
  input = "cores 4\njob a 0 3 10 6\njob b 0 4 5 5\njob c 0 2 3 3\nwindow m 2 4 2 6\n"
  output = """
    a promised=0 start=0 end=6 wait=0 displaced=0 status=done
    b promised=10 start=16 end=21 wait=16 displaced=1 status=done
    c promised=15 start=6 end=9 wait=6 displaced=0 status=done
    m window start=10 end=16 late=6 status=done
    total jobs=3 makespan=21 mean_wait=7.33 utilization=52.38 lost=0
    """

  expect run("", input) == success(output)
}

test "example: a plan has the windows that are booked or open" with scenarios {
  input = """
    cores 4
    window far 9 14 4 5
    window n 2 6 2 4
    job a 0 2 12 12
    window m 1 3 1 10
    job b 4 2 5 5
    """

  output = """
    a running 0 12
    b queued 13 18
    n booked 12 16
    m open 3 13
    """

  expect run("--plan 5", input) == success(output)
}

test "example: an outage delays a booked window, and kills beside an open one" with scenarios {
  input = "cores 4\njob a 0 2 10 10\nwindow m 0 5 2 10\nfail 5 1 3\njob b 10 2 6 6\nfail 12 1 2\n"
  output = """
    a promised=0 start=0 end=10 wait=0 displaced=0 status=done
    b promised=10 start=14 end=20 wait=4 displaced=1 status=done
    m window start=8 end=18 late=3 status=done
    total jobs=2 makespan=20 mean_wait=2.00 utilization=40.00 lost=4
    """

  expect run("", input) == success(output)
}

test "example: windows and outages overlap" with scenarios {
  input = """
    cores 4
    fail 0 1 50
    job a 0 3 5 5
    job b 0 3 5 5
    window all 5 5 4 10
    window rack 5 12 2 6
    """

  output = """
    a promised=0 start=0 end=5 wait=0 displaced=0 status=done
    b promised=5 start=18 end=23 wait=18 displaced=1 status=done
    all window start=5 end=15 late=0 status=done
    rack window start=12 end=18 late=0 status=done
    total jobs=2 makespan=23 mean_wait=9.00 utilization=32.61 lost=0
    """

  expect run("", input) == success(output)
}

test "example: a release cancels a window or ends it early, unless it's done" with scenarios {
  input = """
    cores 2
    window m 0 0 2 20
    window n 0 22 2 10
    window o 8 9 1 3
    window p 40 40 1 2
    job a 0 2 5 5
    job b 7 2 15 15
    release 3 o
    release 6 m
    release 22 n
    release 42 p
    """

  output = """
    a promised=32 start=6 end=11 wait=6 displaced=0 status=done
    b promised=32 start=22 end=37 wait=15 displaced=0 status=done
    m window start=0 end=6 late=0 status=released
    n window status=cancelled
    o window status=cancelled
    p window start=40 end=42 late=0 status=done
    total jobs=2 makespan=37 mean_wait=10.50 utilization=54.05 lost=0
    """

  expect run("", input) == success(output)
}

test "example: an extended job finishes, and later jobs plan around it" with scenarios {
  input = "cores 4\njob a 0 4 10 14\nextend 6 a 20\njob b 7 2 5 5\n"
  output = """
    a promised=0 start=0 end=14 wait=0 displaced=0 status=done
    b promised=20 start=14 end=19 wait=7 displaced=0 status=done
    total jobs=2 makespan=19 mean_wait=3.50 utilization=86.84 lost=0
    """

  expect run("", input) == success(output)
}

test "example: an extension is in time until the estimate is up, and never lowers it"
    with scenarios {
  input = """
    cores 4
    job a 0 1 10 12
    job b 0 1 10 12
    job c 0 1 10 30
    job d 0 1 10 30
    extend 10 a 15
    extend 11 b 15
    extend 3 c 16
    extend 3 c 12
    extend 2 d 25
    shorten 12 d 13
    """

  output = """
    a promised=0 start=0 end=12 wait=0 displaced=0 status=done
    b promised=0 start=0 end=10 wait=0 displaced=0 status=timeout
    c promised=0 start=0 end=16 wait=0 displaced=0 status=timeout
    d promised=0 start=0 end=13 wait=0 displaced=0 status=timeout
    total jobs=4 makespan=16 mean_wait=0.00 utilization=79.69 lost=0
    """

  expect run("", input) == success(output)
}

test "example: only a running job is extended" with scenarios {
  input = "cores 2\njob a 0 2 5 5\njob b 2 2 4 9\nextend 1 b 9\nextend 3 b 9\nextend 5 b 9\n"
  output = """
    a promised=0 start=0 end=5 wait=0 displaced=0 status=done
    b promised=5 start=5 end=9 wait=3 displaced=0 status=timeout
    total jobs=2 makespan=9 mean_wait=1.50 utilization=100.00 lost=0
    """

  expect run("", input) == success(output)
}

test "example: a plan shows an extension, which follows that second's shortening" with scenarios {
  input = """
    cores 4
    job a 2 3 10 30
    extend 5 a 18
    shorten 5 a 4
    window m 6 8 2 4
    job b 7 4 3 3
    """

  output = """
    a running 2 20
    b queued 24 27
    m booked 20 24
    """

  expect run("--plan 7", input) == success(output)
}

test "example: a killed job keeps its extension" with scenarios {
  input = "cores 2\njob a 0 2 5 8\nextend 2 a 9\nfail 6 1 2\n"
  output = """
    a promised=0 start=8 end=16 wait=8 displaced=1 status=done
    total jobs=1 makespan=16 mean_wait=8.00 utilization=50.00 lost=12
    """

  expect run("", input) == success(output)
}

test "example: a window that meets no job doesn't let an extension break a promise" with scenarios {
  input = "cores 4\njob a 0 4 10 14\njob b 1 1 5 5\nextend 6 a 20\nwindow m 6 1000000 1 1\n"
  output = """
    a promised=0 start=0 end=10 wait=0 displaced=0 status=timeout
    b promised=10 start=10 end=15 wait=9 displaced=0 status=done
    m window start=1000000 end=1000001 late=0 status=done
    total jobs=2 makespan=15 mean_wait=4.50 utilization=75.00 lost=0
    """

  expect run("", input) == success(output)
}

test "example: an outage of a spare core doesn't let an extension break a promise" with scenarios {
  input = "cores 5\njob a 0 2 10 15\njob b 0 2 12 12\njob c 1 4 5 5\nfail 6 1 2\nextend 6 a 20\n"
  output = """
    a promised=0 start=0 end=12 wait=0 displaced=0 status=timeout
    b promised=0 start=0 end=12 wait=0 displaced=0 status=done
    c promised=12 start=12 end=17 wait=11 displaced=0 status=done
    total jobs=3 makespan=17 mean_wait=3.67 utilization=80.00 lost=0
    """

  expect run("", input) == success(output)
}

test "example: an extension stops at a reservation that will move later in that second"
    with scenarios {
  input = """
    cores 4
    job a 0 2 6 9
    job b 0 1 5 30
    job c 0 1 7 2
    job d 0 2 2 2
    job e 0 2 6 6
    extend 2 a 9
    """

  output = """
    a running 0 7
    b running 0 5
    d queued 5 7
    e queued 7 13
    """

  expect run("--plan 2", input) == success(output)
}

test "example: a later extension doesn't change what an earlier one gets" with scenarios {
  input = """
    cores 4
    job a 0 2 6 9
    job b 0 1 5 30
    job c 0 1 7 2
    job d 0 2 2 2
    job e 0 2 6 6
    extend 2 a 9
    extend 2 b 30
    """

  output = """
    a running 0 7
    b running 0 6
    d queued 6 8
    e queued 7 13
    """

  expect run("--plan 2", input) == success(output)
}

test "example: an extension that gains nothing doesn't reorder other jobs" with scenarios {
  input = """
    cores 3
    job a 0 2 9 30
    job b 0 1 12 6
    job c 0 2 3 3
    job d 0 1 6 6
    job e 0 1 2 2
    extend 6 a 30
    """

  output = """
    a promised=0 start=0 end=9 wait=0 displaced=0 status=timeout
    b promised=0 start=0 end=6 wait=0 displaced=0 status=done
    c promised=9 start=9 end=12 wait=9 displaced=0 status=done
    d promised=12 start=6 end=12 wait=6 displaced=0 status=done
    e promised=12 start=12 end=14 wait=12 displaced=0 status=done
    total jobs=5 makespan=14 mean_wait=5.40 utilization=90.48 lost=0
    """

  expect run("", input) == success(output)
}

test "example: an extension uses the cores of a job that is done in that second" with scenarios {
  input = "cores 4\njob a 0 2 10 15\njob b 0 2 20 6\njob c 1 2 5 5\nextend 6 a 20\n"
  output = """
    a promised=0 start=0 end=15 wait=0 displaced=0 status=done
    b promised=0 start=0 end=6 wait=0 displaced=0 status=done
    c promised=10 start=6 end=11 wait=5 displaced=0 status=done
    total jobs=3 makespan=15 mean_wait=1.67 utilization=86.67 lost=0
    """

  expect run("", input) == success(output)
}

test "example: an outage in an extension's second can kill another job" with scenarios {
  input = "cores 4\njob a 0 2 10 15\njob b 1 2 100 100\nfail 10 2 5\nextend 10 a 11\n"
  output = """
    a promised=0 start=0 end=11 wait=0 displaced=0 status=timeout
    b promised=1 start=11 end=111 wait=10 displaced=1 status=done
    total jobs=2 makespan=111 mean_wait=5.00 utilization=50.00 lost=18
    """

  expect run("", input) == success(output)
}

test "example: a job that fits between no windows moves up after a shortening or a release"
    with scenarios {
  input = """
    cores 4
    window m 0 10 4 2
    window n 0 20 4 2
    window o 0 30 4 2
    job a 1 1 10 3
    job b 2 1 10 3
    job c 3 4 6 2
    job d 4 1 19 3
    shorten 6 b 8
    release 14 n
    """

  output = """
    a promised=32 start=14 end=17 wait=13 displaced=0 status=done
    b promised=32 start=12 end=15 wait=10 displaced=0 status=done
    c promised=3 start=3 end=5 wait=0 displaced=0 status=done
    d promised=32 start=32 end=35 wait=28 displaced=0 status=done
    m window start=10 end=12 late=0 status=done
    n window status=cancelled
    o window start=30 end=32 late=0 status=done
    total jobs=4 makespan=34 mean_wait=12.75 utilization=12.50 lost=0
    """

  expect run("", input) == success(output)
}

test "example: extensions that compete for a spare core get it in input order" with scenarios {
  input = """
    cores 3
    job a 0 1 5 12
    job b 0 1 5 12
    window m 1 8 2 2
    extend 3 b 20
    extend 3 a 20
    """

  output = """
    a promised=0 start=0 end=8 wait=0 displaced=0 status=timeout
    b promised=0 start=0 end=12 wait=0 displaced=0 status=done
    m window start=8 end=10 late=0 status=done
    total jobs=2 makespan=12 mean_wait=0.00 utilization=55.56 lost=0
    """

  expect run("", input) == success(output)
}

test "example: a window stops an extension, even if an outage delays it in that second"
    with scenarios {
  input =
    "cores 4\njob a 0 2 10 15\njob b 0 1 30 30\nwindow m 1 10 3 5\nfail 6 1 20\nextend 6 a 20\n"
  output = """
    a promised=0 start=0 end=10 wait=0 displaced=0 status=timeout
    b promised=0 start=0 end=30 wait=0 displaced=0 status=done
    m window start=26 end=31 late=16 status=done
    total jobs=2 makespan=30 mean_wait=0.00 utilization=41.67 lost=0
    """

  expect run("", input) == success(output)
}

test "example: a job moves up into the time that a delayed window leaves" with scenarios {
  input = """
    cores 4
    job a 0 2 30 30
    window m 0 8 2 2
    window n 0 16 2 2
    job b 1 1 9 9
    fail 4 1 10
    """

  output = """
    a running 0 30
    b running 4 13
    m booked 14 16
    n booked 16 18
    """

  expect run("--plan 4", input) == success(output)
}

test "example: no kill is undone, even if the job can start again at once" with scenarios {
  input = "cores 4\njob a 0 3 9 9\njob b 1 1 9 9\nfail 3 2 2\n"
  output = """
    a promised=0 start=5 end=14 wait=5 displaced=1 status=done
    b promised=1 start=3 end=12 wait=2 displaced=1 status=done
    total jobs=2 makespan=14 mean_wait=3.50 utilization=64.29 lost=11
    """

  expect run("", input) == success(output)
}

test "example: a file with CRLFs, comments, padding and IDs that differ only in case"
    with scenarios {
  input = "# night shift\r\n\tcores  002 \r\n\r\n"
    + "job a 2 2 10 10 # trimmed\r\njob A 2 1 3 3\r\nshorten 0 a 4"

  expect run("w.txt --plan 02", input) == success("a running 2 6\nA queued 6 9")
}

test "example: windows overlap on a machine with no jobs, and one is released" with scenarios {
  input = "cores 2\nwindow m 1 3 2 5\nwindow n 1 3 2 5\nrelease 4 n\n"
  output = """
    m window start=3 end=8 late=0 status=done
    n window start=3 end=4 late=0 status=released
    total jobs=0 makespan=0 mean_wait=0.00 utilization=0.00 lost=0
    """

  expect run("", input) == success(output)
}
