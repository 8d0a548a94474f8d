// The two kinds of output, and the totals of R14.
import ./maintenance { WindowOutcome }
import ./simulator { Outcome, Placement, Replay }

pub fn replay_text(replay: Replay, cores: Int) -> Text {
  var text = ""
  for outcome in replay.outcomes {
    run = outcome.run
    text.add("{outcome.job.id} promised={outcome.promised} start={run.start} end={run.end} ")
    text.add("wait={wait(outcome)} displaced={outcome.displaced} status={run.status.name}\n")
  }

  for outcome in replay.windows { text.add(window_line(outcome)) }
  text + summary(replay, cores)
}

fn window_line(outcome: WindowOutcome) -> Text {
  window = outcome.window
  span = outcome.span else return "{window.id} window status=cancelled\n"
  late = span.start - window.start
  status = if span.end < span.start + window.duration { "released" } else { "done" }
  "{window.id} window start={span.start} end={span.end} late={late} status={status}\n"
}

pub fn plan_text(placements: [Placement]) -> Text {
  var text = ""
  for placement in placements {
    text.add("{placement.id} {placement.stage.name} {placement.hold.start} {placement.hold.end}\n")
  }

  text
}

fn wait(outcome: Outcome) -> Int { outcome.run.start - outcome.job.submit }

fn summary(replay: Replay, cores: Int) -> Text {
  outcomes = replay.outcomes
  [first, ..] =
    outcomes else return "total jobs=0 makespan=0 mean_wait=0.00 utilization=0.00 lost=0\n"

  var first_submit = first.job.submit, last_end = first.run.end, waited = i128(0), work = i128(0)
  for outcome in outcomes {
    first_submit = min(first_submit, outcome.job.submit)
    last_end = max(last_end, outcome.run.end)
    waited += wait(outcome)
    work += outcome.job.cores * (outcome.run.end - outcome.run.start)
  }

  makespan = last_end - first_submit
  mean_wait = two_decimals(waited, outcomes.size)
  utilization = two_decimals(100 * work, i128(cores) * makespan)
  "total jobs={outcomes.size} makespan={makespan} mean_wait={mean_wait} "
    + "utilization={utilization} lost={replay.lost}\n"
}

fn two_decimals(numerator: i128, denominator: i128) -> Text {
  hundredths = Int(rounded_hundredths(numerator, denominator))
  "{hundredths / 100}.{(hundredths % 100).zero_pad(2)}"
}

fn rounded_hundredths(numerator: i128, denominator: i128) -> i128 {
  require numerator >= 0, denominator > 0

  // R15: the exact value is at most half a hundredth below the result, or less than that above it.
  claim (2 * result - 1) * denominator <= 200 * numerator < (2 * result + 1) * denominator

  (200 * numerator + denominator) / (2 * denominator)
}

expect two_decimals(25, 8) == "3.13"
expect two_decimals(1, 201) == "0.00"
expect two_decimals(1999, 200) == "10.00"
expect two_decimals(100 * i128(1_000_000_000_000_000_000), 1_000_000_000_000_000_000) == "100.00"
