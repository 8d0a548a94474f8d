// backfill [--plan T] [FILE]
import io
import system
import ./report
import ./simulator
import ./workload { Time }

// With no file, the input is standard input.
type Options { plan_time: Time?, file: Path?, file_name: Text }

// Returns none for a usage error. std/cli would accept forms that the spec doesn't have, such as
// `--help`, `--plan=3` and `--plan +3`.
fn read_options() -> Options? {
  var options = Options { plan_time: none, file: none, file_name: "-" }
  var expects_time = false, has_operand = false
  for argument in Env.args() {
    if expects_time {
      options.plan_time = try Time.of(try argument.parse_digits(10))
      expects_time = false
    } else if argument == "--plan" and options.plan_time is none {
      expects_time = true
    } else if has_operand or (argument.starts_with("-") and argument != "-") {
      return none
    } else {
      has_operand = true
      options.file_name = "{argument}"
      if argument != "-" { options.file = "{argument}" }
    }
  }

  if expects_time { none } else { options }
}

// `unquoted_line` escapes every control character but a tab.
fn report_error(exit_code: u8, message: Str) -> u8 {
  io.report(exit_code, "error: {system.unquoted_line(message.replace("\t", `\x09`))}")
}

fn main() -> u8 {
  // A faulty input gets one error, and no output.
  claim never uses Stdout except [io.write_stdout]
  claim never uses Log except [report_error]
  claim before io.write_stdout(_) { workload.parse returned _ and not report_error called }
  claim report_error.calls.size == (if result == 0 { 0 } else { 1 })
  claim if workload.parse failed _ { result == 1 }
  claim if result == 0 { io.write_stdout returned _ }

  options = read_options() else return report_error(2, "usage")
  bytes = io.reader_or_stdin(options.file).read_all() catch _ {
    return report_error(3, "cannot read {options.file_name}")
  }

  input = workload.parse(bytes) catch e { return report_error(1, e.message()) }
  output = if options.plan_time is some(time) {
    report.plan_text(simulator.plan_at(input, time))
  } else {
    report.replay_text(simulator.replay(input), input.cores)
  }

  // The buffered ways to print would end the program silently if the reader had gone.
  io.write_stdout(output) catch _ { return report_error(3, "cannot write output") }
  0
}
