// The input: its records, their limits and their faults.

const max_records = 100_000

pub type Time = Int where 0 <= it <= 4_000_000_000
pub type Seconds = Int where 1 <= it <= 10_000_000
pub type Cores = Int where 1 <= it <= 1_000_000

pub data Job { id: Text, submit: Time, cores: Cores, estimate: Seconds, runtime: Seconds }
pub data NewEstimate { time: Time, job_index: Size, estimate: Seconds }
pub data Outage { time: Time, cores: Cores, duration: Seconds }

pub data Window { id: Text, time: Time, start: Time, cores: Cores, duration: Seconds }
  where time <= start

pub data Release { time: Time, window_index: Size }

// Each list is in input order.
pub data Workload {
  cores: Cores,
  jobs: List<Job> = [],
  shortenings: List<NewEstimate> = [],
  extensions: List<NewEstimate> = [],
  outages: List<Outage> = [],
  windows: List<Window> = [],
  releases: List<Release> = [],
}

// What the simulator needs, beyond the ranges of the types.
pub spec fn Workload.is_runnable(self) -> Bool {
  (every job in @jobs { job.cores <= @cores })
    and (every outage in @outages { outage.cores <= @cores })
    and (every window in @windows { window.cores <= @cores })
    and (every release in @releases { release.window_index < @windows.size })
    and (every extension in @extensions { extension.job_index < @jobs.size })
    and every shortening in @shortenings { shortening.job_index < @jobs.size }
}

pub table Fault  | word: Str {
  syntax         | "syntax"
  missing_cores  | "missing-cores"
  range          | "range"
  duplicate      | "duplicate"
  unknown_job    | "unknown-job"
  unknown_window | "unknown-window"
}

// An input with no records has no line to blame.
pub data InvalidInput { line: Int?, fault: Fault }

pub fn InvalidInput.message(self) -> Text {
  if @line is some(number) { "line {number}: {@fault.word}" } else { @fault.word }
}

// A record that is well formed, but whose numbers may be out of range.
type Record =
  | cores(count: Int)
  | job(id: Text, submit: Int, cores: Int, estimate: Int, runtime: Int)
  | shorten(time: Int, id: Text, estimate: Int)
  | extend(time: Int, id: Text, estimate: Int)
  | outage(time: Int, cores: Int, duration: Int)
  | window(id: Text, time: Int, start: Int, cores: Int, duration: Int)
  | release(time: Int, id: Text)

// What an ID names, by its index in the workload.
type Named = job(Size) | window(Size)

spec fn Workload.has(self, named: Named) -> Bool {
  match named {
    :job(index) => index < @jobs.size
    :window(index) => index < @windows.size
  }
}

type Parser { workload: Workload? = none, ids: Map<Text, Named> = Map(), records: Int = 0 }
  claim if @workload is some(workload) {
    workload.is_runnable() and every _, named in @ids { workload.has(named) }
  } else {
    @ids.is_empty()
  }

pub fn parse(input: [u8]) -> Workload {
  claim if succeeds { result.is_runnable() }

  var parser = Parser {}, rest = input, number = 0
  while not rest.is_empty() {
    number += 1
    (line, after) = cut_line(rest)
    parser.add_line(line) catch fault { fail InvalidInput { line: number, fault } }
    rest = after
  }

  parser.workload else fail InvalidInput { line: none, fault: :missing_cores }
}

// Returns the first line without its LF or CRLF, and all that follows it.
fn cut_line(input: [u8]) -> ([u8], [u8]) {
  (line, some(rest)) = input.cut('\n') else return (input, input[input.size..])
  (line.strip_suffix("\r") else line, rest)
}

// The checks are in the order in which the spec ranks their faults.
fn Parser.add_line(edit self, line: [u8]) {
  fields = fields_of(line)
  if fields.is_empty() { return }

  record = parse_record(fields) else fail Fault.syntax
  @records += 1
  edit workload = @workload else {
    :cores(count) = record else fail Fault.missing_cores
    @workload = Workload { cores: to_cores(count) }
    return
  }

  if @records > max_records { fail Fault.range }
  match record {
    :cores(count) => {
      _ = to_cores(count)
      fail Fault.duplicate
    }
    :job(id, submit, cores, estimate, runtime) => {
      job = Job {
        id,
        submit: to_time(submit),
        cores: workload.to_share(cores),
        estimate: to_seconds(estimate),
        runtime: to_seconds(runtime),
      }

      if @ids.has(id) { fail Fault.duplicate }
      @ids[id] = :job(workload.jobs.size)
      workload.jobs.push(job)
    }
    :shorten(time, id, estimate) =>
      workload.shortenings.push(to_new_estimate(time, @ids.get(id), estimate))
    :extend(time, id, estimate) =>
      workload.extensions.push(to_new_estimate(time, @ids.get(id), estimate))
    :outage(time, cores, duration) => workload.outages.push(Outage {
      time: to_time(time),
      cores: workload.to_share(cores),
      duration: to_seconds(duration),
    })
    :window(id, time, start, cores, duration) => {
      if start < time { fail Fault.range }
      window = Window {
        id,
        time: to_time(time),
        start: to_time(start),
        cores: workload.to_share(cores),
        duration: to_seconds(duration),
      }

      if @ids.has(id) { fail Fault.duplicate }
      @ids[id] = :window(workload.windows.size)
      workload.windows.push(window)
    }
    :release(time, id) => workload.releases.push(Release {
      time: to_time(time),
      window_index: if @ids.get(id) is some(:window(index)) {
        index
      } else {
        fail Fault.unknown_window
      },
    })
  }
}

const blanks = ascii_set(" \t")

fn fields_of(line: [u8]) -> List<[u8]> {
  (content, _) = line.cut('#')
  content.split_in(blanks).filter(field => not field.is_empty())
}

fn parse_record(fields: [[u8]]) -> Record? {
  match fields {
    ["cores", count] => :cores(try parse_number(count))
    ["job", id, submit, cores, estimate, runtime] => :job(
      try parse_id(id),
      try parse_number(submit),
      try parse_number(cores),
      try parse_number(estimate),
      try parse_number(runtime),
    )
    ["shorten", time, id, estimate] =>
      :shorten(try parse_number(time), try parse_id(id), try parse_number(estimate))
    ["extend", time, id, estimate] =>
      :extend(try parse_number(time), try parse_id(id), try parse_number(estimate))
    ["fail", time, cores, duration] =>
      :outage(try parse_number(time), try parse_number(cores), try parse_number(duration))
    ["window", id, time, start, cores, duration] => :window(
      try parse_id(id),
      try parse_number(time),
      try parse_number(start),
      try parse_number(cores),
      try parse_number(duration),
    )
    ["release", time, id] => :release(try parse_number(time), try parse_id(id))
    else => none
  }
}

// A number too long for an Int is still well formed. It's read as one that is past every limit.
fn parse_number(field: [u8]) -> Int? { try field.parse_size_clamped() }

fn parse_id(field: [u8]) -> Str? {
  is_id = field.size <= 64 and field.all(c => c.is_letter() or c.is_digit() or c is '_' | '-' | '.')
  if is_id { field.utf8() } else { none }
}

fn to_time(number: Int) -> Time { Time.of(number) else fail Fault.range }
fn to_seconds(number: Int) -> Seconds { Seconds.of(number) else fail Fault.range }
fn to_cores(number: Int) -> Cores { Cores.of(number) else fail Fault.range }

fn to_new_estimate(time: Int, named: Named?, estimate: Int) -> NewEstimate {
  NewEstimate {
    time: to_time(time),
    estimate: to_seconds(estimate),
    job_index: if named is some(:job(index)) { index } else { fail Fault.unknown_job },
  }
}

// A count of this machine's cores.
fn Workload.to_share(self, number: Int) -> Cores {
  if number > @cores { fail Fault.range }
  to_cores(number)
}
