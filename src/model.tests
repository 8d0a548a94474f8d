// A model of the spec. It's written from the spec's words, calls nothing of the program's, and
// takes none of its shortcuts: it lifts every reservation for every outage and new window, and
// rebooks the windows and compresses in every step.

// For times too large to step through, the model can go straight to the next second at which a
// record, a start or an end is due, and look for a fit only where the load changes.
pub type Pace = every_second | skipping

pub type Record =
  | job(id: Text, submit: Int, cores: Int, estimate: Int, runtime: Int)
  | shorten(time: Int, id: Text, estimate: Int)
  | extend(time: Int, id: Text, estimate: Int)
  | outage(time: Int, cores: Int, duration: Int)
  | window(id: Text, time: Int, start: Int, cores: Int, duration: Int)
  | release(time: Int, id: Text)

type State = future | queued | running | done | timeout

type Job {
  id: Text,
  submit: Int,
  cores: Int,
  estimate: Int,
  runtime: Int,
  state: State = :future,
  has_hold: Bool = false,
  start: Int = 0,
  end: Int = 0,
  promised: Int = 0,
  displaced: Int = 0,
}

type WindowState = unknown | lifted | booked | open | done | released | cancelled

type Window {
  id: Text,
  time: Int,
  earliest: Int,
  cores: Int,
  duration: Int,
  state: WindowState = :unknown,
  start: Int,
  end: Int = 0,
}

pub type Model {
  pace: Pace,
  cores: Int,
  records: List<Record>,
  jobs: List<Job>,
  windows: List<Window>,
  known_outages: List<(Int, Int)> = [],  // The cores and end of each.
  pub readonly now: Int = -1,
  lost: Int = 0,
}

pub fn Model.new(pace: Pace, cores: Int, records: [Record]) -> Model {
  var jobs = List<Job>(), windows = List<Window>()
  for record in records {
    if record is :job(id, submit, size, estimate, runtime) {
      jobs.push(Job { id, submit, cores: size, estimate, runtime })
    } else if record is :window(id, time, start, size, duration) {
      windows.push(Window { id, time, earliest: start, cores: size, duration, start })
    }
  }

  Model { pace, cores, records, jobs, windows }
}

pub fn Model.is_finished(self) -> Bool {
  @jobs.all(job => job.state is :done | :timeout)
    and @windows.all(window => window.state is :done | :released | :cancelled)
}

// For a second from the current one on.
pub fn Model.capacity(self, second: Int) -> Int {
  var left = @cores - @known_outages.sum(((cores, end)) => if second < end { cores } else { 0 })
  for window in @windows {
    if window.state is :booked | :open and window.start <= second < window.start + window.duration {
      left -= window.cores
    }
  }

  max(0, left)
}

fn Model.fits(self, index: Int, start: Int) -> Bool {
  for second in start..start + @jobs[index].estimate {
    if not @fits_at(index, second) { return false }
  }

  true
}

fn Model.fits_at(self, index: Int, second: Int) -> Bool {
  var used = @jobs[index].cores
  for at, other in @jobs {
    if at != index and other.has_hold and other.start <= second < other.start + other.estimate {
      used += other.cores
    }
  }

  used <= @capacity(second)
}

fn Model.reserve(edit self, index: Int) {
  @jobs[index].start = @first_fit(index, @now)
  @jobs[index].has_hold = true
}

fn Model.first_fit(self, index: Int, earliest: Int) -> Int {
  if @pace is :skipping { return @first_fit_by_changes(index, earliest) }

  var start = earliest
  while not @fits(index, start) { start += 1 }
  start
}

fn Model.first_fit_by_changes(self, index: Int, earliest: Int) -> Int {
  var changes = List<(Int, Int)>()  // A time, and the cores that are taken or given back then.
  for (cores, end) in @known_outages { changes.extend([(0, cores), (end, -cores)]) }
  for window in @windows {
    if window.state is :booked | :open {
      changes.extend([
        (window.start, window.cores),
        (window.start + window.duration, -window.cores),
      ])
    }
  }

  for at, other in @jobs {
    if at != index and other.has_hold {
      changes.extend([(other.start, other.cores), (other.start + other.estimate, -other.cores)])
    }
  }

  changes.sort_by_int(change => change.0)
  var start = earliest, taken = 0, since = 0
  for (time, cores) in changes {
    is_in_the_way = max(since, start) < min(time, start + @jobs[index].estimate)
    if is_in_the_way and taken + @jobs[index].cores > @cores { start = time }
    taken += cores
    since = time
  }

  start
}

// The second that the next step is for.
pub fn Model.next_second(self) -> Int {
  if @pace is :every_second { return @now + 1 }

  var due = @known_outages.map(((_, end)) => end)
  for record in @records {
    due.push(match record {
      :job(_, time, _, _, _) | :shorten(time, _, _) | :outage(time, _, _) => time
      :window(_, time, _, _, _) | :release(time, _) | :extend(time, _, _) => time
    })
  }

  for window in @windows {
    if window.state is :booked | :open {
      due.extend([window.start, window.start + window.duration])
    }
  }

  for job in @jobs {
    if job.has_hold {
      due.extend([job.start, job.start + min(job.runtime, job.estimate)])
    }
  }

  due.filter(time => time > @now).min() else panic("an unfinished job or window has something due")
}

fn Model.in_queue_order(self, state: State) -> List<Int> {
  List
    .filled_by(@jobs.size, index => index)
    .filter(index => @jobs[index].state == state)
    .sorted_by(index => (@jobs[index].submit, index))
}

pub fn Model.step(edit self) {
  @now = @next_second()
  @shorten()
  @release()
  @extend()
  @end()
  @finish_step()
}

// A step without R21, in which every extension is granted in full. Returns false if that takes a
// booked window's or a reservation's cores.
pub fn Model.step_without_limit(edit self) -> Bool {
  @now = @next_second()
  @shorten()
  @release()
  @extend_in_full()
  @end()
  keeps_windows =
    @windows.all(window => window.state is not :booked or @first_clash(window) is none)
  keeps_reservations = @in_queue_order(:queued).all(index => @fits(index, @jobs[index].start))
  @finish_step()
  keeps_windows and keeps_reservations
}

// From R8 on.
fn Model.finish_step(edit self) {
  has_new_outage = @learn_outages()
  for edit window in @windows {
    if window.state is :booked { window.state = :lifted }  // Before R8, which doesn't count them.
  }

  @kill()
  has_new_window = @book()
  if has_new_outage or has_new_window { @repair() }
  @compress()
  @submit()
  for index in @in_queue_order(:queued) {
    if @jobs[index].start == @now { @jobs[index].state = :running }
  }

  for edit window in @windows {
    if window.state is :booked and window.start == @now { window.state = :open }
  }
}

fn Model.release(edit self) {
  for edit window in @windows {
    if window.state is :open and @now - window.start >= window.duration {
      window.state = :done
      window.end = @now
    }
  }

  for record in @records {
    if record is :release(time, id) and time == @now {
      for edit window in @windows {
        if window.id == id and window.state is :unknown | :booked | :open {
          window.state = if window.state is :open { :released } else { :cancelled }
          window.end = @now
        }
      }
    }
  }
}

// Returns whether a window was booked for the first time.
fn Model.book(edit self) -> Bool {
  var has_new_window = false
  order = List.filled_by(@windows.size, at => at).sorted_by(at => (@windows[at].time, at))
  for index in order {
    is_new = @windows[index].state is :unknown and @windows[index].time == @now
    if is_new { has_new_window = true }
    if is_new or @windows[index].state is :lifted {
      @windows[index].state = :booked
      while @first_clash(@windows[index]) is some(second) {
        @windows[index].start = if @pace is :skipping {
          @next_change(second)
        } else {
          @windows[index].start + 1
        }
      }
    }
  }

  has_new_window
}

// The first second of a booked window at which the running jobs' holds are over capacity.
fn Model.first_clash(self, window: Window) -> Int? {
  running = @jobs.filter(job => job.state is :running)
  var second = window.start
  while second < window.start + window.duration {
    used = running.sum(job => if second < job.start + job.estimate { job.cores } else { 0 })
    if used > @capacity(second) { return second }
    second = if @pace is :skipping { @next_change(second) } else { second + 1 }
  }

  none
}

// The next second at which an outage, a window or a job's hold may begin or end. If there's none,
// it's later than any that matters.
fn Model.next_change(self, second: Int) -> Int {
  times = @known_outages.map(((_, end)) => end)
    + @windows.flat_map(window => [window.start, window.start + window.duration])
    + @jobs.flat_map(job => [job.start, job.start + job.estimate])

  times.filter(time => time > second).min() else Int.max_value()
}

fn Model.shorten(edit self) {
  for record in @records {
    if record is :shorten(time, id, estimate) and time == @now {
      for edit job in @jobs {
        if job.id == id { job.estimate = min(job.estimate, estimate) }
      }
    }
  }
}

fn Model.extend(edit self) {
  if @extensions().is_empty() { return }

  for edit job in @jobs {
    if job.state is :running and @now - job.start >= job.runtime { job.has_hold = false }
  }

  for (index, estimate) in @extensions() {
    job = copy @jobs[index]
    end = @room_until(index, max(job.start + job.estimate, @now), job.start + estimate)
    @jobs[index].estimate = max(job.estimate, end - job.start)
  }
}

fn Model.extend_in_full(edit self) {
  for (index, estimate) in @extensions() {
    @jobs[index].estimate = max(@jobs[index].estimate, estimate)
  }
}

// The running job and the new estimate of each of this second's extensions.
fn Model.extensions(self) -> List<(Int, Int)> {
  @records.filter_map(record => {
    :extend(time, id, estimate) = record else return none
    if time != @now { return none }
    (try @jobs.find_where(job => job.id == id and job.state is :running), estimate)
  })
}

// The first second of start..end at which a job doesn't fit beside the other holds, or else `end`.
fn Model.room_until(self, index: Int, start: Int, end: Int) -> Int {
  var second = start
  while second < end and @fits_at(index, second) {
    second = if @pace is :skipping { @next_change(second) } else { second + 1 }
  }

  min(second, end)
}

fn Model.end(edit self) {
  for edit job in @jobs {
    elapsed = @now - job.start
    if job.state is :running and (elapsed >= job.runtime or elapsed >= job.estimate) {
      job.state = if elapsed >= job.runtime { :done } else { :timeout }
      job.end = @now
      job.has_hold = false
    }
  }
}

fn Model.learn_outages(edit self) -> Bool {
  known = @known_outages.size
  for record in @records {
    if record is :outage(time, cores, duration) and time == @now {
      @known_outages.push((cores, time + duration))
    }
  }

  @known_outages.size > known
}

fn Model.kill(edit self) {
  loop {
    running = @in_queue_order(:running)
    if running.sum(index => @jobs[index].cores) <= @capacity(@now) { return }

    var latest = running[0]
    for index in running {
      if @jobs[index].start >= @jobs[latest].start { latest = index }
    }

    @lost += @jobs[latest].cores * (@now - @jobs[latest].start)
    @jobs[latest].state = :queued
    @jobs[latest].has_hold = false
  }
}

fn Model.repair(edit self) {
  queue = @in_queue_order(:queued)
  lifted = queue.filter(index => @jobs[index].has_hold)
  for index in lifted { @jobs[index].has_hold = false }
  for index in lifted {
    @jobs[index].has_hold = @first_fit(index, @jobs[index].start) == @jobs[index].start
  }

  for index in queue {
    if not @jobs[index].has_hold {
      @reserve(index)
      @jobs[index].displaced += 1
    }
  }
}

fn Model.compress(edit self) {
  loop {
    before = @jobs.map(job => job.start)
    for index in @in_queue_order(:queued) { @reserve(index) }
    if @jobs.map(job => job.start) == before { return }
  }
}

fn Model.submit(edit self) {
  for index in 0..@jobs.size {
    if @jobs[index].submit == @now {
      @reserve(index)
      @jobs[index].state = :queued
      @jobs[index].promised = @jobs[index].start
    }
  }
}

pub fn Model.plan(self) -> Text {
  jobs = @jobs
    .filter(job => job.state is :running | :queued)
    .map(job => "{job.id} {job.state.name} {job.start} {job.start + job.estimate}\n")

  windows = @windows
    .filter(window => window.state is :booked | :open)
    .map(
      window => "{window.id} {window.state.name} {window.start} {window.start + window.duration}\n"
    )

  (jobs + windows).join("")
}

pub fn Model.report(self) -> Text {
  var text = ""
  for job in @jobs {
    text.add("{job.id} promised={job.promised} start={job.start} end={job.end}")
    text.add(" wait={job.start - job.submit} displaced={job.displaced} status={job.state.name}\n")
  }

  for window in @windows {
    text.add("{window.id} window")
    if window.state is not :cancelled {
      text.add(" start={window.start} end={window.end} late={window.start - window.earliest}")
    }

    text.add(" status={window.state.name}\n")
  }

  span = (@jobs.map(job => job.end).max() else 0) - (@jobs.map(job => job.submit).min() else 0)
  mean_wait = rounded(@jobs.sum(job => job.start - job.submit), @jobs.size)
  used = rounded(100 * @jobs.sum(job => job.cores * (job.end - job.start)), @cores * span)
  text.add("total jobs={@jobs.size} makespan={span} mean_wait={mean_wait}")
  text + " utilization={used} lost={@lost}\n"
}

fn rounded(top: i128, bottom: i128) -> Text {
  if bottom == 0 { return "0.00" }
  thousandths = Int(1000 * top / bottom)
  hundredths = thousandths / 10 + Int(thousandths % 10 >= 5)
  "{hundredths / 100}.{hundredths / 10 % 10}{hundredths % 10}"
}
