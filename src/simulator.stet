// Replays a workload by R4 to R13 and R16 to R21, visiting only the seconds at which something
// happens.
part repair, proofs/repair

import ./agenda { Agenda, no_time }
import ./maintenance { Calendar, WindowOutcome }
import ./plan {
  Plan, Reservation, Span, failed, fits_until_horizon, held, is_in_queue_order, is_part_of,
  keeps_holds_after, late_reservations_can_stay, repair_frees_enough,
}
import ./running { Running }
import ./workload { Job, Outage, NewEstimate, Workload }

pub type Status = done | timeout

// A job's final run.
pub data Run { start: Int, end: Int, status: Status }

pub data Outcome { job: Job, promised: Int, displaced: Int, run: Run }

// The outcomes are in input order. `lost` is the core-seconds of the runs that were killed.
pub data Replay { outcomes: List<Outcome>, windows: List<WindowOutcome>, lost: Int }

pub type Stage = queued | running | booked | open

pub data Placement { id: Text, stage: Stage, hold: Span }

pub fn replay(input: Workload) -> Replay {
  claim result.outcomes.size == input.jobs.size
  claim every index, outcome in result.outcomes { outcome.job == input.jobs[index] }

  // P4.
  claim every outcome in result.outcomes {
    if outcome.displaced == 0 { outcome.job.submit <= outcome.run.start <= outcome.promised }
  }

  // So P4 can't be met by calling every job displaced.
  claim if input.outages.is_empty() and input.windows.is_empty() {
    every outcome in result.outcomes { outcome.displaced == 0 }
  }

  // P8: a window never opens before START. It's open for no longer than its DURATION.
  claim result.windows.size == input.windows.size
  claim every index, outcome in result.windows {
    window = input.windows[index]
    outcome.window == window
      and if outcome.span is some(span) {
        span.start >= window.start
          and span.end <= span.start + window.duration
          and span.cores == window.cores
      }
  }

  var simulator = Simulator(input)
  while simulator.next_event() is some(now) {
    invariant if input.outages.is_empty() and input.windows.is_empty() {
      simulator.outages.is_empty() and every progress in simulator.jobs { progress.displaced == 0 }
    }

    // The capacity that each step keeps within (P5) is the workload's.
    invariant simulator.has_machine_of(input) and simulator.calendar.is_for(input.windows)

    simulator.step(now)
  }

  Replay {
    outcomes: simulator.ranks.map(rank => simulator.jobs[rank].outcome()),
    windows: simulator.calendar.outcomes(simulator.plan),
    lost: simulator.lost,
  }
}

// Returns the jobs that are running or queued after the second `time`, and then the windows that
// are booked or open, each in input order.
pub fn plan_at(input: Workload, time: Int) -> List<Placement> {
  var simulator = Simulator(input)
  simulator.run_through(time)
  simulator.placements(time)
}

type State = not_submitted | queued | running | ended(Run)

type Progress {
  job: Job,
  estimate: Int,
  state: State = :not_submitted,
  promised: Int? = none,
  displaced: Int = 0,
}

fn Progress.outcome(self) -> Outcome {
  claim @promised == result.promised and @displaced == result.displaced
  claim @state == :ended(result.run)

  :ended(run) = @state else panic("every job has ended once there are no more events")
  promised = @promised else panic("a job that has ended was submitted")
  Outcome { job: @job, promised, displaced: @displaced, run }
}

type Simulator {
  jobs: List<Progress>,            // By rank, which is a job's place in queue order.
  ranks: List<Int>,                // In input order.
  shortenings: List<NewEstimate>,  // Those still to come, with the next one last.
  extensions: List<NewEstimate>,   // Likewise.
  outages: List<Outage>,           // Likewise.
  calendar: Calendar,
  plan: Plan,
  running: Running,
  starts: Agenda,  // When each reservation starts, unless it's in `due`.
  // The jobs that have just reserved this very second. They can't move before R12 starts them, and
  // a trip through `starts` would slow a replay by up to a fifth.
  due: List<Int> = [],
  now: Int = -1,       // The second of the latest step.
  submitted: Int = 0,  // The jobs below this rank have been submitted.
  lost: Int = 0,
}
  claim @plan.holds.size == @jobs.size == @starts.times.size and @plan.now == @now
  claim @calendar.describes(@plan.windows, @now)

  // R2: the plan knows of no outage before it begins.
  claim every outage in @plan.outages { outage.start <= @now }

  // R3: a hold is for its job's cores and current estimate. It's also listed where the steps look
  // for it, so no compression, repair or kill overlooks it.
  claim every rank, hold in @plan.holds {
    if hold is some(span) {
      @jobs[rank].is_size_of(span)
        and if @jobs[rank].state is :running {
          span.start <= @now and @running.has(rank, span)
        } else {
          @jobs[rank].state is :queued
            and (@starts.times[rank] == span.start or (span.start == @now and @due.has(rank)))
        }
    }
  }

  // P4, for the jobs that have a hold and those that have ended.
  claim every rank, hold in @plan.holds {
    if hold is some(span) { @jobs[rank].may_start_at(span.start, @now) }
  }

  claim every rank, progress in @jobs {
    progress.displaced >= 0
      and (rank < @submitted or progress.promised is none)
      and if progress.state is :ended(run) { progress.may_start_at(run.start, @now) }
  }

// P5: the running and reserved jobs are within capacity, now and at every later second.
spec fn Simulator.is_within_capacity(self) -> Bool { @plan.is_within_capacity_from(@now) }

// R2: the capacity is the workload's. The plan has N, and each outage counts once, either in the
// plan or among those still to come.
spec fn Simulator.has_machine_of(self, input: Workload) -> Bool {
  @plan.cores == input.cores
    and every time: Int { @cores_out(time) == cores_out(input.outages, time) }
}

spec fn Simulator.cores_out(self, time: Int) -> Int {
  failed(@plan.outages, time) + cores_out(@outages, time)
}

spec fn cores_out(outages: [Outage], time: Int) -> Int {
  outages.sum(outage => if 0 <= time - outage.time < outage.duration { outage.cores } else { 0 })
}

// Whether the plan has every outage that has begun, and the rest are in the order that they begin.
spec fn Simulator.knows_of_begun_outages(self) -> Bool {
  (every outage in @outages { outage.time > @now }) and every late in 0..@outages.size {
    every early in 0..late { @outages[early].time >= @outages[late].time }
  }
}

// Whether this start keeps the job's promise, if it has one that no displacement has excused.
spec fn Progress.may_start_at(self, start: Int, now: Int) -> Bool {
  if @displaced == 0 and @promised is some(promised) {
    @job.submit <= now and @job.submit <= start <= promised
  } else {
    true
  }
}

spec fn Progress.is_size_of(self, hold: Span) -> Bool {
  hold.cores == @job.cores and hold.end == hold.start + @estimate
}

// Whether the same jobs have been submitted as in `before`, with the same promises.
spec fn Simulator.has_promises_of(self, before: Simulator) -> Bool {
  @submitted == before.submitted
    and @jobs.size == before.jobs.size
    and every rank, progress in @jobs { progress.promised == before.jobs[rank].promised }
}

// Whether each job has been displaced as often as in `before`.
spec fn Simulator.has_displacements_of(self, before: Simulator) -> Bool {
  @jobs.size == before.jobs.size
    and every rank, progress in @jobs { progress.displaced == before.jobs[rank].displaced }
}

// When a job that is running or has ended began its run.
spec fn Simulator.run_start(self, rank: Int) -> Int? {
  if not (0 <= rank < @jobs.size == @plan.holds.size) { return none }
  if @jobs[rank].state is :ended(run) { return run.start }
  if @jobs[rank].state is :running { @plan.holds[rank]?.start } else { none }
}

// Whether no job has been killed since `before`: each run that had begun goes on, or has ended.
spec fn Simulator.has_runs_of(self, before: Simulator) -> Bool {
  @lost == before.lost and every rank in 0..before.jobs.size {
    before.run_start(rank) is none or @run_start(rank) == before.run_start(rank)
  }
}

// P9: whether no job is worse off than in `before`. No estimate is lower, and only a running job's
// is higher. A job that isn't done keeps its state and its hold's start.
spec fn Simulator.only_extends(self, before: Simulator) -> Bool {
  @jobs.size == before.jobs.size == @plan.holds.size == before.plan.holds.size
    and every rank, progress in @jobs {
      earlier = before.jobs[rank]
      progress.job == earlier.job
        and progress.estimate >= earlier.estimate
        and (earlier.state is :running or progress == earlier)
        and if before.plan.holds[rank] is some(hold) {
          (earlier.state is :running and @now - hold.start >= earlier.job.runtime)
            or (progress.state == earlier.state
              and @plan.holds[rank] is some(kept)
              and kept.start == hold.start)
        }
    }
}

// Whether each window that is in both plans has the same start in both.
spec fn keeps_starts(after: [Span?], before: [Span?]) -> Bool {
  after.size == before.size and every index, window in before {
    if window is some(span) and after[index] is some(kept) { kept.start == span.start }
  }
}

// Whether no window has moved earlier, and each that opened before `now` still has its start.
spec fn only_delays_unopened(after: [Span?], before: [Span?], now: Int) -> Bool {
  after.size == before.size and every index, window in before {
    if window is some(span) {
      if after[index] is some(kept) {
        kept.start == span.start or now <= span.start < kept.start
      } else {
        now <= span.start
      }
    }
  }
}

// Whether `ranks` leads from each of these jobs to its progress.
spec fn Simulator.has_jobs(self, jobs: [Job]) -> Bool {
  @ranks.size == jobs.size
    and every index, rank in @ranks { 0 <= rank < @jobs.size and @jobs[rank].job == jobs[index] }
}

fn Simulator.new(input: Workload) -> Simulator {
  claim result.has_jobs(input.jobs) and result.calendar.is_for(input.windows)
  claim result.has_machine_of(input) and result.knows_of_begun_outages()
  claim result.outages.size == input.outages.size and result.due.is_empty()
  claim every progress in result.jobs { progress.displaced == 0 }
  claim result.is_within_capacity() and result.plan.is_compressed()

  // R4. The sort is stable, so ties stay in input order.
  order =
    List.filled_by(input.jobs.size, index => index).sorted_by(index => input.jobs[index].submit)
  var ranks = List.filled(order.size, 0)
  prove every index in 0..order.size { order.has(index) }
  for rank, index in order {
    invariant every done in order[..rank] {
      0 <= ranks[done] < order.size and order[ranks[done]] == done
    }

    ranks[index] = rank
  }

  Simulator {
    jobs: order.map(index => Progress {
      job: input.jobs[index],
      estimate: input.jobs[index].estimate,
    }),
    ranks,
    shortenings: input.shortenings.sorted_by(shortening => -shortening.time),
    extensions: input.extensions.sorted_by(extension => extension.time).reversed(),
    outages: input.outages.sorted_by(outage => -outage.time),
    calendar: Calendar(input.windows, input.releases),
    plan: Plan(input.cores, order.size, input.windows.size),
    running: Running(has_windows: not input.windows.is_empty()),
    starts: Agenda(order.size),
  }
}

fn Simulator.next_event(self) -> Int? {
  times: [Int?; 8] = [
    @shortenings.last()?.time,
    @calendar.next_release(),
    @extensions.last()?.time,
    @running.first_to_end().map(end => end.0),
    @outages.last()?.time,
    @calendar.next_announcement(),
    @jobs.get(@submitted)?.job.submit,
    @starts.earliest(),
  ]

  // A loop, since building a list of them for each step slows a replay by up to 3%.
  var next: Int? = none
  for event in times {
    if event is some(time) { next = min(time, next else time) }
  }

  next
}

fn Simulator.run_through(edit self, time: Int) {
  proved require @is_within_capacity() and @plan.is_compressed() and @knows_of_begun_outages()
  proved require @due.is_empty()

  while @next_event() is some(now) and now <= time { @step(now) }
}

// R5.
fn Simulator.step(edit self, now: Int) {
  require now > @now
  proved require @is_within_capacity() and @plan.is_compressed() and @due.is_empty()
  proved require @knows_of_begun_outages() and every outage in @outages { outage.time >= now }
  claim @is_within_capacity() and @plan.is_compressed() and @due.is_empty()
  claim @knows_of_begun_outages() and @plan.cores == old @plan.cores
  claim every time: Int { @cores_out(time) == (old self).cores_out(time) }
  claim @ranks == old @ranks
  claim @jobs.size == old @jobs.size
    and every rank, progress in @jobs { progress.job == (old @jobs)[rank].job }

  // R11: P is set in the step that submits a job, to the start of its hold, and never changes.
  claim @submitted >= old @submitted
  claim every rank, progress in @jobs {
    if old @submitted <= rank < @submitted {
      @plan.holds[rank] is some(hold) and progress.promised == hold.start
    } else {
      progress.promised == (old @jobs)[rank].promised
    }
  }

  // R9: D only rises in a second at which an outage begins or a window is announced.
  claim if every outage in old @outages { outage.time != now } {
    @outages == old @outages
      and ((old @calendar).announces_at(now) or @has_displacements_of(old self))
  }

  // P7: jobs are killed only in a second at which an outage begins.
  claim if every outage in old @outages { outage.time != now } { @has_runs_of(old self) }

  // P9: only a shortening lowers an estimate.
  claim (old @shortenings).last()?.time == now
    or every rank, progress in @jobs { progress.estimate >= (old @jobs)[rank].estimate }

  // P8: a window only moves as an outage begins, only later, and only before it has opened. It only
  // leaves the plan before it has opened, in a second that has a release.
  claim @calendar.follows(old @calendar)
  claim if every outage in old @outages { outage.time != now } {
    keeps_starts(@plan.windows, old @plan.windows)
  }

  claim only_delays_unopened(@plan.windows, old @plan.windows, now)
  claim (old @calendar).next_release() == now or every index, window in old @plan.windows {
    window is none or @plan.windows[index] is not none
  }

  @now = now
  @plan.advance_to(now)
  @shorten_jobs()
  @release_windows()
  spec released = @plan.windows
  @extend_jobs()
  @end_jobs()
  outage_end = @begin_outages()
  unbooked = @announce_windows()
  if outage_end is not none or not unbooked.is_empty() { @repair(outage_end, unbooked) }

  // Only a release and the repair can change a booking.
  prove only_delays_unopened(released, old @plan.windows, now)
  prove only_delays_unopened(@plan.windows, released, now)
  @compress()
  @submit_jobs()
  @start_jobs()
}

// R6.
fn Simulator.shorten_jobs(edit self) {
  claim (old @shortenings).last()?.time == @now or identical(self, old self)
  claim @has_runs_of(old self)
  claim @has_promises_of(old self) and @has_displacements_of(old self)
  claim if (old self).is_within_capacity() { @is_within_capacity() }
  claim if (old @plan).knows_of_freed_time() { @plan.knows_of_freed_time() }

  while @shortenings.last() is some(shortening) and shortening.time == @now {
    @shorten(@ranks[shortening.job_index], shortening.estimate)
    @shortenings.pop()
  }
}

// A running job's end may move into the past, and R7 then ends it in this same second.
fn Simulator.shorten(edit self, rank: Int, estimate: Int) {
  claim @has_runs_of(old self)
  claim if (old self).is_within_capacity() { @is_within_capacity() }
  claim if (old @plan).knows_of_freed_time() { @plan.knows_of_freed_time() }

  if estimate >= @jobs[rank].estimate { return }
  @set_estimate(rank, estimate)
}

// Resizes the job's hold too, whether or not it then fits.
fn Simulator.set_estimate(edit self, rank: Int, estimate: Int) {
  @jobs[rank].estimate = estimate
  hold = @plan.holds[rank] else return
  end = hold.start + estimate
  @plan.set_hold(rank, Span { ..hold, end })
  if @jobs[rank].state is :running { @running.resize(rank, hold, end, @jobs[rank].job.runtime) }
}

// R17.
fn Simulator.release_windows(edit self) {
  claim if (old self).is_within_capacity() { @is_within_capacity() }
  claim if (old @plan).knows_of_freed_time() { @plan.knows_of_freed_time() }

  @calendar.release(edit @plan, @now)
}

// R20.
fn Simulator.extend_jobs(edit self) {
  claim @only_extends(old self)
  claim @has_runs_of(old self)
  claim @has_promises_of(old self) and @has_displacements_of(old self)
  claim if (old @plan).knows_of_freed_time() { @plan.knows_of_freed_time() }

  // P10: every window and reservation stays where it is, and still has its cores.
  claim @plan.has_capacity_of(old @plan)
  claim if (old self).is_within_capacity() { @is_within_capacity() }
  claim every rank, progress in old @jobs {
    progress.state is :running or @plan.holds[rank] == (old @plan.holds)[rank]
  }

  if @extensions.last()?.time != @now { return }

  @end_done_jobs()
  while @extensions.last() is some(extension) and extension.time == @now {
    @extend(@ranks[extension.job_index], extension.estimate)
    @extensions.pop()
  }
}

// R21: gives a running job as much of this estimate as fits beside the plan's other holds.
fn Simulator.extend(edit self, rank: Int, estimate: Int) {
  require 0 <= rank < @jobs.size
  claim @only_extends(old self)
  claim @has_runs_of(old self)
  claim if (old self).is_within_capacity() { @is_within_capacity() }
  claim if (old @plan).knows_of_freed_time() { @plan.knows_of_freed_time() }
  claim @plan.holds == (old @plan.holds).with_item_at(rank, @plan.holds[rank])

  // The job gets no more than it asks for, and only less if that's in the past, or if its next
  // second has no room for it.
  claim @jobs[rank].estimate <= max((old @jobs)[rank].estimate, estimate)
  claim if @jobs[rank].state is :running and @plan.holds[rank] is some(hold) {
    hold.start + estimate <= max(hold.end, @now)
      or hold.cores + held(@plan.holds, hold.end) > @plan.capacity(hold.end)
  }

  added = @added_time(rank, estimate) else return
  @set_estimate(rank, @plan.room_until(added) - @plan.hold(rank).start)
}

// What this estimate would add to a running job's hold, from now on.
fn Simulator.added_time(self, rank: Int, estimate: Int) -> Span? {
  if @jobs[rank].state is not :running { return none }
  hold = @plan.hold(rank)
  start = max(hold.end, @now)
  end = hold.start + estimate
  if start < end { Span { ..hold, start, end } } else { none }
}

// R7.
fn Simulator.end_jobs(edit self) {
  claim @has_runs_of(old self)
  claim @has_promises_of(old self) and @has_displacements_of(old self)
  claim if (old self).is_within_capacity() { @is_within_capacity() }
  claim if (old @plan).knows_of_freed_time() { @plan.knows_of_freed_time() }

  while @running.first_to_end() is some((time, rank)) and time <= @now { @end(rank) }
}

// The part of R7 that no extension can change, so it can come first and free their cores.
fn Simulator.end_done_jobs(edit self) {
  claim is_part_of(@plan.holds, old @plan.holds)
  claim @only_extends(old self)
  claim @has_runs_of(old self)
  claim @has_promises_of(old self) and @has_displacements_of(old self)
  claim if (old self).is_within_capacity() { @is_within_capacity() }
  claim if (old @plan).knows_of_freed_time() { @plan.knows_of_freed_time() }

  ending = @running.ending_by(@now)
  for rank in ending {
    if @is_done(rank) { @end(rank) }
  }
}

fn Simulator.end(edit self, rank: Int) {
  status: Status = if @is_done(rank) { :done } else { :timeout }
  start = @stop(rank)
  @jobs[rank].state = :ended(Run { start, end: @now, status })
}

// Whether a running job has had its runtime.
fn Simulator.is_done(self, rank: Int) -> Bool {
  @now - @plan.hold(rank).start >= @jobs[rank].job.runtime
}

// R10.
fn Simulator.compress(edit self) {
  proved require @plan.knows_of_freed_time()
  claim @plan.has_capacity_of(old @plan)
  claim @has_runs_of(old self)
  claim if (old self).is_within_capacity() { @is_within_capacity() }
  claim @plan.is_compressed()

  if not @plan.has_freed_time() { return }

  moved_before = @plan.compress()
  var next = 0
  while @starts.first_before(moved_before, next) is some(rank) {
    invariant next >= 0 and @starts.times.size == @jobs.size
    invariant every other, start in @starts.times {
      if other < next and (old @starts.times)[other] < moved_before {
        @plan.holds[other]?.start == start
      } else {
        start == (old @starts.times)[other]
      }
    }

    @starts.set(rank, @plan.hold(rank).start)
    next = rank + 1
  }
}

// R11. This and `start_jobs` are inline, which saves a replay about 1%.
inline fn Simulator.submit_jobs(edit self) {
  claim @has_displacements_of(old self) and @has_runs_of(old self)
  claim if (old self).is_within_capacity() { @is_within_capacity() }
  claim if (old self).plan.is_compressed() { @plan.is_compressed() }

  claim @submitted >= old @submitted
  claim every rank, progress in @jobs {
    old @submitted <= rank < @submitted or progress.promised == (old @jobs)[rank].promised
  }

  // With the claims above, a job is promised its earliest fit, so P4 can't be met by a late
  // promise.
  claim every rank in old @submitted..@submitted {
    @plan.holds.get(rank) is some(some(hold)) and @jobs[rank].promised == hold.start
  }

  while @submitted < @jobs.size and @jobs[@submitted].job.submit == @now {
    rank = @submitted
    @submitted += 1
    promised = @reserve(rank)
    @jobs[rank].promised = promised
  }
}

// R12.
inline fn Simulator.start_jobs(edit self) {
  claim identical(@plan, old @plan) and @due.is_empty()
  claim @has_runs_of(old self)
  claim @has_promises_of(old self) and @has_displacements_of(old self)

  for at in 0..@due.size {
    invariant every rank in @due[..at] { 0 <= rank < @jobs.size and @jobs[rank].state is :running }

    @start(@due[at])
  }

  @due.clear()
  while @starts.first_before(@now + 1) is some(rank) {
    @start(rank)
    @starts.set(rank, no_time)
  }
}

fn Simulator.start(edit self, rank: Int) {
  require 0 <= rank < @jobs.size, @jobs[rank].state is :queued

  hold = @plan.hold(rank)
  if hold.start != @now { panic("each reservation's start has a step") }
  @jobs[rank].state = :running
  @running.add(rank, hold, @jobs[rank].job.runtime)
}

// Gives a job that has no hold its earliest fit, and returns that start.
fn Simulator.reserve(edit self, rank: Int) -> Int {
  require 0 <= rank < @plan.holds.size, @plan.holds[rank] is none
  require @jobs[rank].state is not :ended(_)
  proved require @jobs[rank].promised is none or @jobs[rank].displaced > 0
  claim if (old self).is_within_capacity() { @is_within_capacity() }
  claim if (old self).plan.is_compressed() { @plan.is_compressed() }
  claim if (old @plan).knows_of_freed_time() { @plan.knows_of_freed_time() }

  start = @plan.reserve(rank, @jobs[rank].job.cores, @jobs[rank].estimate)
  @jobs[rank].state = :queued
  if start == @now { @due.push(rank) } else { @starts.set(rank, start) }
  start
}

// Takes a running job off the machine, and returns when it had started.
fn Simulator.stop(edit self, rank: Int) -> Int {
  require 0 <= rank < @jobs.size, @jobs[rank].state is :running
  claim if (old @plan).knows_of_freed_time() { @plan.knows_of_freed_time() }

  hold = @plan.hold(rank)
  @running.remove(rank, hold, @jobs[rank].job.runtime)
  @plan.set_hold(rank, none)
  hold.start
}

// For a second from that of the latest step until the next event.
fn Simulator.placements(self, time: Int) -> List<Placement> {
  windows = @calendar.current(@plan, time).map(((id, hold)) => Placement {
    id,
    stage: if hold.start <= time { :open } else { :booked },
    hold,
  })

  @ranks.filter_map(rank => @placement(rank)) + windows
}

fn Simulator.placement(self, rank: Int) -> Placement? {
  hold = try @plan.holds[rank]
  stage: Stage = if @jobs[rank].state is :running { :running } else { :queued }
  Placement { id: @jobs[rank].job.id, stage, hold }
}
