// Replays a workload by R4 to R13, visiting only the seconds at which something happens.
import sorted { SortedSet }
import ./plan { Plan, Reservation, Span }
import ./workload { Job, Outage, Shortening, Workload }

pub type Status = done | timeout

// A job's final run.
pub data Run { start: Int, end: Int, status: Status }

pub data Outcome { job: Job, promised: Int, displaced: Int, run: Run }

// The outcomes are in input order. `lost` is the core-seconds of the runs that were killed.
pub data Replay { outcomes: List<Outcome>, lost: Int }

pub data Placement { id: Text, is_running: Bool, hold: Span }

pub fn replay(input: Workload) -> Replay {
  var simulator = Simulator(input)
  while simulator.next_event() is some(now) { simulator.step(now) }

  Replay {
    outcomes: simulator.ranks.map(rank => simulator.jobs[rank].outcome()),
    lost: simulator.lost,
  }
}

// Returns the jobs that are running or queued after the second `time`, in input order.
pub fn plan_at(input: Workload, time: Int) -> List<Placement> {
  var simulator = Simulator(input)
  simulator.run_through(time)
  simulator.placements()
}

type State = not_submitted | queued | running | ended(Run)

type Progress {
  job: Job,
  estimate: Int,
  state: State = :not_submitted,
  promised: Int? = none,
  displaced: Int = 0,
}

fn Progress.outcome(self) -> Outcome {
  :ended(run) = @state else panic("every job has ended once there are no more events")
  promised = @promised else panic("a job that has ended was submitted")
  Outcome { job: @job, promised, displaced: @displaced, run }
}

// A time and a job's rank, so that jobs with the same time come in queue order.
type Timed = (Int, Int)

fn is_sooner(a: Timed, b: Timed) -> Bool { a < b }

type Simulator {
  jobs: List<Progress>,           // By rank, which is a job's place in queue order.
  ranks: List<Int>,               // In input order.
  shortenings: List<Shortening>,  // Those still to come, with the next one last.
  outages: List<Outage>,          // Likewise.
  plan: Plan,
  submitted: Int = 0,  // The jobs below this rank have been submitted.
  queue: SortedSet<Int> = SortedSet(),  // The ranks of the queued jobs.
  starts: Heap<Timed> = Heap(),  // When each reservation starts.
  running: SortedSet<Timed> = SortedSet(),  // When each running job started.
  ends: SortedSet<Timed> = SortedSet(),  // When each running job will end.
  has_freed_time: Bool = false,  // Whether any hold gave up time since the last compression.
  lost: Int = 0,
}

fn Simulator.new(input: Workload) -> Simulator {
  // R4. The sort is stable, so ties stay in input order.
  order =
    List.filled_by(input.jobs.size, index => index).sorted_by(index => input.jobs[index].submit)
  var ranks = List.filled(order.size, 0)
  for rank, index in order { ranks[index] = rank }

  Simulator {
    jobs: order.map(index => Progress {
      job: input.jobs[index],
      estimate: input.jobs[index].estimate,
    }),
    ranks,
    shortenings: input.shortenings.sorted_by(shortening => -shortening.time),
    outages: input.outages.sorted_by(outage => -outage.time),
    plan: Plan(input.cores, order.size),
  }
}

fn Simulator.next_event(self) -> Int? {
  times: [Int?; 5] = [
    @shortenings.last()?.time,
    @ends.first().map(end => end.0),
    @outages.last()?.time,
    @jobs.get(@submitted)?.job.submit,
    @starts.peek().map(start => start.0),
  ]

  times.filter_map(time => time).min()
}

fn Simulator.run_through(edit self, time: Int) {
  while @next_event() is some(now) and now <= time { @step(now) }
}

// R5.
fn Simulator.step(edit self, now: Int) {
  @shorten_jobs(now)
  @end_jobs(now)
  if @begin_outages(now) is some(horizon) { @repair(now, horizon) }
  @compress(now)
  @submit_jobs(now)
  @start_jobs(now)
}

// R6.
fn Simulator.shorten_jobs(edit self, now: Int) {
  while @shortenings.last() is some(shortening) and shortening.time == now {
    @shorten(@ranks[shortening.job_index], shortening.estimate)
    @shortenings.pop()
  }
}

// A running job's end may move into the past, and R7 then ends it in this same second.
fn Simulator.shorten(edit self, rank: Int, estimate: Int) {
  if estimate >= @jobs[rank].estimate { return }
  @jobs[rank].estimate = estimate

  hold = @plan.holds[rank] else return
  is_running = @jobs[rank].state is :running
  if is_running { _ = @ends.remove((@end_time(rank), rank)) }
  @plan.set_hold(rank, Span { ..hold, end: hold.start + estimate })
  if is_running { _ = @ends.add((@end_time(rank), rank)) }
  @has_freed_time = true
}

// R7.
fn Simulator.end_jobs(edit self, now: Int) {
  while @ends.first() is some((time, rank)) and time <= now {
    start = @stop(rank, now)
    status: Status = if now - start >= @jobs[rank].job.runtime { :done } else { :timeout }
    @jobs[rank].state = :ended(Run { start, end: now, status })
  }
}

// Adds this second's outages to the plan. Returns a time from which the holds are still within
// capacity, or none if the outages only took cores that were spare.
fn Simulator.begin_outages(edit self, now: Int) -> Int? {
  var horizon: Int? = none
  while @outages.last() is some(outage) and outage.time == now {
    span = Span { start: now, end: now + outage.duration, cores: outage.cores }
    if not @plan.has_room_for(span) { horizon = max(horizon else now, span.end) }
    @plan.add_outage(span)
    @outages.pop()
  }

  horizon
}

// R8 and R9. Everything fits from `horizon` on, so a reservation that starts there would be put
// back, and can't be what keeps another out. It's left in place.
fn Simulator.repair(edit self, now: Int, horizon: Int) {
  lifted = @lift_reservations_before(horizon)
  var displaced = @kill_excess(now)
  for at, kept in @plan.put_back(lifted) {
    rank = lifted[at].rank
    if kept is some(hold) {
      @starts.push((hold.start, rank), is_sooner)
    } else {
      displaced.push(rank)
    }
  }

  for rank in displaced.sorted() {
    _ = @reserve(rank, now)
    @jobs[rank].displaced += 1
    @has_freed_time = true
  }
}

// Returns them in queue order.
fn Simulator.lift_reservations_before(edit self, horizon: Int) -> List<Reservation> {
  var lifted = List<Reservation>()
  while @starts.peek() is some((start, rank)) and start < horizon {
    @starts.pop(is_sooner)
    lifted.push(Reservation { rank, hold: @hold(rank) })
    @plan.set_hold(rank, none)
  }

  lifted.sorted_by(reservation => reservation.rank)
}

// Returns the ranks of the jobs that it killed. The reservations for `now` have to be lifted first,
// so that only running jobs count toward the load.
fn Simulator.kill_excess(edit self, now: Int) -> List<Int> {
  var killed = List<Int>()
  while @plan.is_overloaded(now) and @running.last() is some((_, rank)) {
    start = @stop(rank, now)
    @lost += @jobs[rank].job.cores * (now - start)
    killed.push(rank)
  }

  killed
}

// R10. Each reservation was at its earliest fit when it was last placed or checked, and only freed
// time can give it an earlier one.
fn Simulator.compress(edit self, now: Int) {
  if not @has_freed_time { return }

  queue = @queue.keys()
  @plan.compress(now, queue)
  @starts = Heap.of(queue.map(rank => (@hold(rank).start, rank)), is_sooner)
  @has_freed_time = false
}

// R11.
fn Simulator.submit_jobs(edit self, now: Int) {
  while @submitted < @jobs.size and @jobs[@submitted].job.submit == now {
    rank = @submitted
    @submitted += 1
    promised = @reserve(rank, now)
    @jobs[rank].promised = promised
  }
}

// R12.
fn Simulator.start_jobs(edit self, now: Int) {
  while @starts.peek() is some((time, rank)) and time == now {
    @starts.pop(is_sooner)
    _ = @queue.remove(rank)
    @jobs[rank].state = :running
    _ = @running.add((now, rank))
    _ = @ends.add((@end_time(rank), rank))
  }
}

// Queues a job that has no hold at its earliest fit, and returns that start.
fn Simulator.reserve(edit self, rank: Int, now: Int) -> Int {
  cores = @jobs[rank].job.cores
  estimate = @jobs[rank].estimate
  start = @plan.earliest_fit(now, cores, estimate)
  @plan.set_hold(rank, Span { start, end: start + estimate, cores })
  @starts.push((start, rank), is_sooner)
  _ = @queue.add(rank)
  @jobs[rank].state = :queued
  start
}

// Takes a running job off the machine, and returns when it had started.
fn Simulator.stop(edit self, rank: Int, now: Int) -> Int {
  hold = @hold(rank)
  _ = @running.remove((hold.start, rank))
  _ = @ends.remove((@end_time(rank), rank))
  @plan.set_hold(rank, none)
  if now < hold.end { @has_freed_time = true }
  hold.start
}

// When a running job reaches its runtime or its current estimate.
fn Simulator.end_time(self, rank: Int) -> Int {
  hold = @hold(rank)
  min(hold.start + @jobs[rank].job.runtime, hold.end)
}

fn Simulator.hold(self, rank: Int) -> Span {
  @plan.holds[rank] else panic("a running or reserved job has a hold")
}

fn Simulator.placements(self) -> List<Placement> { @ranks.filter_map(rank => @placement(rank)) }

fn Simulator.placement(self, rank: Int) -> Placement? {
  hold = try @plan.holds[rank]
  Placement { id: @jobs[rank].job.id, is_running: @jobs[rank].state is :running, hold }
}
