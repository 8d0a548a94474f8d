// Who holds which cores and when, and the planning decisions that are made from that alone.
// Nothing here knows a job's runtime or a future record (R2).
part freed_time, proofs/plan

import ./agenda { Agenda, no_time }
import ./timeline { Timeline }
import ./window_load { WindowLoad, rules_out }

// Some cores for the seconds start..end: a job's hold, an outage or a window.
pub data Span { start: Int, end: Int, cores: Int } where start < end, cores > 0

// A job is known by its rank, which is its place in queue order.
pub data Reservation { rank: Int, hold: Span }

// The `not_before` of a hold that R10 has yet to look at. It rules out no start, so the job gets a
// turn in the next pass.
const unexamined = Int.min_value()

pub type Plan {
  pub readonly cores: Int,
  pub readonly outages: List<Span>,
  pub readonly windows: List<Span?>,   // In input order, for each that is booked or has opened.
  pub readonly holds: List<Span?>,     // By rank, for each job that is running or reserved.
  pub readonly now: Int = -1,          // R10 moves no job to a start before this.
  pub readonly freed_until: Int = -1,  // See freed_time.stet.
  timeline: Timeline,
  window_load: WindowLoad,
  // For each hold, a time before which the windows alone leave it no start, or `no_time` if it
  // can't move at all. R10 passes over a job until time is freed beyond that, so those that don't
  // fit between the windows cost it nothing.
  not_before: Agenda,
}
  claim @now <= @freed_until

  // The timeline is only an index of the outages, windows and holds, and is never out of date.
  claim every time: Int {
    @timeline.load(time) == @out_of_service(time) + held(@holds, time)
  }

  // `not_before` never hides a start from R10, and has a time for every job that could move.
  claim @window_load.tracks(@windows) and @not_before.times.size == @holds.size
  claim every rank, hold in @holds {
    is_kept_out(hold, @window_load.windows, @cores, @now, @not_before.times[rank])
      and if hold is some(span) and span.start > @now { @not_before.times[rank] < no_time }
  }

// Whether the windows alone block each earlier start for this hold in from..until.
spec fn is_kept_out(hold: Span?, windows: [Span?], cores: Int, from: Int, until: Int) -> Bool {
  span = hold else return true
  rules_out(windows, cores - span.cores, span.end - span.start, from, min(until, span.start))
}

pub spec fn Span.cores_at(self, time: Int) -> Int {
  if @start <= time < @end { @cores } else { 0 }
}

pub spec fn cores_held(hold: Span?, time: Int) -> Int {
  if hold is some(span) { span.cores_at(time) } else { 0 }
}

pub spec fn held(holds: [Span?], time: Int) -> Int {
  claim result >= 0

  holds.sum(hold => cores_held(hold, time))
}

pub spec fn failed(outages: [Span], time: Int) -> Int {
  outages.sum(outage => outage.cores_at(time))
}

pub spec fn Plan.out_of_service(self, time: Int) -> Int {
  failed(@outages, time) + held(@windows, time)
}

// R2.
pub spec fn Plan.capacity(self, time: Int) -> Int { max(@cores - @out_of_service(time), 0) }

pub spec fn Plan.has_capacity_of(self, before: Plan) -> Bool {
  @cores == before.cores and @outages == before.outages and @windows == before.windows
}

// R3: whether `cores` more, beside the holds `others`, are within capacity throughout start..end.
pub spec fn Plan.fits(self, others: [Span?], start: Int, end: Int, cores: Int) -> Bool {
  every time in start..end { cores + held(others, time) <= @capacity(time) }
}

pub spec fn Plan.is_within_capacity(self, time: Int) -> Bool {
  held(@holds, time) <= @capacity(time)
}

pub spec fn Plan.is_within_capacity_from(self, start: Int) -> Bool {
  every time: Int {
    if time >= start { @is_within_capacity(time) }
  }
}

// Whether a hold fits beside `others` at no earlier start from `from` on.
pub spec fn Plan.has_no_earlier_fit(self, others: [Span?], from: Int, hold: Span) -> Bool {
  every start in from..hold.start {
    not @fits(others, start, start + hold.end - hold.start, hold.cores)
  }
}

// Whether this job has no earlier fit from `from` on, with all other holds left in place.
pub spec fn Plan.is_settled(self, from: Int, rank: Int) -> Bool {
  0 <= rank < @holds.size
    and @holds[rank] is some(hold)
    and @has_no_earlier_fit(@holds.with_item_at(rank, none), from, hold)
}

pub spec fn Plan.is_settled_from(self, from: Int) -> Bool {
  every rank, hold in @holds { hold is none or @is_settled(from, rank) }
}

// Whether no job has an earlier fit, so that a pass of R10 would move nothing.
pub spec fn Plan.is_compressed(self) -> Bool { @is_settled_from(@now) }

// Whether a pass from the holds `before` left this job at the earliest fit that it had in its turn,
// when the jobs ahead of it had moved and those behind it hadn't.
pub spec fn Plan.took_turn(self, before: [Span?], now: Int, rank: Int) -> Bool {
  if not (0 <= rank < @holds.size == before.size) { return false }
  hold = @holds[rank] else return false
  others = (@holds[..rank] + before[rank..]).with_item_at(rank, none)
  @has_no_earlier_fit(others, now, hold)
    and (before[rank] == hold or @fits_in_new_seconds(others, before[rank], hold))
}

// Whether a hold that has moved fits at each second that it didn't have before.
pub spec fn Plan.fits_in_new_seconds(self, others: [Span?], before: Span?, hold: Span) -> Bool {
  before is some(original) and @fits(others, hold.start, min(hold.end, original.start), hold.cores)
}

pub spec fn is_in_queue_order(ranks: [Int]) -> Bool {
  every late in 0..ranks.size {
    every early in 0..late { ranks[early] < ranks[late] }
  }
}

// Whether a hold is as it was, or has only moved earlier, and to no start before `now`.
pub spec fn is_same_or_earlier(after: Span?, before: Span?, now: Int) -> Bool {
  if after == before { return true }
  after is some(moved)
    and before is some(original)
    and now <= moved.start < original.start
    and moved.end - moved.start == original.end - original.start
    and moved.cores == original.cores
}

// Whether each hold that lasted beyond `time` in `before` is as it was.
pub spec fn keeps_holds_after(after: [Span?], before: [Span?], time: Int) -> Bool {
  after.size == before.size and every rank, hold in before {
    if hold is some(span) and span.end > time { after[rank] == hold }
  }
}

// The seconds that the reservations still have to wait, added up. Every move lowers this, which is
// why R10 ends.
pub spec fn total_wait(holds: [Span?], now: Int) -> Int {
  claim result >= 0

  holds.sum(hold => if hold is some(span) { max(span.start - now, 0) } else { 0 })
}

pub fn Plan.new(cores: Int, job_count: Size, window_count: Size = 0) -> Plan {
  Plan {
    cores,
    outages: [],
    windows: List.filled(window_count, none),
    holds: List.filled(job_count, none),
    timeline: Timeline(),
    window_load: WindowLoad(window_count),
    not_before: Agenda(job_count),
  }
}

pub fn Plan.hold(self, rank: Int) -> Span {
  @holds[rank] else panic("a running or reserved job has a hold")
}

pub fn Plan.advance_to(edit self, now: Int) {
  require now >= @now
  claim if (old self).is_compressed() { @is_compressed() and @knows_of_freed_time() }

  @now = now
  @freed_until = max(@freed_until, now)
}

pub fn Plan.add_outage(edit self, outage: Span) {
  claim @outages == old @outages + [outage]
  claim if (old self).knows_of_freed_time() { @knows_of_freed_time() }

  @outages.push(outage)
  @timeline.add(outage.start, outage.end, outage.cores)
  proof stays_settled(old self, self, @freed_until)
}

// Replaces or removes a window's seconds, whether or not the holds still fit.
pub fn Plan.set_window(edit self, index: Int, window: Span?) {
  require 0 <= index < @windows.size
  claim @windows == (old @windows).with_item_at(index, window)
  claim if (old self).knows_of_freed_time() { @knows_of_freed_time() }

  if @windows[index] is some(span) {
    @free(span)
    @timeline.add(span.start, span.end, -span.cores)
  }

  if window is some(span) { @timeline.add(span.start, span.end, span.cores) }
  @windows[index] = window
  @window_load.note_change(index)
  proof stays_settled(old self, self, @freed_until)
}

// Gives a job that has no hold its earliest fit, and returns that start.
pub fn Plan.reserve(edit self, rank: Int, cores: Int, estimate: Int) -> Int {
  require 0 <= rank < @holds.size, @holds[rank] is none
  claim if (old self).is_within_capacity_from(@now) { @is_within_capacity_from(@now) }
  claim if (old self).is_compressed() { @is_compressed() }
  claim if (old self).knows_of_freed_time() { @knows_of_freed_time() }

  start = @earliest_fit(@now, cores, estimate)
  @write_hold(rank, Span { start, end: start + estimate, cores })
  proof stays_settled(old self, self, @now)
  proof stays_settled(old self, self, @freed_until)
  start
}

// Replaces or removes a job's hold, whether or not the new one fits.
pub fn Plan.set_hold(edit self, rank: Int, hold: Span?) {
  require 0 <= rank < @holds.size
  claim @holds == (old @holds).with_item_at(rank, hold)
  claim if (old self).knows_of_freed_time() and (hold?.start else @now) <= @freed_until {
    @knows_of_freed_time()
  }

  if @holds[rank] is some(span) and not covers(hold, span) { @free(span) }
  @write_hold(rank, hold)
  proof stays_settled(old self, self, @freed_until)
}

// Takes a reservation away until `put_back`, which frees its time only if it no longer fits.
pub fn Plan.lift_hold(edit self, rank: Int) { @write_hold(rank, none) }

fn Plan.write_hold(edit self, rank: Int, hold: Span?) {
  require 0 <= rank < @holds.size
  claim @holds == (old @holds).with_item_at(rank, hold)

  if @holds[rank] is some(span) { @timeline.add(span.start, span.end, -span.cores) }
  if hold is some(span) { @timeline.add(span.start, span.end, span.cores) }
  @holds[rank] = hold
  if hold is some(span) and span.start > @now { @not_before.set(rank, unexamined) }
}

// P1: returns the first start, from `now` on, at which a job fits beside all the holds.
pub fn Plan.earliest_fit(self, now: Int, cores: Int, estimate: Int) -> Int {
  require 1 <= cores <= @cores, estimate > 0
  claim result >= now
  claim @fits(@holds, result, result + estimate, cores)
  claim every start in now..result { not @fits(@holds, start, start + estimate, cores) }
  claim terminates

  @timeline.first_gap(@cores - cores, estimate, now, Int.max_value())
}

// R18: returns the first start, from that of `window` on, at which it leaves room for the holds
// until `drained`, when the last running job's hold ends. After that it only meets reservations,
// which don't count, and outages and other windows, which it may overlap.
pub fn Plan.earliest_booking(self, window: Span, drained: Int) -> Int {
  require window.cores <= @cores
  claim window.start <= result <= max(window.start, drained)
  claim @can_book(window, result, drained)
  claim every start in window.start..result { not @can_book(window, start, drained) }

  latest = max(window.start, drained)
  @timeline.first_gap(@cores - window.cores, window.end - window.start, window.start, latest)
}

pub spec fn Plan.can_book(self, window: Span, start: Int, drained: Int) -> Bool {
  @fits(@holds, start, min(start + window.end - window.start, drained), window.cores)
}

// R10: repeats whole passes until one moves nothing, which uses up the freed time. Returns a time
// by which the old hold of each job that moved would have ended.
pub fn Plan.compress(edit self) -> Int {
  proved require @knows_of_freed_time()
  claim @has_capacity_of(old self) and @holds.size == old @holds.size
  claim every rank, hold in @holds { is_same_or_earlier(hold, (old @holds)[rank], @now) }
  claim keeps_holds_after(@holds, old @holds, result)
  claim every time: Int {
    if (old self).is_within_capacity(time) { @is_within_capacity(time) }
  }

  claim @is_compressed() and not @has_freed_time()
  claim terminates

  loop {
    decreases total_wait(@holds, @now)

    if not @compress_once() { return @forget_freed_time() }
  }
}

// P2: one pass of R10 over the reservations. Returns whether any moved.
pub fn Plan.compress_once(edit self) -> Bool {
  proved require @knows_of_freed_time()
  claim @freed_until >= old @freed_until and @knows_of_freed_time()
  claim @has_capacity_of(old self) and @holds.size == old @holds.size
  claim every rank, hold in @holds { is_same_or_earlier(hold, (old @holds)[rank], @now) }
  claim keeps_holds_after(@holds, old @holds, @freed_until)
  claim every time: Int {
    if (old self).is_within_capacity(time) { @is_within_capacity(time) }
  }

  claim result == (@holds != old @holds)
  claim if result {
    total_wait(@holds, @now) < total_wait(old @holds, @now)
  } else {
    @is_compressed()
  }

  claim if (old self).is_within_capacity_from(@now) and (old self).is_compressed() { not result }

  // That includes the jobs that it passes over.
  claim every rank, hold in @holds { hold is none or @took_turn(old @holds, @now, rank) }
  claim terminates

  @catch_up_with_windows()
  var has_moved = false, next = 0
  while @not_before.first_before(@freed_until, next) is some(rank) {
    invariant 0 <= next <= @holds.size and @holds.size == old @holds.size
    invariant @has_capacity_of(old self) and @window_load.windows == @windows
    invariant @freed_until >= old @freed_until and @knows_of_freed_time()
    invariant @took_turns_before(old @holds, next)
    invariant has_moved or @holds == old @holds

    // Until the first move, every job is as settled as it was at the start.
    invariant if (old self).is_within_capacity_from(@now) and (old self).is_compressed() {
      not has_moved and @is_within_capacity_from(@now) and @is_compressed()
    }

    decreases @holds.size - next

    proof passed_over(self, old @holds, next, rank)
    spec before = self
    if @take_turn(rank) { has_moved = true } else { @put_off_turn(rank) }
    proof one_more_turn(before, self, old @holds, rank)
    next = rank + 1
  }

  proof passed_over(self, old @holds, next, @holds.size)
  has_moved
}

// A window that was released or delayed may have left a gap for a job that had none.
fn Plan.catch_up_with_windows(edit self) {
  claim @window_load.windows == @windows

  reopened_until = @window_load.catch_up(@windows, @now)
  if reopened_until == @now { return }

  var next = 0
  while @not_before.first_before(no_time, next) is some(rank) {
    invariant every other, hold in @holds {
      from = if other < next { @now } else { reopened_until }
      is_kept_out(hold, @windows, @cores, from, @not_before.times[other])
        and @not_before.times[other] <= (old @not_before.times)[other]
    }

    decreases @holds.size - next

    if @not_before.times[rank] > @now and @holds[rank] is some(hold) {
      start =
        @window_load.first_gap(@cores - hold.cores, hold.end - hold.start, @now, reopened_until)
      if start < min(reopened_until, @not_before.times[rank]) { @not_before.set(rank, start) }
    }

    next = rank + 1
  }
}

// Moves a job to its earliest fit, and returns whether it moved.
fn Plan.take_turn(edit self, rank: Int) -> Bool {
  require 0 <= rank < @holds.size
  proved require @knows_of_freed_time() and @window_load.windows == @windows
  claim @freed_until >= old @freed_until and @knows_of_freed_time()
  claim @has_capacity_of(old self) and @holds.size == old @holds.size
  claim @holds == (old @holds).with_item_at(rank, @holds[rank])
  claim is_same_or_earlier(@holds[rank], (old @holds)[rank], @now)
  claim keeps_holds_after(@holds, old @holds, @freed_until)
  claim every time: Int {
    if (old self).is_within_capacity(time) { @is_within_capacity(time) }
  }

  claim @holds[rank] is none or @is_settled(@now, rank)
  claim if result {
    @holds[rank] is some(hold)
      and @fits_in_new_seconds(@holds.with_item_at(rank, none), (old @holds)[rank], hold)
  }

  claim if (old self).is_within_capacity_from(@now) and (old self).is_settled(@now, rank) {
    not result
  }

  claim if result {
    total_wait(@holds, @now) < total_wait(old @holds, @now)
  } else {
    @holds == old @holds
  }

  hold = @holds[rank] else return false
  start = @earlier_fit(rank, hold) else return false
  @move_hold(rank, hold, start)
  proof stays_settled(old self, self, @freed_until)
  true
}

// Returns a job's earliest fit, if that's before both its start and `freed_until`.
fn Plan.earlier_fit(self, rank: Int, hold: Span) -> Int? {
  proved require 0 <= rank < @holds.size and @holds[rank] == hold
  proved require @window_load.windows == @windows and @is_settled(@freed_until, rank)
  spec others = @holds.with_item_at(rank, none)
  spec length = hold.end - hold.start
  claim every start in @now..(result else hold.start) {
    not @fits(others, start, start + length, hold.cores)
  }

  claim if result is some(start) {
    @now <= start < hold.start and @fits(others, start, min(start + length, hold.start), hold.cores)
  }

  proof windows_rule_out(self, rank, hold)
  prove every time: Int {
    held(others, time) == held(@holds, time) - hold.cores_at(time)
  }

  earliest = max(@not_before.times[rank], @now)
  limit = min(hold.start, @freed_until)
  if earliest >= limit { return none }

  // The job already has its cores from its old start on, so it only needs room before that. This
  // saves lifting a reservation that turns out not to move.
  estimate = hold.end - hold.start
  latest = min(hold.start, limit + estimate)
  start = @timeline.first_gap(@cores - hold.cores, estimate, earliest, latest)
  if start < limit { start } else { none }
}

// Spares a job that didn't move from the passes that couldn't move it either.
fn Plan.put_off_turn(edit self, rank: Int) {
  if @holds[rank] is some(hold) and hold.start > @now {
    // A job that is reserved beyond the freed time may be one that fits between no two windows.
    if hold.start > @freed_until { @update_not_before(rank) }
  } else {
    @not_before.set(rank, no_time)
  }
}

fn Plan.update_not_before(edit self, rank: Int) {
  hold = @hold(rank)
  known = min(max(@not_before.times[rank], @now), hold.start)
  start = @window_load.first_gap(@cores - hold.cores, hold.end - hold.start, known, hold.start)
  if known < start < no_time { @not_before.set(rank, start) }
}

// Unlike `write_hold`, this keeps what's known of where the job can't start.
fn Plan.move_hold(edit self, rank: Int, hold: Span, start: Int) {
  proved require 0 <= rank < @holds.size and @holds[rank] == hold and start <= hold.start

  @free(hold)
  end = start + hold.end - hold.start
  @timeline.add(start, hold.start, hold.cores)
  @timeline.add(end, hold.end, -hold.cores)
  @holds[rank] = Span { ..hold, start, end }
}

// Whether this span fits beside all the holds.
pub fn Plan.has_room_for(self, span: Span) -> Bool {
  require span.cores <= @cores
  claim result == @fits(@holds, span.start, span.end, span.cores)

  room = @cores - span.cores
  @timeline.first_gap(room, span.end - span.start, span.start, span.end) == span.start
}

// R21: returns the first second of this span at which it doesn't fit beside all the holds, or else
// its end.
pub fn Plan.room_until(self, span: Span) -> Int {
  require span.cores <= @cores
  claim span.start <= result <= span.end and @fits(@holds, span.start, result, span.cores)
  claim result == span.end or span.cores + held(@holds, result) > @capacity(result)

  @timeline.gap_end(@cores - span.cores, span.start, span.end)
}

// Whether the outages, windows and holds at this second come to more cores than the machine has.
pub fn Plan.is_overloaded(self, time: Int) -> Bool {
  claim result == (@out_of_service(time) + held(@holds, time) > @cores)

  @timeline.first_gap(@cores, 1, time, time + 1) != time
}

// P3: puts back, in order, each lifted reservation that still fits (R9), and frees the time of the
// rest. The result has an item for each of them, which is its hold if it was kept.
pub fn Plan.put_back(edit self, lifted: [Reservation]) -> List<Span?> {
  claim @has_capacity_of(old self)
  claim result.size == lifted.size
  claim every at, reservation in lifted {
    result[at] == (old self).kept_if_it_fits(reservation.hold, result[..at])
  }

  claim @holds == with_kept(old @holds, lifted, result)
  claim @holds.size == old @holds.size
  claim every time: Int {
    if (old self).is_within_capacity(time) { @is_within_capacity(time) }
  }

  claim if is_in_queue_order(lifted.map(reservation => reservation.rank)) {
    every reservation in lifted {
      @was_put_back_if_it_fit(old @holds, reservation.rank, reservation.hold)
    }
  }

  claim @freed_until >= old @freed_until
  claim every at, kept in result { kept is not none or lifted[at].hold.end <= @freed_until }
  claim every at, kept in result { kept is none or @holds[lifted[at].rank] == kept }
  claim every rank, hold in @holds {
    hold == (old @holds)[rank]
      or any at in 0..lifted.size { lifted[at].rank == rank and result[at] == hold }
  }

  var kept = List<Span?>()
  for done, next in lifted {
    invariant @has_capacity_of(old self) and kept.size == done
    invariant every time: Int { held(@holds, time) == held(old @holds + kept, time) }
    invariant every rank, hold in @holds {
      hold == (old @holds)[rank]
        or any at in 0..done { lifted[at].rank == rank and kept[at] == hold }
    }

    invariant if is_in_queue_order(lifted.map(reservation => reservation.rank)) {
      every at in 0..done {
        @was_put_back_if_it_fit(old @holds, lifted[at].rank, lifted[at].hold)
      }
    }

    if @holds[next.rank] is not none { panic("a lifted job has no hold") }
    hold: Span? = if @has_room_for(next.hold) { next.hold } else { none }
    if hold is none { @free(next.hold) }
    @write_hold(next.rank, hold)
    kept.push(hold)
  }

  kept
}

// The hold unchanged if it fits beside this plan's holds and those kept before it, or else none.
pub spec fn Plan.kept_if_it_fits(self, hold: Span, kept_before: [Span?]) -> Span? {
  if @fits(@holds + kept_before, hold.start, hold.end, hold.cores) { hold } else { none }
}

// Whether this job has its lifted hold back exactly if that fit in its turn, beside the holds
// `left` in place and those put back for the jobs ahead of it.
pub spec fn Plan.was_put_back_if_it_fit(self, left: [Span?], rank: Int, hold: Span) -> Bool {
  if not (0 <= rank < @holds.size == left.size) { return false }
  if @fits(@holds[..rank] + left[rank..], hold.start, hold.end, hold.cores) {
    @holds[rank] == hold
  } else {
    @holds[rank] is none
  }
}

// The holds by rank, once each lifted job has been given its item of `kept`.
pub spec fn with_kept(holds: [Span?], lifted: [Reservation], kept: [Span?]) -> [Span?] {
  last = kept.size - 1
  if not (0 <= last < lifted.size) { return holds }
  before = with_kept(holds, lifted, kept[..last])
  rank = lifted[last].rank
  if 0 <= rank < before.size { before.with_item_at(rank, kept[last]) } else { before }
}

// Whether the plan only differs from `before` in its windows.
pub spec fn Plan.has_all_but_windows_of(self, before: Plan) -> Bool {
  @cores == before.cores
    and @outages == before.outages
    and @holds == before.holds
    and @windows.size == before.windows.size
}

// Whether each hold or window is as it was, or has been taken away.
pub spec fn is_part_of(after: [Span?], before: [Span?]) -> Bool {
  after.size == before.size and every rank, hold in after { hold is none or hold == before[rank] }
}
