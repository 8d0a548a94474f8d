// What gives way when an outage begins or a window is announced (R8, R18 and R9).
//
// The rules lift every booked window and every reservation. This only lifts those that might not go
// straight back, which it tells by three times:
// - `outage_end` is when the last of the new outages that took more than spare cores ends.
// - `drained` is when the last running job's hold ends. A window that starts later can't be
//   delayed.
// - `horizon` is a time by which those outages and the windows to book have all ended. A
//   reservation that starts later still fits, and can't be what keeps another out.
part of simulator

// Adds this second's outages to the plan. Returns `outage_end`, or none if they only took cores
// that were spare.
fn Simulator.begin_outages(edit self) -> Int? {
  proved require @is_within_capacity()
  claim @plan.is_within_capacity_from(result else @now)
  claim if result is some(end) { end > @now }
  claim every time: Int { @cores_out(time) == (old self).cores_out(time) }
  claim @outages.size <= old @outages.size and @outages == (old @outages)[..@outages.size]
  claim @outages.last()?.time != @now
  claim if every outage in old @outages { outage.time != @now } {
    result is none and @outages == old @outages
  }

  claim if (old @plan).knows_of_freed_time() { @plan.knows_of_freed_time() }

  var outage_end: Int? = none
  while @outages.last() is some(outage) and outage.time == @now {
    invariant @plan.is_within_capacity_from(outage_end else @now)

    span = Span { start: @now, end: @now + outage.duration, cores: outage.cores }
    if not @plan.has_room_for(span) { outage_end = max(outage_end else @now, span.end) }
    @plan.add_outage(span)
    @outages.pop()
  }

  outage_end
}

// Books this second's windows while they only take spare cores, and returns the rest.
fn Simulator.announce_windows(edit self) -> List<Int> {
  claim @calendar.follows(old @calendar) and is_part_of(old @plan.windows, @plan.windows)
  claim every time: Int {
    if (old @plan).is_within_capacity(time) { @plan.is_within_capacity(time) }
  }

  claim if (old @plan).knows_of_freed_time() { @plan.knows_of_freed_time() }

  @calendar.announce(edit @plan, @now)
}

// R8, R18 and R9. `unbooked` has this second's windows that `announce_windows` left to book.
fn Simulator.repair(edit self, outage_end: Int?, unbooked: [Int]) {
  proved require @plan.is_within_capacity_from(outage_end else @now) and @due.is_empty()
  proved require if outage_end is some(end) { end > @now }
  claim if outage_end is none { @has_runs_of(old self) }
  claim @calendar.follows(old @calendar)
  claim every index, window in old @plan.windows {
    if window is some(before) {
      @plan.windows[index] is some(after)
        and (after == before or (outage_end is not none and @now <= before.start <= after.start))
    }
  }

  claim @has_promises_of(old self)
  claim @is_within_capacity()
  claim if (old @plan).knows_of_freed_time() { @plan.knows_of_freed_time() }

  displaced = match outage_end {
    some(end) => @make_room_for_outages(end, unbooked)
    none => @make_room_for_windows(unbooked)
  }

  // The rest of R9.
  for rank in displaced.sorted() {
    @jobs[rank].displaced += 1
    _ = @reserve(rank)
  }
}

// Returns the ranks of the jobs that were killed or lost their reservations.
fn Simulator.make_room_for_outages(edit self, outage_end: Int, unbooked: [Int]) -> List<Int> {
  proved require outage_end > @now and @plan.is_within_capacity_from(outage_end)
  proved require @due.is_empty()
  claim @calendar.follows(old @calendar)
  claim every index, window in old @plan.windows {
    if window is some(before) {
      @plan.windows[index] is some(after)
        and (after == before or @now <= before.start <= after.start)
    }
  }

  claim every index in unbooked { @plan.windows.get(index) is some(some(_)) }
  claim @is_within_capacity() and @kept_just_what_fit(old @plan.holds)
  claim if (old @plan).knows_of_freed_time() { @plan.knows_of_freed_time() }

  to_book = @lift_windows() + unbooked
  horizon = @horizon(to_book, outage_end)
  spec before = @plan
  lifted = @lift_reservations_before(horizon)
  killed = @kill_excess()  // R8.
  proof fits_until_horizon(@plan, @now, horizon)
  @book_windows(to_book, horizon)  // R18.
  spec left = @plan.holds
  dropped = @put_back(lifted)  // R9.
  proof repair_frees_enough(before, @plan)
  proof repair_lifts_enough(before, self, left, horizon)
  killed + dropped
}

// Returns the ranks of the jobs that lost their reservations. With no outage, R8 would kill
// nothing, and R18 would book the other windows where they are.
fn Simulator.make_room_for_windows(edit self, unbooked: [Int]) -> List<Int> {
  proved require @is_within_capacity() and @due.is_empty()
  claim @has_runs_of(old self) and every rank in result { (old self).run_start(rank) is none }
  claim @calendar.follows(old @calendar) and is_part_of(old @plan.windows, @plan.windows)
  claim every index in unbooked { @plan.windows.get(index) is some(some(_)) }
  claim @is_within_capacity() and @kept_just_what_fit(old @plan.holds)
  claim if (old @plan).knows_of_freed_time() { @plan.knows_of_freed_time() }

  horizon = @horizon(unbooked, @now)
  lifted = @lift_reservations_before(horizon)
  @book_windows(unbooked, horizon)  // R18.
  spec left = @plan.holds
  dropped = @put_back(lifted)  // R9.
  proof repair_frees_enough(old @plan, @plan)
  proof repair_lifts_enough(old @plan, self, left, horizon)
  dropped
}

// Lifts the booked windows that an outage might delay, and returns them in R18's order.
fn Simulator.lift_windows(edit self) -> List<Int> {
  claim @drains_before_each_booking()
  claim if (old @plan).knows_of_freed_time() { @plan.knows_of_freed_time() }

  if not @calendar.may_have_bookings() { return [] }
  drained = @drained()
  @calendar.lift(edit @plan, @now, drained)
}

// Returns a time, from `earliest` on, by which these windows will have ended, wherever they book.
fn Simulator.horizon(self, to_book: [Int], earliest: Int) -> Int {
  claim result >= earliest and @will_book_before(to_book, result)

  if to_book.is_empty() { return earliest }
  @calendar.latest_end(to_book, @drained(), earliest)
}

// When the last of the running jobs' holds ends.
fn Simulator.drained(self) -> Int {
  claim result >= @now and @is_drained_by(result)
  claim every time: Int {
    if time >= @now and @is_drained_by(time) { result <= time }
  }

  (end, rank) = @running.last_to_drain() else return @now
  is_current = @jobs[rank].state is :running and @plan.hold(rank).end == end and end > @now
  if not is_current { panic("`running` is up to date") }
  end
}

// Lifts the reservations that start before `horizon`, and returns them in queue order.
fn Simulator.lift_reservations_before(edit self, horizon: Int) -> List<Reservation> {
  proved require @due.is_empty()
  claim every reservation in result { @is_lifted(reservation) }
  claim is_in_queue_order(result.map(reservation => reservation.rank))
  claim is_part_of(@plan.holds, old @plan.holds)
  claim every time: Int {
    if (old @plan).is_within_capacity(time) { @plan.is_within_capacity(time) }
  }

  claim every rank, hold in @plan.holds {
    if hold is some(span) { @jobs[rank].state is :running or span.start >= horizon }
  }

  claim every reservation in result { (old @plan.holds)[reservation.rank] == reservation.hold }
  claim every rank, hold in @plan.holds {
    hold == (old @plan.holds)[rank] or any reservation in result { reservation.rank == rank }
  }

  var lifted = List<Reservation>(), from = 0
  while @reservation_before(horizon, from) is some(next) {
    invariant every reservation in lifted { @is_lifted(reservation) and reservation.rank < from }
    invariant every rank, start in @starts.times { rank >= from or start >= horizon }

    @starts.set(next.rank, no_time)
    @plan.lift_hold(next.rank)
    lifted.push(next)
    from = next.rank + 1
  }

  lifted
}

// The first reservation in queue order, from the rank `from` on, that starts before `time`.
fn Simulator.reservation_before(self, time: Int, from: Int) -> Reservation? {
  rank = try @starts.first_before(time, from)
  start = @starts.times[rank]
  hold = @plan.hold(rank)
  if @jobs[rank].state is not :queued or hold.start != start { panic("`starts` is up to date") }
  Reservation { rank, hold }
}

// R8: returns the ranks of the jobs that it killed. This second's reservations and booked windows
// have been lifted, so that only running jobs, outages and open windows count.
fn Simulator.kill_excess(edit self) -> List<Int> {
  claim if result.is_empty() { identical(self, old self) }
  claim @plan.freed_until >= old @plan.freed_until
    and keeps_holds_after(@plan.holds, old @plan.holds, @plan.freed_until)
  claim every rank, hold in @plan.holds {
    hold == (old @plan.holds)[rank] or @jobs[rank].state is :running
  }

  claim is_part_of(@plan.holds, old @plan.holds)
  claim every time: Int {
    if (old @plan).is_within_capacity(time) { @plan.is_within_capacity(time) }
  }

  claim @plan.is_within_capacity(@now)
    or every rank, hold in @plan.holds { hold is none or @jobs[rank].state is :queued }

  var killed = List<Int>()
  while @plan.is_overloaded(@now) and @running.last_started() is some(rank) {
    start = @stop(rank)
    @lost += @jobs[rank].job.cores * (@now - start)
    killed.push(rank)
  }

  killed
}

// R18. The reservations before `horizon` have been lifted, so that only running jobs count.
fn Simulator.book_windows(edit self, to_book: [Int], horizon: Int) {
  proved require @will_book_before(to_book, horizon)
  proved require every rank, hold in @plan.holds {
    if hold is some(span) { @jobs[rank].state is :running or span.start >= horizon }
  }

  claim @calendar.follows(old @calendar)
  claim if (old self).is_within_capacity() { @is_within_capacity() }
  claim every time: Int {
    if time >= horizon {
      @plan.out_of_service(time) == (old @plan).out_of_service(time)
    }
  }

  if to_book.is_empty() { return }
  drained = @drained()
  @calendar.book(edit @plan, to_book, @now, drained)
  prove every time in drained..horizon { held(@plan.holds, time) == 0 }
}

// R9: puts back each lifted reservation that still fits, and returns the ranks of the rest.
fn Simulator.put_back(edit self, lifted: [Reservation]) -> List<Int> {
  proved require every reservation in lifted { @is_lifted(reservation) }
  proved require is_in_queue_order(lifted.map(reservation => reservation.rank))
  claim every reservation in lifted {
    @plan.was_put_back_if_it_fit(old @plan.holds, reservation.rank, reservation.hold)
  }

  claim if (old self).is_within_capacity() { @is_within_capacity() }
  claim every rank in result {
    any reservation in lifted { reservation.rank == rank }
  }

  claim @plan.freed_until >= old @plan.freed_until
  claim every reservation in lifted {
    @plan.holds[reservation.rank] == reservation.hold
      or (result.has(reservation.rank) and reservation.hold.end <= @plan.freed_until)
  }

  claim every rank, hold in @plan.holds {
    hold == (old @plan.holds)[rank] or any reservation in lifted { reservation.rank == rank }
  }

  var dropped = List<Int>()
  kept = @plan.put_back(lifted)
  for at, reservation in lifted {
    invariant @starts.times.size == @jobs.size
    invariant every rank, hold in old @plan.holds {
      hold is none or @starts.times[rank] == (old @starts.times)[rank]
    }

    invariant every done in 0..at {
      if kept[done] is some(hold) {
        @starts.times[lifted[done].rank] == hold.start
      } else {
        dropped.has(lifted[done].rank)
      }
    }

    if kept[at] is some(hold) {
      @starts.set(reservation.rank, hold.start)
    } else {
      dropped.push(reservation.rank)
    }
  }

  dropped
}

// Whether every running job's hold has ended by `time`.
spec fn Simulator.is_drained_by(self, time: Int) -> Bool {
  every rank, hold in @plan.holds {
    if hold is some(span) and @jobs.get(rank)?.state is some(:running) { span.end <= time }
  }
}

// Whether no booked window meets a running job.
spec fn Simulator.drains_before_each_booking(self) -> Bool {
  every window in @plan.windows {
    if window is some(span) { span.start < @now or @is_drained_by(span.start) }
  }
}

// Whether these windows will end by `horizon`, whichever running job they wait for.
spec fn Simulator.will_book_before(self, to_book: [Int], horizon: Int) -> Bool {
  @calendar.will_end_by(to_book, @now, horizon) and every rank, hold in @plan.holds {
    if hold is some(span) and @jobs.get(rank)?.state is some(:running) {
      @calendar.will_end_by(to_book, span.end, horizon)
    }
  }
}

// Whether this was the reservation of a queued job that now has none.
spec fn Simulator.is_lifted(self, reservation: Reservation) -> Bool {
  rank = reservation.rank
  0 <= rank < @jobs.size == @plan.holds.size
    and @plan.holds[rank] is none
    and @jobs[rank].state is :queued
    and @jobs[rank].is_size_of(reservation.hold)
    and @jobs[rank].may_start_at(reservation.hold.start, @now)
}

// R9, as if every reservation had been lifted: whether each of those in `before` was kept exactly
// if it fit in its turn.
spec fn Simulator.kept_just_what_fit(self, before: [Span?]) -> Bool {
  before.size == @jobs.size and every rank, hold in before {
    if hold is some(span) and @jobs[rank].state is :queued {
      @plan.was_put_back_if_it_fit(@running_holds(), rank, span)
    }
  }
}

// The holds by rank, without the reservations.
spec fn Simulator.running_holds(self) -> [Span?] {
  range_list(0, min(@jobs.size, @plan.holds.size))
    .map(rank => if @jobs[rank].state is :running { @plan.holds[rank] } else { none })
}
