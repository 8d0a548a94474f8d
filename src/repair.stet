// What gives way when an outage begins or a window is announced (R8, R18 and R9).
part of simulator

// Adds this second's outages to the plan. Returns a time from which the holds are still within
// capacity, or none if the outages only took cores that were spare.
fn Simulator.begin_outages(edit self) -> Int? {
  proved require @is_within_capacity()
  claim @plan.is_within_capacity_from(result else @now)
  claim if result is some(horizon) { horizon > @now }
  claim every time: Int { @cores_out(time) == (old self).cores_out(time) }
  claim @outages.size <= old @outages.size and @outages == (old @outages)[..@outages.size]
  claim @outages.last()?.time != @now
  claim if every outage in old @outages { outage.time != @now } {
    result is none and @outages == old @outages
  }

  claim if (old @plan).knows_of_freed_time() { @plan.knows_of_freed_time() }

  var horizon: Int? = none
  while @outages.last() is some(outage) and outage.time == @now {
    invariant @plan.is_within_capacity_from(horizon else @now)

    span = Span { start: @now, end: @now + outage.duration, cores: outage.cores }
    if not @plan.has_room_for(span) { horizon = max(horizon else @now, span.end) }
    @plan.add_outage(span)
    @outages.pop()
  }

  horizon
}

// Returns those of this second's windows that it takes a repair to book.
fn Simulator.announce_windows(edit self) -> List<Int> {
  claim @calendar.follows(old @calendar) and is_part_of(old @plan.windows, @plan.windows)
  claim every time: Int {
    if (old @plan).is_within_capacity(time) { @plan.is_within_capacity(time) }
  }

  claim if (old @plan).knows_of_freed_time() { @plan.knows_of_freed_time() }

  unbooked = @calendar.announce(edit @plan, @now)
  unbooked
}

// R8, R18 and R9. `outage_end` is the result of `begin_outages`, and the windows in `announced`
// have yet to be booked.
fn Simulator.repair(edit self, outage_end: Int?, announced: [Int]) {
  proved require @plan.is_within_capacity_from(outage_end else @now)
  proved require if outage_end is some(end) { end > @now }
  proved require @due.is_empty()
  claim if outage_end is none { @has_runs_of(old self) }
  claim @calendar.follows(old @calendar)
  claim every index, window in old @plan.windows {
    if window is some(before) {
      @plan.windows[index] is some(after)
        and (after == before or (outage_end is not none and @now <= before.start <= after.start))
    }
  }

  claim @has_promises_of(old self)
  claim @is_within_capacity()
  claim if (old @plan).knows_of_freed_time() { @plan.knows_of_freed_time() }

  // Without an outage, R18 would book each window where it is, and R8 would kill nothing.
  has_outage = outage_end is not none
  windows = if has_outage { @lift_windows() + announced } else { copy announced }
  horizon = @horizon(windows, outage_end else @now)
  displaced = @keep_what_fits(horizon, has_outage, windows)
  for rank in displaced.sorted() {
    @jobs[rank].displaced += 1
    _ = @reserve(rank)
  }
}

// Lifts the booked windows that an outage might delay, and returns them in R18's order.
fn Simulator.lift_windows(edit self) -> List<Int> {
  claim @drains_before_each_booking()
  claim if (old @plan).knows_of_freed_time() { @plan.knows_of_freed_time() }

  if not @calendar.may_have_bookings() { return [] }
  drained = @drained()
  @calendar.lift(edit @plan, @now, drained)
}

// Whether no booked window meets a running job.
spec fn Simulator.drains_before_each_booking(self) -> Bool {
  every window in @plan.windows {
    if window is some(span) { span.start < @now or @is_drained_by(span.start) }
  }
}

// Returns a time, from `earliest` on, by which these windows will have ended.
fn Simulator.horizon(self, windows: [Int], earliest: Int) -> Int {
  claim result >= earliest and @will_book_before(windows, result)

  if windows.is_empty() { return earliest }
  @calendar.latest_end(windows, @drained(), earliest)
}

// Whether these windows will end by `horizon`, whichever running job they wait for.
spec fn Simulator.will_book_before(self, windows: [Int], horizon: Int) -> Bool {
  @calendar.will_end_by(windows, @now, horizon) and every rank, hold in @plan.holds {
    if hold is some(span) and @jobs.get(rank)?.state is some(:running) {
      @calendar.will_end_by(windows, span.end, horizon)
    }
  }
}

// When the last of the running jobs' holds ends.
fn Simulator.drained(self) -> Int {
  claim result >= @now and @is_drained_by(result)
  claim every time: Int {
    if time >= @now and @is_drained_by(time) { result <= time }
  }

  (end, rank) = @running.last_to_drain() else return @now
  is_current = @jobs[rank].state is :running and @plan.hold(rank).end == end and end > @now
  if not is_current { panic("`running` is up to date") }
  end
}

// Returns the ranks of the jobs that were killed or lost their reservations. Everything fits from
// `horizon` on, so a reservation that starts there would be put back, and can't be what keeps
// another out. It's left in place.
fn Simulator.keep_what_fits(
  edit self,
  horizon: Int,
  has_outage: Bool,
  windows: [Int],
) -> List<Int> {
  proved require horizon >= @now and @will_book_before(windows, horizon) and @due.is_empty()
  proved require if has_outage {
    horizon > @now and @plan.is_within_capacity_from(horizon) and @drains_before_each_booking()
  } else {
    @is_within_capacity()
  }

  claim has_outage or @has_runs_of(old self)
  claim has_outage or every rank in result { (old self).run_start(rank) is none }
  claim @calendar.follows(old @calendar) and is_part_of(old @plan.windows, @plan.windows)
  claim every index in windows { @plan.windows.get(index) is some(some(_)) }
  claim @is_within_capacity()
  claim if (old @plan).knows_of_freed_time() { @plan.knows_of_freed_time() }

  // R9, as if every reservation had been lifted.
  claim every rank, hold in old @plan.holds {
    if hold is some(span) and @jobs[rank].state is :queued {
      @plan.was_put_back_if_it_fit(@running_holds(), rank, span)
    }
  }

  lifted = @lift_reservations_before(horizon)
  killed = if has_outage { @kill_excess() } else { List<Int>() }
  prove @is_within_capacity() by {
    if has_outage { fits_until_horizon(@plan, @now, horizon) }
  }

  @book_windows(windows, horizon)
  spec left = @plan.holds
  dropped = @put_back(lifted)
  proof repair_frees_enough(old @plan, @plan)
  prove every rank, hold in old @plan.holds {
    if hold is some(span) and @jobs[rank].state is :queued {
      @plan.was_put_back_if_it_fit(@running_holds(), rank, span)
    }
  } by {
    if hold is some(span) and @jobs[rank].state is :queued {
      late_reservations_can_stay(old @plan, @plan, @running_holds(), left, horizon, rank, span)
    }
  }

  killed + dropped
}

// R18.
fn Simulator.book_windows(edit self, windows: [Int], horizon: Int) {
  proved require @will_book_before(windows, horizon)
  proved require every rank, hold in @plan.holds {
    if hold is some(span) { @jobs[rank].state is :running or span.start >= horizon }
  }

  claim @calendar.follows(old @calendar)
  claim if (old self).is_within_capacity() { @is_within_capacity() }
  claim every time: Int {
    if time >= horizon {
      @plan.out_of_service(time) == (old @plan).out_of_service(time)
    }
  }

  if windows.is_empty() { return }
  drained = @drained()
  @calendar.book(edit @plan, windows, @now, drained)
  prove every time in drained..horizon { held(@plan.holds, time) == 0 }
}

// The holds by rank, without the reservations.
spec fn Simulator.running_holds(self) -> [Span?] {
  range_list(0, min(@jobs.size, @plan.holds.size))
    .map(rank => if @jobs[rank].state is :running { @plan.holds[rank] } else { none })
}

// Returns the ranks of the reservations that no longer fit.
fn Simulator.put_back(edit self, lifted: [Reservation]) -> List<Int> {
  proved require every reservation in lifted { @is_lifted(reservation) }
  proved require is_in_queue_order(lifted.map(reservation => reservation.rank))
  claim every reservation in lifted {
    @plan.was_put_back_if_it_fit(old @plan.holds, reservation.rank, reservation.hold)
  }

  claim if (old self).is_within_capacity() { @is_within_capacity() }
  claim every rank in result {
    any reservation in lifted { reservation.rank == rank }
  }

  claim @plan.freed_until >= old @plan.freed_until
  claim every reservation in lifted {
    @plan.holds[reservation.rank] == reservation.hold
      or (result.has(reservation.rank) and reservation.hold.end <= @plan.freed_until)
  }

  claim every rank, hold in @plan.holds {
    hold == (old @plan.holds)[rank] or any reservation in lifted { reservation.rank == rank }
  }

  var dropped = List<Int>()
  kept = @plan.put_back(lifted)
  for at, reservation in lifted {
    invariant @starts.times.size == @jobs.size
    invariant every rank, hold in old @plan.holds {
      hold is none or @starts.times[rank] == (old @starts.times)[rank]
    }

    invariant every done in 0..at {
      if kept[done] is some(hold) {
        @starts.times[lifted[done].rank] == hold.start
      } else {
        dropped.has(lifted[done].rank)
      }
    }

    if kept[at] is some(hold) {
      @starts.set(reservation.rank, hold.start)
    } else {
      dropped.push(reservation.rank)
    }
  }

  dropped
}

// Whether this was the reservation of a queued job that now has none.
spec fn Simulator.is_lifted(self, reservation: Reservation) -> Bool {
  rank = reservation.rank
  0 <= rank < @jobs.size == @plan.holds.size
    and @plan.holds[rank] is none
    and @jobs[rank].state is :queued
    and @jobs[rank].is_size_of(reservation.hold)
    and @jobs[rank].may_start_at(reservation.hold.start, @now)
}

// Returns them in queue order.
fn Simulator.lift_reservations_before(edit self, horizon: Int) -> List<Reservation> {
  proved require @due.is_empty()
  claim every reservation in result { @is_lifted(reservation) }
  claim is_in_queue_order(result.map(reservation => reservation.rank))
  claim is_part_of(@plan.holds, old @plan.holds)
  claim every time: Int {
    if (old @plan).is_within_capacity(time) { @plan.is_within_capacity(time) }
  }

  claim every rank, hold in @plan.holds {
    if hold is some(span) { @jobs[rank].state is :running or span.start >= horizon }
  }

  claim every reservation in result { (old @plan.holds)[reservation.rank] == reservation.hold }
  claim every rank, hold in @plan.holds {
    hold == (old @plan.holds)[rank] or any reservation in result { reservation.rank == rank }
  }

  var lifted = List<Reservation>(), from = 0
  while @reservation_before(horizon, from) is some(next) {
    invariant every reservation in lifted { @is_lifted(reservation) and reservation.rank < from }
    invariant every rank, start in @starts.times { rank >= from or start >= horizon }

    invariant every rank, hold in @plan.holds {
      hold == (old @plan.holds)[rank]
        or (hold is none and any reservation in lifted { reservation.rank == rank })
    }

    @starts.set(next.rank, no_time)
    @plan.lift_hold(next.rank)
    lifted.push(next)
    from = next.rank + 1
  }

  lifted
}

// Returns the ranks of the jobs that it killed. The reservations and booked windows for this second
// have to be lifted first, so that only running jobs, outages and open windows count.
fn Simulator.kill_excess(edit self) -> List<Int> {
  claim if result.is_empty() { identical(self, old self) }
  claim @plan.freed_until >= old @plan.freed_until
    and keeps_holds_after(@plan.holds, old @plan.holds, @plan.freed_until)
  claim every rank, hold in @plan.holds {
    hold == (old @plan.holds)[rank] or @jobs[rank].state is :running
  }

  claim is_part_of(@plan.holds, old @plan.holds)
  claim every time: Int {
    if (old @plan).is_within_capacity(time) { @plan.is_within_capacity(time) }
  }

  claim @plan.is_within_capacity(@now)
    or every rank, hold in @plan.holds { hold is none or @jobs[rank].state is :queued }

  var killed = List<Int>()
  while @plan.is_overloaded(@now) and @running.last_started() is some(rank) {
    start = @stop(rank)
    @lost += @jobs[rank].job.cores * (@now - start)
    killed.push(rank)
  }

  killed
}

// Whether every running job's hold has ended by `time`.
spec fn Simulator.is_drained_by(self, time: Int) -> Bool {
  every rank, hold in @plan.holds {
    if hold is some(span) and @jobs.get(rank)?.state is some(:running) { span.end <= time }
  }
}

// The first reservation in queue order, from the rank `from` on, that starts before `time`.
fn Simulator.reservation_before(self, time: Int, from: Int) -> Reservation? {
  rank = try @starts.first_before(time, from)
  start = @starts.times[rank]
  hold = @plan.hold(rank)
  if @jobs[rank].state is not :queued or hold.start != start { panic("`starts` is up to date") }
  Reservation { rank, hold }
}
