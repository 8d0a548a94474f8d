// Why the simulator's shortcuts are safe.
part of plan

// No job gains an earlier fit from `from` on, unless some cores were given up from then on.
proof fn stays_settled(before: Plan, after: Plan, from: Int) {
  require after.cores == before.cores, after.holds.size == before.holds.size
  require every time: Int {
    if time >= from {
      after.out_of_service(time) >= before.out_of_service(time)
        and held(after.holds, time) >= held(before.holds, time)
    }
  }

  claim every rank, hold in after.holds {
    if hold == before.holds[rank] and before.is_settled(from, rank) { after.is_settled(from, rank) }
  }
}

// Holds that are no larger, job by job, are no larger in all.
pub proof fn held_at_most(a: [Span?], a_time: Int, b: [Span?], b_time: Int) {
  require a.size == b.size
  require every rank in 0..a.size { cores_held(a[rank], a_time) <= cores_held(b[rank], b_time) }
  claim held(a, a_time) <= held(b, b_time)

  if a.size > 0 {
    held_at_most(a[..a.size - 1], a_time, b[..b.size - 1], b_time)
  }
}

// A repair needn't free the time of the reservations that it lifts and puts back. It's enough to
// free that of the holds that it takes away for good.
pub proof fn repair_frees_enough(before: Plan, after: Plan) {
  require after.cores == before.cores, after.freed_until >= before.freed_until
  require every time: Int { after.out_of_service(time) >= before.out_of_service(time) }
  require is_part_of(after.holds, before.holds)
  require keeps_holds_after(after.holds, before.holds, after.freed_until)
  claim if before.knows_of_freed_time() { after.knows_of_freed_time() }

  stays_settled(before, after, after.freed_until)
}

// If all is within capacity now and from `horizon` on, and nothing starts in between, then all is
// within capacity in between. A window may start in between once the running jobs have drained.
pub proof fn fits_until_horizon(plan: Plan, now: Int, horizon: Int) {
  require now < horizon
  require plan.is_within_capacity(now), plan.is_within_capacity_from(horizon)
  require every outage in plan.outages { outage.start <= now }
  require every hold in plan.holds {
    if hold is some(span) and span.start < horizon {
      span.start <= now and every window in plan.windows {
        if window is some(booked) { booked.start <= now or booked.start >= span.end }
      }
    }
  }

  claim plan.is_within_capacity_from(now)

  // While any job runs, holds, outages and windows can only end, so the load only falls.
  prove every time in now..horizon { plan.is_within_capacity(time) }
}

// R9 comes out the same whether it lifts every reservation, which leaves the holds `running`, or
// only those that start before `horizon`, which leaves the holds `left`.
pub proof fn late_reservations_can_stay(
  before: Plan,
  after: Plan,
  running: [Span?],
  left: [Span?],
  horizon: Int,
  rank: Int,
  hold: Span,
) {
  require every time: Int {
    if time >= horizon { held(before.holds, time) <= after.capacity(time) }
  }

  require is_part_of(running, left),
    is_part_of(left, before.holds),
    is_part_of(after.holds, before.holds)
  require every other, kept in left {
    if kept is some(span) { running[other] == kept or span.start >= horizon }
  }

  require 0 <= rank < left.size, before.holds[rank] == hold, running[rank] is none
  require if left[rank] is none {
    after.was_put_back_if_it_fit(left, rank, hold)
  } else {
    after.holds[rank] == hold
  }

  claim after.was_put_back_if_it_fit(running, rank, hold)

  spec fewer = after.holds[..rank] + running[rank..]
  spec more = after.holds[..rank] + left[rank..]
  spec others = before.holds.with_item_at(rank, none)
  prove every time in hold.start..hold.end {
    if time >= horizon { hold.cores + held(fewer, time) <= after.capacity(time) }
  } by {
    held_at_most(fewer, time, others, time)
  }

  if left[rank] is none {
    prove every time in hold.start..hold.end {
      if time >= horizon { hold.cores + held(more, time) <= after.capacity(time) }
    } by {
      held_at_most(more, time, others, time)
    }

    prove every time in hold.start..hold.end {
      if time < horizon { held(fewer, time) == held(more, time) }
    } by {
      held_at_most(fewer, time, more, time)
    }
  }
}

// Whether a pass from the holds `before` has dealt with just the jobs below the rank `next`.
spec fn Plan.took_turns_before(self, before: [Span?], next: Int) -> Bool {
  @holds.size == before.size and every rank, hold in @holds {
    if rank < next { hold is none or @took_turn(before, @now, rank) } else { hold == before[rank] }
  }
}

// A job doesn't fit where the windows alone leave it no room.
proof fn windows_rule_out(plan: Plan, rank: Int, hold: Span) {
  require 0 <= rank < plan.holds.size,
    plan.holds[rank] == hold,
    plan.window_load.windows == plan.windows
  claim every start in plan.now..min(plan.not_before.times[rank], hold.start) {
    not plan.fits(
      plan.holds.with_item_at(rank, none),
      start,
      start + hold.end - hold.start,
      hold.cores,
    )
  }

  prove every time: Int { failed(plan.outages, time) >= 0 }
}

// The jobs that the windows keep out of the freed time would stay where they are in their turns.
proof fn passed_over(plan: Plan, before: [Span?], from: Int, until: Int) {
  require 0 <= from <= until <= plan.holds.size, plan.took_turns_before(before, from)
  require plan.window_load.windows == plan.windows, plan.knows_of_freed_time()
  require every rank in from..until { plan.not_before.times[rank] >= plan.freed_until }
  claim plan.took_turns_before(before, until)

  prove every rank in from..until {
    plan.holds[rank] is none or plan.took_turn(before, plan.now, rank)
  } by {
    if plan.holds[rank] is some(hold) { windows_rule_out(plan, rank, hold) }
  }
}

proof fn one_more_turn(plan: Plan, after: Plan, before: [Span?], rank: Int) {
  require 0 <= rank < plan.holds.size == after.holds.size, plan.took_turns_before(before, rank)
  require after.has_capacity_of(plan), after.now == plan.now
  require after.holds == plan.holds.with_item_at(rank, after.holds[rank])
  require if after.holds[rank] is some(hold) {
    after.is_settled(after.now, rank)
      and (plan.holds[rank] == hold
        or after.fits_in_new_seconds(after.holds.with_item_at(rank, none), plan.holds[rank], hold))
  }

  claim after.took_turns_before(before, rank + 1)

  prove (after.holds[..rank] + before[rank..]).with_item_at(rank, none)
    == after.holds.with_item_at(rank, none)
  prove every done in 0..rank { after.holds[..done] == plan.holds[..done] }
}
