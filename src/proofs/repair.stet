// Why a repair needn't lift every reservation.
part of simulator

// `left` is the holds that weren't lifted or killed.
proof fn repair_lifts_enough(before: Plan, after: Simulator, left: [Span?], horizon: Int) {
  require every time: Int {
    if time >= horizon { held(before.holds, time) <= after.plan.capacity(time) }
  }

  require is_part_of(after.running_holds(), left),
    is_part_of(left, before.holds),
    is_part_of(after.plan.holds, before.holds)
  require every rank, hold in left {
    if hold is some(span) { after.running_holds()[rank] == hold or span.start >= horizon }
  }

  require every rank, hold in before.holds {
    if hold is some(span) and after.jobs[rank].state is :queued {
      if left[rank] is none {
        after.plan.was_put_back_if_it_fit(left, rank, span)
      } else {
        after.plan.holds[rank] == hold
      }
    }
  }

  claim after.kept_just_what_fit(before.holds)

  prove every rank, hold in before.holds {
    if hold is some(span) and after.jobs[rank].state is :queued {
      after.plan.was_put_back_if_it_fit(after.running_holds(), rank, span)
    }
  } by {
    if hold is some(span) and after.jobs[rank].state is :queued {
      late_reservations_can_stay(
        before,
        after.plan,
        after.running_holds(),
        left,
        horizon,
        rank,
        span,
      )
    }
  }
}
