fn span(start: Int, end: Int, cores: Int) -> Span { Span { start, end, cores } }

fn plan_with(cores: Int, holds: [Span]) -> Plan {
  var plan = Plan(cores, holds.size)
  for rank, hold in holds { plan.set_hold(rank, hold) }
  plan
}

test "a job backfills a gap only if its whole estimate fits" {
  plan = plan_with(4, [span(0, 10, 2), span(10, 15, 4)])
  expect plan.earliest_fit(1, 2, 9) == 1
  expect plan.earliest_fit(1, 2, 10) == 15
  expect plan.earliest_fit(1, 3, 1) == 15
  expect plan.earliest_fit(20, 4, 1) == 20
}

test "outages add up, even past the machine's size" {
  var plan = Plan(2, 0)
  plan.add_outage(span(4, 7, 2))
  plan.add_outage(span(4, 9, 1))
  expect plan.earliest_fit(4, 1, 3) == 7
  expect plan.earliest_fit(4, 2, 3) == 9
}

test "a window lowers capacity over its seconds, until it's taken away" {
  var plan = Plan(4, 0, 1)
  plan.set_window(0, span(10, 15, 3))
  expect plan.earliest_fit(0, 2, 10) == 0
  expect plan.earliest_fit(0, 2, 11) == 15
  expect plan.earliest_fit(0, 1, 11) == 0
  plan.set_window(0, none)
  expect plan.earliest_fit(0, 4, 11) == 0
}

test "a window waits for the running jobs, and overlaps anything once they've drained" {
  var plan = Plan(4, 2, 1)
  plan.set_hold(0, span(0, 10, 2))
  plan.set_hold(1, span(10, 20, 4))
  plan.set_window(0, span(6, 30, 1))
  expect plan.earliest_booking(span(2, 6, 2), 10) == 2
  expect plan.earliest_booking(span(2, 7, 2), 10) == 10
  expect plan.earliest_booking(span(2, 50, 1), 10) == 2
  expect plan.earliest_booking(span(12, 13, 4), 10) == 12
}

test "a pass leaves later reservations in place, so the spec's second example takes two" {
  var plan = plan_with(4, [span(0, 10, 4), span(10, 15, 2)])
  plan.advance_to(2)
  plan.add_outage(span(2, 5, 1))
  plan.set_hold(0, span(15, 25, 4))
  expect plan.compress_once()
  expect plan.holds == [span(15, 25, 4), span(2, 7, 2)]
  expect plan.compress_once()
  expect plan.holds == [span(7, 17, 4), span(2, 7, 2)]
  expect not plan.compress_once()
}

test "a reservation can slide into a gap that is shorter than itself" {
  var plan = plan_with(1, [span(0, 5, 1), span(5, 15, 1)])
  plan.advance_to(3)
  plan.set_hold(0, span(0, 4, 1))
  expect plan.compress_once()
  expect plan.holds == [span(0, 4, 1), span(4, 14, 1)]
}

test "time is freed by what shrinks or goes, and not by what grows or is put back" {
  var plan = Plan(2, 3, 1)
  plan.advance_to(0)
  for rank in 0..3 { expect plan.reserve(rank, 2, 10) == 10 * rank }
  plan.set_hold(2, span(20, 35, 2))
  plan.set_window(0, span(40, 50, 1))
  plan.lift_hold(1)
  _ = plan.put_back([Reservation { rank: 1, hold: span(10, 20, 2) }])
  expect not plan.has_freed_time()

  plan.set_hold(0, each(span(0, 4, 2), none))
  expect plan.freed_until == 10

  plan.lift_hold(1)
  plan.add_outage(span(0, 11, 1))
  _ = plan.put_back([Reservation { rank: 1, hold: span(10, 20, 2) }])
  expect plan.freed_until == 20

  plan.set_window(0, none)
  expect plan.freed_until == 50

  _ = plan.compress()
  expect not plan.has_freed_time()
}

test "a reservation is put back beside those kept before it, and not those that were dropped" {
  var plan = Plan(4, 4)
  plan.set_hold(0, span(0, 10, 2))
  plan.add_outage(span(3, 17, 2))
  kept = plan.put_back([
    Reservation { rank: 1, hold: span(10, 15, 3) },
    Reservation { rank: 2, hold: span(10, 20, 1) },
    Reservation { rank: 3, hold: span(16, 30, 2) },
  ])

  expect kept == [none, span(10, 20, 1), none]
  expect plan.holds == [span(0, 10, 2), none, span(10, 20, 1), none]
}

test "a span has room until the first second that is too full for it" {
  plan = plan_with(4, [span(0, 10, 2), span(10, 15, 4), span(20, 25, 3)])
  expect plan.room_until(span(3, each(10, 11, 99), 2)) == 10
  expect plan.room_until(span(3, 9, 2)) == 9
  expect plan.room_until(span(3, 9, 3)) == 3
  expect plan.room_until(span(15, 99, 2)) == 20
  expect plan.room_until(span(15, 99, 1)) == 99
}
