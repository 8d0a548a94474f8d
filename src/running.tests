fn hold(start: Int, end: Int) -> Span { Span { start, end, cores: 1 } }

test "a job ends by its runtime, but drains by its hold" {
  var running = Running(has_windows: true)
  running.add(0, hold(2, 30), 3)
  running.add(1, hold(2, 9), 50)
  running.add(2, hold(1, 20), 50)
  expect running.first_to_end() == (5, 0)
  expect running.ending_by(9) == [0, 1]
  expect running.last_started() == 1
  expect running.last_to_drain() == (30, 0)

  running.remove(0, hold(2, 30), 3)
  running.resize(1, hold(2, 9), 25, 50)
  expect running.first_to_end() == (20, 2)
  expect running.last_to_drain() == (25, 1)

  running.remove(1, hold(2, 25), 50)
  expect running.first_to_end() == (20, 2)
  expect running.last_started() == 2
  expect running.last_to_drain() == (20, 2)
}
