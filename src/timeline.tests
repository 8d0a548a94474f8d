type Second = Int where 0 <= it <= 40
type Length = Int where 1 <= it <= 12
type Cores = Int where 0 <= it <= 4

fn Steps.depth(self) -> Int {
  halves = @halves else return 0
  1 + max(halves.early.depth(), halves.late.depth())
}

test "the first gap is the one that a scan of every second finds" (
  spans: List<(Second, Length, Cores)>,
  room: Cores,
  length: Length,
  earliest: Second,
  slack: Second,
) {
  var timeline = Timeline(), loads = [0; 80]
  for (start, seconds, cores) in spans {
    timeline.add(start, start + seconds, cores)
    for time in start..start + seconds { loads[time] += cores }
  }

  latest = earliest + slack
  var gap: Int = earliest
  while loads[gap..min(gap + length, latest)].any(load => load > room) { gap += 1 }
  expect timeline.first_gap(room, length, earliest, latest) == gap
}

test "the tree stays shallow in any order, and shrinks as load is removed" {
  stride = each(1, 389, 999)
  starts = List.filled_by(1000, i => i * stride % 1000 * 4)
  var timeline = Timeline()
  for start in starts { timeline.add(start, start + 3, 1) }
  expect timeline.steps.depth() <= 12

  for start in starts { timeline.add(start, start + 3, -1) }
  expect timeline.steps.depth() == 0
}
