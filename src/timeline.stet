// The number of cores that are taken at each second, indexed so that a search for room can jump
// over any stretch that is all free or all full.

// A load that is 0 before its first step and after its last.
pub type Timeline { steps: Steps }
  claim @steps.total == 0

// One or more steps in the load, as a tree ordered by time. Each leaf is one step.
type Steps {
  first: Int,  // The time of the first step.
  last: Int,   // The time of the last step.
  total: Int,  // The sum of the steps.
  low: Int,    // The least of their running sums.
  high: Int,   // The greatest of their running sums.
  halves: Box<Halves>?,
}
  claim @first <= @last and @low <= @total <= @high
  claim if @halves is some(halves) {
    @first == halves.early.first
      and @last == halves.late.last
      and halves.early.last < halves.late.first
      and @total == halves.early.total + halves.late.total
      and @low == min(halves.early.low, halves.early.total + halves.late.low)
      and @high == max(halves.early.high, halves.early.total + halves.late.high)
  } else {
    @first == @last and @low == @total and @high == @total
  }

type Halves { early: Steps, late: Steps }

pub spec fn Timeline.load(self, time: Int) -> Int { @steps.sum_to(time) }

// Whether the load is at most `room` at every second of start..end.
pub spec fn Timeline.stays_within(self, room: Int, start: Int, end: Int) -> Bool {
  every time in start..end { @load(time) <= room }
}

pub fn Timeline.new() -> Timeline {
  claim every time: Int { result.load(time) == 0 }

  Timeline { steps: Steps.flat() }
}

// Adds `cores`, which may be negative, to the load at each second of start..end.
pub fn Timeline.add(edit self, start: Int, end: Int, cores: Int) {
  require start <= end
  claim every time: Int {
    @load(time) == (old self).load(time) + (if start <= time < end { cores } else { 0 })
  }

  @steps.add_between(start, end, cores)
}

// Returns the first start, from `earliest` on, after which the load stays within `room` for
// `length` seconds. The seconds from `latest` on count as free, so the result is at most that.
// It's inline since R10 calls it for each job in each pass.
pub inline fn Timeline.first_gap(self, room: Int, length: Int, earliest: Int, latest: Int) -> Int {
  require room >= 0, length > 0, earliest <= latest
  claim earliest <= result <= latest
  claim @stays_within(room, result, min(result + length, latest))
  claim every start in earliest..result {
    not @stays_within(room, start, min(start + length, latest))
  }

  min(@steps.skip_full(@steps.last + 1, room, length, earliest, latest), latest)
}

// Returns the first second of start..end at which the load is over `room`, or else `end`.
pub fn Timeline.gap_end(self, room: Int, start: Int, end: Int) -> Int {
  require room >= 0, start <= end
  claim start <= result <= end and @stays_within(room, start, result)
  claim result == end or @load(result) > room

  min(@steps.first_full(@steps.last + 1, room, start) else end, end)
}

// The sum of the steps at or before `time`.
spec fn Steps.sum_to(self, time: Int) -> Int {
  claim if time < @first { result == 0 } else { @low <= result <= @high }
  claim if time >= @last { result == @total }

  if @halves is some(halves) { return halves.early.sum_to(time) + halves.late.sum_to(time) }
  if time < @first { 0 } else { @total }
}

spec fn Steps.exceeds(self, room: Int, start: Int, end: Int) -> Bool {
  any time in start..end { @sum_to(time) > room }
}

fn Steps.single(time: Int, change: Int) -> Steps {
  Steps { first: time, last: time, total: change, low: change, high: change, halves: none }
}

fn Steps.joined(take halves: Box<Halves>) -> Steps {
  proved require halves.early.last < halves.late.first

  Steps {
    first: halves.early.first,
    last: halves.late.last,
    total: halves.early.total + halves.late.total,
    low: min(halves.early.low, halves.early.total + halves.late.low),
    high: max(halves.early.high, halves.early.total + halves.late.high),
    halves,
  }
}

fn Steps.flat() -> Steps { Steps.single(0, 0) }

fn Steps.is_flat(self) -> Bool { @low == 0 and @high == 0 }

// A node splits at the highest bit in which its times differ, as in a Patricia trie. That's what
// the comparisons of XORs are for: with no rebalancing, the tree is no deeper than a time has bits.
fn Steps.add(edit self, at: Int, change: Int) {
  claim @first >= min(old @first, at) and @last <= max(old @last, at)
  claim @total == old @total + change
  claim every time: Int {
    @sum_to(time) == (old self).sum_to(time) + (if at <= time { change } else { 0 })
  }

  spread = @first ^ @last
  is_leaf = @halves is none
  if at < @first and (is_leaf or (at ^ @first) > spread) {
    late = replace(edit self, Steps.flat())
    self = Steps.joined(Box.of(Halves { early: Steps.single(at, change), late }))
  } else if at > @last and (is_leaf or (at ^ @last) > spread) {
    early = replace(edit self, Steps.flat())
    self = Steps.joined(Box.of(Halves { early, late: Steps.single(at, change) }))
  } else if is_leaf {
    @total += change
    @low = @total
    @high = @total
  } else {
    var halves = @halves.take() else panic("a node that isn't a leaf has halves")
    if halves.is_early(at) { halves.early.add(at, change) } else { halves.late.add(at, change) }
    self = Steps.rejoined(halves)
  }
}

// Adds two opposite steps. They share one way down the tree until they part, which is most of it if
// they're close.
fn Steps.add_between(edit self, start: Int, end: Int, change: Int) {
  proved require start <= end
  claim @first >= min(old @first, start) and @last <= max(old @last, end)
  claim @total == old @total
  claim every time: Int {
    @sum_to(time) == (old self).sum_to(time) + (if start <= time < end { change } else { 0 })
  }

  if not @has_half_for(start, end) {
    @add(start, change)
    @add(end, -change)
    return
  }

  var halves = @halves.take() else panic("a node that isn't a leaf has halves")
  if halves.is_early(end) {
    halves.early.add_between(start, end, change)
  } else {
    halves.late.add_between(start, end, change)
  }

  self = Steps.rejoined(halves)
}

// Whether steps at both times belong in the same half.
fn Steps.has_half_for(self, start: Int, end: Int) -> Bool {
  halves = @halves else return false
  @first <= start and end <= @last and (halves.is_early(end) or not halves.is_early(start))
}

// A step that cancels out is dropped, or the tree would grow with every move of a reservation.
inline fn Steps.rejoined(take halves: Box<Halves>) -> Steps {
  proved require halves.early.last < halves.late.first

  if halves.early.is_flat() { return take halves.late }
  if halves.late.is_flat() { return take halves.early }
  Steps.joined(halves)
}

// Whether a step at this time belongs in the early half.
fn Halves.is_early(self, at: Int) -> Bool {
  at <= @early.last or (at < @late.first and (at ^ @early.last) < (at ^ @late.first))
}

// Moves `start` past each start that is ruled out by a second of @first..until, where `until` is
// the time of the next step after these. The steps before these have been subtracted from `room`.
// It's inline since many of its calls end at the first two tests.
inline fn Steps.skip_full(
  self,
  until: Int,
  room: Int,
  length: Int,
  start: Int,
  latest: Int,
) -> Int {
  proved require @last < until and length > 0
  claim @skips_to(result, until, room, length, start, latest)

  if until <= start or @high <= room or @first >= min(start + length, latest) { return start }
  if @low > room { return until }
  @skip_full_halves(until, room, length, start, latest)
}

fn Steps.skip_full_halves(
  self,
  until: Int,
  room: Int,
  length: Int,
  start: Int,
  latest: Int,
) -> Int {
  proved require @last < until and length > 0
  claim @skips_to(result, until, room, length, start, latest)

  halves = @halves else panic("a single step is either free or full")
  next = halves.early.skip_full(halves.late.first, room, length, start, latest)
  halves.late.skip_full(until, room - halves.early.total, length, next, latest)
}

spec fn Steps.skips_to(
  self,
  next: Int,
  until: Int,
  room: Int,
  length: Int,
  start: Int,
  latest: Int,
) -> Bool {
  (next == start or max(start, @first) < next <= until)
    and not @exceeds(room, max(next, @first), min(until, min(next + length, latest)))
    and every skipped in start..min(next, latest) {
      @exceeds(room, max(skipped, @first), min(until, min(skipped + length, latest)))
    }
}

// The first second of @first..until, from `start` on, that is over `room`. `until` and `room` are
// as in `skip_full`.
fn Steps.first_full(self, until: Int, room: Int, start: Int) -> Int? {
  proved require @last < until
  claim not @exceeds(room, max(start, @first), result else until)
  claim if result is some(time) { max(start, @first) <= time < until and @sum_to(time) > room }

  if until <= start or @high <= room { return none }
  if @low > room { return max(start, @first) }

  halves = @halves else panic("a single step is either free or full")
  halves.early.first_full(halves.late.first, room, start)
    else halves.late.first_full(until, room - halves.early.total, start)
}
