// The maintenance windows (R16 to R19). A window is known by its index in the input.
//
// Like an outage, a window stays in the plan once it has begun. Opening and running its course
// change nothing there, so they need no step, and are worked out from the time.
import ./plan { Plan, Span, is_part_of }
import ./workload { Release, Window }

// `span` is the seconds for which the window was really open, or none if it was cancelled.
pub data WindowOutcome { window: Window, span: Span? }

// `start` is the window's latest booking, or START until it has had one.
type Entry { window: Window, start: Int, has_had_release: Bool = false }

fn Entry.span(self) -> Span {
  Span { start: @start, end: @start + @window.duration, cores: @window.cores }
}

fn Entry.outcome(self, span: Span?) -> WindowOutcome {
  if span is none and not @has_had_release { panic("a window opens unless it's cancelled") }
  WindowOutcome { window: @window, span }
}

fn is_sooner(a: (Int, Int), b: (Int, Int)) -> Bool { a < b }

pub type Calendar {
  entries: List<Entry>,
  unannounced: List<Int>,             // With the next one last.
  releases: List<Release>,            // Those still to come, likewise.
  starts: Heap<(Int, Int)> = Heap(),  // Each booked window's start and index, and some old ones.
}
  claim is_heap(@starts.items(), is_sooner)
  claim every entry in @entries { entry.start >= entry.window.start }

// Whether each of a plan's windows is at its latest booking, with its CORES. It lasts its
// DURATION, or has ended if it has had a release. One that has yet to open is also listed where
// `lift` looks for it.
pub spec fn Calendar.describes(self, windows: [Span?], now: Int) -> Bool {
  windows.size == @entries.size and every index, window in windows {
    if window is some(span) {
      @entries[index].describes(span, now)
        and (span.start < now or @starts.items().has((span.start, index)))
    }
  }
}

spec fn Entry.describes(self, span: Span, now: Int) -> Bool {
  span.start == @start
    and span.cores == @window.cores
    and span.end <= @start + @window.duration
    and if @has_had_release { span.end <= now } else { span.end == @start + @window.duration }
}

pub spec fn Calendar.is_for(self, windows: [Window]) -> Bool {
  @entries.size == windows.size
    and every index, entry in @entries { entry.window == windows[index] }
}

pub spec fn Calendar.announces_at(self, time: Int) -> Bool {
  any entry in @entries { entry.window.time == time }
}

// Whether it has the same windows as `before`, and none has moved earlier or lost its release.
pub spec fn Calendar.follows(self, before: Calendar) -> Bool {
  @entries.size == before.entries.size and every index, entry in @entries {
    entry.window == before.entries[index].window
      and entry.start >= before.entries[index].start
      and (entry.has_had_release or not before.entries[index].has_had_release)
  }
}

// Whether these windows will have ended by `time`, wherever they're booked.
pub spec fn Calendar.will_end_by(self, indexes: [Int], drained: Int, time: Int) -> Bool {
  every index in indexes {
    0 <= index < @entries.size
      and max(@entries[index].start, drained) + @entries[index].window.duration <= time
  }
}

pub fn Calendar.new(windows: [Window], releases: [Release]) -> Calendar {
  claim result.is_for(windows)

  indexes = List.filled_by(windows.size, index => index)
  Calendar {
    entries: windows.map(window => Entry { window, start: window.start }),
    unannounced: indexes.sorted_by(index => (-windows[index].time, -index)),
    releases: releases.sorted_by(release => -release.time),
  }
}

pub fn Calendar.next_announcement(self) -> Int? { @entries[try @unannounced.last()].window.time }

pub fn Calendar.next_release(self) -> Int? { @releases.last()?.time }

// If this is false, no window is booked.
pub fn Calendar.may_have_bookings(self) -> Bool { not @starts.is_empty() }

// R17.
pub fn Calendar.release(edit self, edit plan: Plan, now: Int) {
  proved require @describes(plan.windows, now)
  claim @describes(plan.windows, now)
    and @follows(old self)
    and plan.has_all_but_windows_of(old plan)
  claim every time: Int { plan.out_of_service(time) <= (old plan).out_of_service(time) }
  claim every time: Int {
    if time >= plan.freed_until { plan.out_of_service(time) == (old plan).out_of_service(time) }
  }

  claim if (old plan).knows_of_freed_time() { plan.knows_of_freed_time() }
  claim (old self).next_release() == now or identical(plan, old plan)
  claim every index, window in plan.windows {
    if window is some(span) {
      (old plan.windows)[index] is some(before) and before.start == span.start
    } else {
      (old plan.windows)[index] is none
        or (old plan.windows)[index] is some(before)
          and before.start >= now
          and @entries[index].has_had_release
    }
  }

  while @releases.last() is some(release) and release.time == now {
    index = release.window_index
    @releases.pop()
    @entries[index].has_had_release = true
    if plan.windows[index] is some(span) and now < span.end {
      plan.set_window(index, if span.start < now { Span { ..span, end: now } } else { none })
    }
  }
}

// Books this second's windows for as long as they only take cores that are spare at their START,
// which needs no repair. Returns the rest, in order.
pub fn Calendar.announce(edit self, edit plan: Plan, now: Int) -> List<Int> {
  proved require @describes(plan.windows, now)
  claim @describes(plan.windows, now)
    and @follows(old self)
    and plan.has_all_but_windows_of(old plan)
  claim is_part_of(old plan.windows, plan.windows)
  claim every time: Int { plan.out_of_service(time) >= (old plan).out_of_service(time) }
  claim every time: Int {
    if (old plan).is_within_capacity(time) { plan.is_within_capacity(time) }
  }

  claim result.is_empty() or (old self).announces_at(now)
  claim if (old plan).knows_of_freed_time() { plan.knows_of_freed_time() }

  var unbooked = List<Int>()
  while @unannounced.last() is some(index) and @entries[index].window.time == now {
    @unannounced.pop()
    if @entries[index].has_had_release { continue }
    if unbooked.is_empty() and plan.has_room_for(@entries[index].span()) {
      @place(edit plan, index)
    } else {
      unbooked.push(index)
    }
  }

  unbooked
}

// Lifts the booked windows that start before the running jobs have drained, and returns them in
// R18's order. A later one would book the same start again, and can't be what delays another.
pub fn Calendar.lift(edit self, edit plan: Plan, now: Int, drained: Int) -> List<Int> {
  proved require @describes(plan.windows, now)
  claim @describes(plan.windows, now) and plan.has_all_but_windows_of(old plan)
  claim @entries == old @entries
  claim every time: Int { plan.out_of_service(time) <= (old plan).out_of_service(time) }
  claim every time: Int {
    if @will_end_by(result, now, time) {
      plan.out_of_service(time) == (old plan).out_of_service(time)
    }
  }

  claim if (old plan).knows_of_freed_time() { plan.knows_of_freed_time() }
  claim every index, window in plan.windows {
    window == (old plan.windows)[index]
      or (window is none
        and result.has(index)
        and (old plan.windows)[index] is some(span)
        and span.start >= now)
  }

  // R8: a booked window that is left doesn't meet a running job.
  claim every window in plan.windows {
    if window is some(span) { span.start < now or span.start >= drained }
  }

  var lifted = List<Int>()
  while @starts.peek() is some((start, index)) and start < drained {
    @starts.pop(is_sooner)
    if plan.windows[index] is some(span) and span.start >= now {
      plan.set_window(index, none)
      lifted.push(index)
    }
  }

  lifted.sorted_by(index => (@entries[index].window.time, index))
}

// Returns a time, from `earliest` on, by which these windows will have ended wherever they're
// booked.
pub fn Calendar.latest_end(self, indexes: [Int], drained: Int, earliest: Int) -> Int {
  claim result >= earliest and @will_end_by(indexes, drained, result)

  var latest = earliest
  for index in indexes {
    latest = max(latest, max(@entries[index].start, drained) + @entries[index].window.duration)
  }

  latest
}

// R18. The reservations before `drained` have to be lifted first, so that only running jobs count.
pub fn Calendar.book(edit self, edit plan: Plan, indexes: [Int], now: Int, drained: Int) {
  proved require @describes(plan.windows, now)
  claim @describes(plan.windows, now)
    and @follows(old self)
    and plan.has_all_but_windows_of(old plan)
  claim is_part_of(old plan.windows, plan.windows)
  claim every index in indexes { plan.windows.get(index) is some(some(_)) }
  claim plan.freed_until == (old plan).freed_until
  claim every time: Int { plan.out_of_service(time) >= (old plan).out_of_service(time) }
  claim every time: Int {
    if time < drained and (old plan).is_within_capacity(time) { plan.is_within_capacity(time) }
  }

  claim every time: Int {
    if (old self).will_end_by(indexes, drained, time) {
      plan.out_of_service(time) == (old plan).out_of_service(time)
    }
  }

  for index in indexes {
    invariant every at, entry in @entries { entry.start <= max((old @entries)[at].start, drained) }

    @entries[index].start = plan.earliest_booking(@entries[index].span(), drained)
    @place(edit plan, index)
  }
}

fn Calendar.place(edit self, edit plan: Plan, index: Int) {
  require 0 <= index < plan.windows.size, plan.windows[index] is none
  require not @entries[index].has_had_release
  claim every time: Int {
    plan.out_of_service(time)
      == (old plan).out_of_service(time) + @entries[index].span().cores_at(time)
  }

  plan.set_window(index, @entries[index].span())
  @starts.push((@entries[index].start, index), is_sooner)
}

// In input order, once there are no more events.
pub fn Calendar.outcomes(self, plan: Plan) -> List<WindowOutcome> {
  claim result.size == @entries.size
  claim every index, outcome in result {
    outcome.window == @entries[index].window and outcome.span == plan.windows[index]
  }

  List.filled_by(@entries.size, index => @entries[index].outcome(plan.windows[index]))
}

// The ID and seconds of each window that is booked or open after the second `time`, in input order.
pub fn Calendar.current(self, plan: Plan, time: Int) -> List<(Text, Span)> {
  var current = List<(Text, Span)>()
  for index, window in plan.windows {
    if window is some(span) and time < span.end { current.push((@entries[index].window.id, span)) }
  }

  current
}
