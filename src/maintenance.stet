// The maintenance windows (R16 to R19). A window is known by its index in the input.
//
// Like an outage, a window stays in the plan once it has begun. Opening and running its course
// change nothing there, so they need no step, and are worked out from the time.
import ./plan { Plan, Span }
import ./workload { Release, Window }

// `span` is the seconds for which the window was really open, or none if it was cancelled.
pub data WindowOutcome { window: Window, span: Span? }

// `start` is the window's latest booking, or START until it has had one.
type Entry { window: Window, start: Int, has_had_release: Bool = false }

fn Entry.span(self) -> Span {
  Span { start: @start, end: @start + @window.duration, cores: @window.cores }
}

fn Entry.outcome(self, span: Span?) -> WindowOutcome {
  if span is none and not @has_had_release { panic("a window opens unless it's cancelled") }
  WindowOutcome { window: @window, span }
}

fn is_sooner(a: (Int, Int), b: (Int, Int)) -> Bool { a < b }

pub type Calendar {
  entries: List<Entry>,
  unannounced: List<Int>,             // With the next one last.
  releases: List<Release>,            // Those still to come, likewise.
  starts: Heap<(Int, Int)> = Heap(),  // Each booked window's start and index, and some old ones.
}

pub fn Calendar.new(windows: [Window], releases: [Release]) -> Calendar {
  indexes = List.filled_by(windows.size, index => index)
  Calendar {
    entries: windows.map(window => Entry { window, start: window.start }),
    unannounced: indexes.sorted_by(index => (-windows[index].time, -index)),
    releases: releases.sorted_by(release => -release.time),
  }
}

pub fn Calendar.next_announcement(self) -> Int? { @entries[try @unannounced.last()].window.time }

pub fn Calendar.next_release(self) -> Int? { @releases.last()?.time }

// R17. Returns whether any time was freed.
pub fn Calendar.release(edit self, edit plan: Plan, now: Int) -> Bool {
  var has_freed_time = false
  while @releases.last() is some(release) and release.time == now {
    index = release.window_index
    @releases.pop()
    @entries[index].has_had_release = true
    if plan.windows[index] is some(span) and now < span.end {
      plan.set_window(index, if span.start < now { Span { ..span, end: now } } else { none })
      has_freed_time = true
    }
  }

  has_freed_time
}

// Books this second's windows for as long as they only take cores that are spare at their START,
// which needs no repair. Returns the rest, in order.
pub fn Calendar.announce(edit self, edit plan: Plan, now: Int) -> List<Int> {
  var unbooked = List<Int>()
  while @unannounced.last() is some(index) and @entries[index].window.time == now {
    @unannounced.pop()
    if @entries[index].has_had_release { continue }
    if unbooked.is_empty() and plan.has_room_for(@entries[index].span()) {
      @place(edit plan, index)
    } else {
      unbooked.push(index)
    }
  }

  unbooked
}

// Lifts the booked windows that start before the running jobs have drained, and returns them in
// R18's order. A later one would book the same start again, and can't be what delays another.
pub fn Calendar.lift(edit self, edit plan: Plan, now: Int, drained: Int) -> List<Int> {
  var lifted = List<Int>()
  while @starts.peek() is some((start, index)) and start < drained {
    @starts.pop(is_sooner)
    if start >= now and plan.windows[index] is not none {
      plan.set_window(index, none)
      lifted.push(index)
    }
  }

  lifted.sorted_by(index => (@entries[index].window.time, index))
}

// Returns a time, from `horizon` on, by which these windows will have ended wherever they're
// booked.
pub fn Calendar.latest_end(self, indexes: [Int], drained: Int, horizon: Int) -> Int {
  var latest = horizon
  for index in indexes {
    latest = max(latest, max(@entries[index].start, drained) + @entries[index].window.duration)
  }

  latest
}

// R18. The reservations before `drained` have to be lifted first, so that only running jobs count.
pub fn Calendar.book(edit self, edit plan: Plan, indexes: [Int], drained: Int) {
  for index in indexes {
    @entries[index].start = plan.earliest_booking(@entries[index].span(), drained)
    @place(edit plan, index)
  }
}

fn Calendar.place(edit self, edit plan: Plan, index: Int) {
  require 0 <= index < plan.windows.size, plan.windows[index] is none

  plan.set_window(index, @entries[index].span())
  @starts.push((@entries[index].start, index), is_sooner)
}

// In input order, once there are no more events.
pub fn Calendar.outcomes(self, plan: Plan) -> List<WindowOutcome> {
  List.filled_by(@entries.size, index => @entries[index].outcome(plan.windows[index]))
}

// The ID and seconds of each window that is booked or open after the second `time`, in input order.
pub fn Calendar.current(self, plan: Plan, time: Int) -> List<(Text, Span)> {
  var current = List<(Text, Span)>()
  for index, window in plan.windows {
    if window is some(span) and time < span.end { current.push((@entries[index].window.id, span)) }
  }

  current
}
