// The cores that the windows alone take. That says where a job can't run even on an idle machine,
// which stays true however the other jobs come and go.
import ./plan { Span, held }
import ./timeline { Timeline }

// It lags behind the plan, since most of the windows that an outage lifts book the same start
// again.
pub type WindowLoad { pub readonly windows: List<Span?>, changed: List<Int>, timeline: Timeline }
  claim every time: Int { @timeline.load(time) == held(@windows, time) }

// Whether it has each of these windows, or has been told that it changed.
pub spec fn WindowLoad.tracks(self, windows: [Span?]) -> Bool {
  @windows.size == windows.size
    and every index, window in windows { @windows[index] == window or @changed.has(index) }
}

// Whether these windows take more than `room` cores at some second of start..end.
pub spec fn is_blocked(windows: [Span?], room: Int, start: Int, end: Int) -> Bool {
  any time in start..end { held(windows, time) > room }
}

// Whether they block `length` seconds from each start in from..until.
pub spec fn rules_out(windows: [Span?], room: Int, length: Int, from: Int, until: Int) -> Bool {
  every start in from..until { is_blocked(windows, room, start, start + length) }
}

pub fn WindowLoad.new(window_count: Size) -> WindowLoad {
  claim result.windows == List.filled(window_count, none)

  WindowLoad { windows: List.filled(window_count, none), changed: [], timeline: Timeline() }
}

pub fn WindowLoad.note_change(edit self, index: Int) { @changed.push(index) }

// Returns the end of the last window that was moved or taken away, or `now` if that's later.
pub fn WindowLoad.catch_up(edit self, windows: [Span?], now: Int) -> Int {
  proved require @tracks(windows)
  claim @windows == windows and result >= now
  claim every time: Int {
    if time >= result { held(@windows, time) >= held(old @windows, time) }
  }

  var reopened_until = now
  while @changed.pop() is some(index) {
    if @windows[index] == windows[index] { continue }
    if @windows[index] is some(span) {
      @timeline.add(span.start, span.end, -span.cores)
      reopened_until = max(reopened_until, span.end)
    }

    if windows[index] is some(span) { @timeline.add(span.start, span.end, span.cores) }
    @windows[index] = windows[index]
  }

  reopened_until
}

// Returns the first start in earliest..latest that the windows don't block, or else `latest`.
pub fn WindowLoad.first_gap(self, room: Int, length: Int, earliest: Int, latest: Int) -> Int {
  require room >= 0, length > 0, earliest <= latest
  claim earliest <= result <= latest and rules_out(@windows, room, length, earliest, result)

  min(@timeline.first_gap(room, length, earliest, latest + length), latest)
}
