// The ranks of the running jobs, in the three orders in which the rules ask for them.
import sorted { SortedMap }
import ./plan { Span }

// A time and a job's rank, so that jobs with the same time come in queue order.
pub type Timed = (Int, Int)

pub type Running {
  starts: SortedMap<Timed, ()> = SortedMap(),  // For R8.
  ends: SortedMap<Timed, ()> = SortedMap(),    // When each reaches its runtime or estimate, for R7.
  hold_ends: SortedMap<Timed, ()>?,            // When each one's estimate is up, for R18.
}
  claim @starts.is_valid()
  claim if @hold_ends is some(hold_ends) { hold_ends.is_valid() }

// Whether this job is listed with this hold.
pub spec fn Running.has(self, rank: Int, hold: Span) -> Bool {
  @starts.has((hold.start, rank))
    and if @hold_ends is some(hold_ends) { hold_ends.has((hold.end, rank)) }
}

// Only windows wait for holds to end. Without any, that order isn't kept, since it would slow a
// replay by up to a fifth.
pub fn Running.new(has_windows: Bool) -> Running {
  Running { hold_ends: if has_windows { SortedMap() } else { none } }
}

pub fn Running.add(edit self, rank: Int, hold: Span, runtime: Int) {
  claim @has(rank, hold) and @keeps_all_but(rank, old self)

  _ = @starts.put((hold.start, rank), ())
  _ = @ends.put((end_time(hold, runtime), rank), ())
  if edit @hold_ends is some(hold_ends) { _ = hold_ends.put((hold.end, rank), ()) }
}

// `hold` is the one that the job is listed with.
pub fn Running.remove(edit self, rank: Int, hold: Span, runtime: Int) {
  claim @keeps_all_but(rank, old self)

  _ = @starts.remove((hold.start, rank))
  _ = @ends.remove((end_time(hold, runtime), rank))
  if edit @hold_ends is some(hold_ends) { _ = hold_ends.remove((hold.end, rank)) }
}

// For a job whose `hold` now lasts until `end`.
pub fn Running.resize(edit self, rank: Int, hold: Span, end: Int, runtime: Int) {
  require end > hold.start
  claim if (old self).has(rank, hold) { @has(rank, Span { ..hold, end }) }
  claim @keeps_all_but(rank, old self)

  _ = @ends.remove((end_time(hold, runtime), rank))
  _ = @ends.put((end_time(Span { ..hold, end }, runtime), rank), ())
  if edit @hold_ends is some(hold_ends) {
    _ = hold_ends.remove((hold.end, rank))
    _ = hold_ends.put((end, rank), ())
  }
}

pub spec fn Running.keeps_all_but(self, rank: Int, before: Running) -> Bool {
  every other: Int {
    every hold: Span {
      if other != rank and before.has(other, hold) { @has(other, hold) }
    }
  }
}

fn end_time(hold: Span, runtime: Int) -> Int { min(hold.start + runtime, hold.end) }

pub fn Running.first_to_end(self) -> Timed? { @ends.first()?.key }

// The ranks of those that end at or before `time`.
pub fn Running.ending_by(self, time: Int) -> List<Int> {
  @ends.iter().less_than((time + 1, 0)).map((end, _) => end.1)
}

// The rank of the one with the latest start, and on a tie, the last in queue order.
pub fn Running.last_started(self) -> Int? { @starts.last().map(start => start.key.1) }

// The hold that is last to end.
pub fn Running.last_to_drain(self) -> Timed? {
  hold_ends = @hold_ends else panic("only a window waits for the running jobs to drain")
  hold_ends.last()?.key
}
