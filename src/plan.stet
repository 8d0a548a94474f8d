// Who holds which cores and when, and the planning decisions that are made from that alone.
// Nothing here knows a job's runtime or a future record (R2).
import ./timeline { Timeline }

// Some cores for the seconds start..end: a job's hold, or an outage.
pub data Span { start: Int, end: Int, cores: Int } where start < end, cores > 0

// A job is known by its rank, which is its place in queue order.
pub type Plan {
  pub readonly cores: Int,
  pub readonly outages: List<Span>,
  pub readonly holds: List<Span?>,  // By rank, for each job that is running or reserved.
  timeline: Timeline,
}
  // The timeline is only an index of the outages and holds, and is never out of date.
  claim every time: Int {
    @timeline.load(time) == failed(@outages, time) + held(@holds, time)
  }

pub spec fn Span.cores_at(self, time: Int) -> Int {
  if @start <= time < @end { @cores } else { 0 }
}

pub spec fn cores_held(hold: Span?, time: Int) -> Int {
  if hold is some(span) { span.cores_at(time) } else { 0 }
}

pub spec fn held(holds: [Span?], time: Int) -> Int {
  claim result >= 0

  holds.sum(hold => cores_held(hold, time))
}

pub spec fn failed(outages: [Span], time: Int) -> Int {
  outages.sum(outage => outage.cores_at(time))
}

// R2.
pub spec fn Plan.capacity(self, time: Int) -> Int { max(@cores - failed(@outages, time), 0) }

// R3: whether `cores` more, beside the holds `others`, are within capacity throughout start..end.
pub spec fn Plan.fits(self, others: [Span?], start: Int, end: Int, cores: Int) -> Bool {
  every time in start..end { cores + held(others, time) <= @capacity(time) }
}

pub fn Plan.new(cores: Int, job_count: Size) -> Plan {
  Plan { cores, outages: [], holds: List.filled(job_count, none), timeline: Timeline() }
}

pub fn Plan.add_outage(edit self, outage: Span) {
  claim @outages == old @outages + [outage]

  @outages.push(outage)
  @timeline.add(outage.start, outage.end, outage.cores)
}

// Replaces or removes a job's hold, whether or not the new one fits.
pub fn Plan.set_hold(edit self, rank: Int, hold: Span?) {
  require 0 <= rank < @holds.size
  claim @holds == (old @holds).with_item_at(rank, hold)

  if @holds[rank] is some(span) { @timeline.add(span.start, span.end, -span.cores) }
  if hold is some(span) { @timeline.add(span.start, span.end, span.cores) }
  @holds[rank] = hold
}

// P1: returns the first start, from `now` on, at which a job fits beside all the holds.
pub fn Plan.earliest_fit(self, now: Int, cores: Int, estimate: Int) -> Int {
  require 1 <= cores <= @cores, estimate > 0
  claim result >= now
  claim @fits(@holds, result, result + estimate, cores)
  claim every start in now..result { not @fits(@holds, start, start + estimate, cores) }
  claim terminates

  @timeline.first_gap(@cores - cores, estimate, now, Int.max_value())
}
