// A time for each job, indexed so that those with early times can be found in queue order without
// looking at the rest.

const group_size = 8

// The time of a job that has none. It isn't before any other.
pub const no_time = Int.max_value()

// `groups` has the least time of each `group_size` ranks, unless there's only one rank.
pub type Agenda { pub readonly times: List<Int>, least: Int = no_time, groups: Box<Agenda>? }
  claim every time in @times { @least <= time }
  claim if @groups is some(groups) {
    groups.times.size == (@times.size + group_size - 1) / group_size
      and every rank, time in @times { groups.times[rank / group_size] <= time }
  } else {
    @times.size <= 1
  }

pub fn Agenda.new(size: Size) -> Agenda {
  claim result.times == List.filled(size, no_time)

  times = List.filled(size, no_time)
  if size <= 1 { return Agenda { times, groups: none } }
  Agenda { times, groups: Box.of(Agenda((size + group_size - 1) / group_size)) }
}

pub fn Agenda.set(edit self, rank: Int, time: Int) {
  require 0 <= rank < @times.size
  claim @times == (old @times).with_item_at(rank, time)

  previous = replace(edit @times[rank], time)
  edit groups = @groups else {
    @least = time
    return
  }

  group = rank / group_size
  if time < groups.times[group] {
    groups.set(group, time)
  } else if previous == groups.times[group] {
    // The group's time only rises if no other rank shares it.
    var least = time, other = group * group_size
    end = min(other + group_size, @times.size)
    while other < end and least > previous {
      least = min(least, @times[other])
      other += 1
    }

    if least > previous { groups.set(group, least) }
  }

  prove every other in 0..@times.size {
    groups.least <= groups.times[other / group_size] <= @times[other]
  }

  @least = groups.least
}

pub fn Agenda.earliest(self) -> Int? {
  if @least == no_time { none } else { @least }
}

// Returns the first rank, from `from` on, whose time is before `limit`.
pub fn Agenda.first_before(self, limit: Int, from: Int = 0) -> Int? {
  require from >= 0
  claim if result is some(rank) { from <= rank < @times.size and @times[rank] < limit }
  claim every rank in from..(result else @times.size) { @times[rank] >= limit }

  if @least >= limit { return none }

  var rank = from
  while rank < @times.size {
    decreases @times.size - rank

    if @times[rank] < limit { return rank }
    if rank % group_size == 0 and @groups is some(groups) {
      rank = max(rank + 1, group_size * try groups.first_before(limit, rank / group_size))
    } else {
      rank += 1
    }
  }

  none
}
