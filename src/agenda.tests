import random

test "an agenda finds what a scan of every rank does" (seed: u64) {
  size = each(1, 8, 9, 64, 65, 600)
  var rng = random.new(seed), agenda = Agenda(size), times = List.filled(size, no_time)
  ranks = List.filled_by(6, _ => rng.below(size)) + [0, size - 1]
  for _ in 0..30 {
    rank = ranks[rng.below(ranks.size)]
    times[rank] = if rng.below(2) == 0 { no_time } else { rng.below(10) }
    agenda.set(rank, times[rank])
    expect agenda.earliest() == times.filter(time => time != no_time).min()

    limit = rng.below(11)
    from = rng.below(size + 1)
    first = times[from..].find_where(time => time < limit).map(at => from + at)
    expect agenda.first_before(limit, from) == first
  }
}

expect Agenda(0).earliest() is none
