import ./permit { Tier }

const rules = Permit {
  from: none,
  cap_kg: 1,
  availability_hours: 6,
  lookback_hours: 3,
  tiers: [
    Tier { min_availability: 80, short_gap_hours: 3, percentile: 50 },
    Tier { min_availability: 60, short_gap_hours: 0, percentile: 100 },
  ],
}

fn series_of(levels: [Positive?]) -> Series {
  var series = Series(500)
  for index, level in levels { series.push(Hour(index), level) }
  series
}

test "a gap's estimates get harsher as its own hours wear availability down" {
  series = series_of([90, 90, 40, 30, 10, none, none, none, 20])
  var ranking = Ranking()
  filled = [5, 6, 7].map(position => series.fill(position, rules, edit ranking))
  expect filled.map(((level, _)) => level) == [15, 40, 500]
  expect filled[1].1 == Basis {
    method: :percentile(100),
    availability: 66.6,
    gap_hours: 3,
    before: Sample { hour: 4, level: 10 },
    after: Sample { hour: 8, level: 20 },
    lookback: LookbackRange { first: 2, last: 4, valid_hours: 3 },
  }
}

test "a monitor that has never worked counts at the potential level" {
  var ranking = Ranking()
  (level, basis) = series_of([none, none]).fill(0, rules, edit ranking)
  expect level == 500 and basis.gap_hours == 2 and basis.lookback is none
}

test "a ranking that's moved equals a fresh sort" (samples: [Sample; 12], moves: List<(u8, u8)>) {
  var ranking = Ranking()
  for (a, b) in moves {
    (start, end) = (min(a % 13, b % 13), max(a % 13, b % 13))
    ranking.move_to(samples, start, end)
    expect ranking.levels == samples[start..end].map(sample => sample.level).sorted()
  }
}
