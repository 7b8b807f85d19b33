import ./permit { Tier }

const tiers: Tiers = [
  Tier { min_availability: 95, short_gap_hours: 24, percentile: 80 },
  Tier { min_availability: 90, short_gap_hours: 8, percentile: 81 },
  Tier { min_availability: 80, short_gap_hours: 0, percentile: 100 },
]

const past: List<Positive> = [10, 20, 30, 40, 50, 60, 70, 80, 90, 100]

fn between(before: Positive?, after: Positive?) -> Evidence {
  Evidence { before, after, ranked: past, potential: 500 }
}

test "each tier begins exactly at its availability, and a short gap ends exactly at its length" {
  evidence = between(10, 20)
  expect estimate(tiers, 95, 24, evidence) == Estimate { method: :neighbors, level: 15 }
  expect estimate(tiers, 95, 25, evidence) == Estimate { method: :percentile(80), level: 80 }
  expect estimate(tiers, 94.9, 8, evidence) == Estimate { method: :neighbors, level: 15 }
  expect estimate(tiers, 94.9, 9, evidence) == Estimate { method: :percentile(81), level: 90 }
  expect estimate(tiers, 80, 1, evidence) == Estimate { method: :percentile(100), level: 100 }
  expect estimate(tiers, 79.9, 1, evidence) == Estimate { method: :potential, level: 500 }
}

test "an open gap counts as long" { expect estimate(tiers, 99, 1, between(10, none)).level == 80 }

test "with no past readings or no tiers, a gap counts at the potential level" {
  expect estimate(tiers, 99, 1, Evidence { ..between(none, 10), ranked: [] }).level == 500
  expect estimate([], 99, 1, between(10, 20)).level == 500
}

test "a harsher method is raised to what a milder one would give" {
  expect estimate(tiers, 99, 25, between(100, 900)).level == 500
  expect estimate(tiers, 0, 25, between(100, 1900)).level == 1000
  expect estimate(tiers, 0, 25, Evidence { ..between(10, 20), potential: 1 }).level == 100
}

test "an average is rounded up" {
  expect estimate(tiers, 99, 1, between(0.001, 0.002)).level == 0.002
}
