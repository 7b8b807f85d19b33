fn month(number: time.Month) -> GivenMonth { YearMonth { year: 2027, month: number } }

fn revision(from: GivenMonth?) -> Permit {
  Permit { from, cap_kg: 1, availability_hours: 1, lookback_hours: 1, tiers: [] }
}

test "of the revisions that have begun, the one that began last is in force" {
  revisions = Revisions {
    permits: [revision(none), revision(month(6)), revision(month(4)), revision(month(9))],
  }

  expect month(3).through(month(9)).map(m => revisions.in_force(m).number) == [1, 3, 3, 2, 2, 2, 4]
}

test "a tie goes to the revision that was recorded last" {
  revisions = Revisions {
    permits: [revision(none), revision(month(4)), revision(month(4)), revision(none)],
  }

  expect [3, 4].map(number => revisions.in_force(month(number)).number) == [4, 3]
}

test "a tier for scarcer data can't be milder" {
  first = Tier { min_availability: 95, short_gap_hours: 8, percentile: 90 }
  second = Tier { ..first, min_availability: 90 }
  expect Tiers.of([first, second]) is not none
  expect Tiers.of([second, first]) is none and Tiers.of([first, first]) is none
  expect Tiers.of([first, Tier { ..second, short_gap_hours: 9 }]) is none
  expect Tiers.of([first, Tier { ..second, percentile: 89 }]) is none
}
