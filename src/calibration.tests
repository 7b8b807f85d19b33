// Which of the hours 0 to 5 are in doubt. The checks' times are in minutes.
fn doubted(passes: [Int], failures: [Int]) -> List<Int> {
  calibration = Calibration(
    passes.map(minute => Moment.from_seconds(60 * minute)),
    failures.map(minute => FailedCheck { number: 1, at: Moment.from_seconds(60 * minute) }),
  )

  [0, 1, 2, 3, 4, 5].filter(hour => calibration.doubt(Hour(hour)) is not none)
}

test "a failure reaches back to the last pass, and on to the next" {
  expect doubted([240, 0, 60], [150]) == [1, 2, 3]
  expect doubted([59, 241], [150]) == [0, 1, 2, 3, 4]
  expect doubted([60, 300], [330, 30]) == [0, 5]
}

test "with no pass on one side, a failure reaches all the way" {
  expect doubted([120], [9_000_000]) == [2, 3, 4, 5]
  expect doubted([120], [100]) == [0, 1]
  expect doubted([], [100]).size == 6
}

test "a pass at the same time as a failure doesn't cancel it" {
  expect doubted([60, 120, 240], [120]) == [1, 2, 3]
}

test "without a failure, nothing is in doubt" {
  expect doubted([], []).is_empty() and doubted([90], []).is_empty()
}
