// Which of a monitor's hours its calibration checks put in doubt.
import ./calendar { Hour }

pub data FailedCheck { number: Int, at: Moment }

// One monitor's checks, in time order.
pub type Calibration { pub readonly passes: List<Moment>, pub readonly failures: List<FailedCheck> }
  claim @passes.is_sorted()
  claim every j in 0..@failures.size {
    every i in 0..j { @failures[i].at <= @failures[j].at }
  }

// The checks may be in any order.
pub fn Calibration.new(passes: [Moment], failures: [FailedCheck]) -> Calibration {
  claim is_permutation(result.passes, passes) and is_permutation(result.failures, failures)

  Calibration { passes: passes.sorted(), failures: failures.sorted_by(failure => failure.at) }
}

// A failure casts doubt on every hour that isn't cut off from it by a passed check. A pass at the
// very time of the failure cuts off nothing, and nor does one partway through the hour.
pub spec fn Calibration.reaches(self, failure: FailedCheck, hour: Hour) -> Bool {
  every pass in @passes {
    not (hour.end() <= pass < failure.at or failure.at < pass <= hour.start())
  }
}

pub spec fn Calibration.is_in_doubt(self, hour: Hour) -> Bool {
  any failure in @failures { @reaches(failure, hour) }
}

// The earliest failed check that puts the hour in doubt.
pub fn Calibration.doubt(self, hour: Hour) -> FailedCheck? {
  claim (result is not none) == @is_in_doubt(hour)
  claim if result is some(named) { @failures.has(named) and @reaches(named, hour) }

  pass_before = @passes.get(@passes.partition_point(pass => pass <= hour.start()) - 1)
  earlier_failures = @failures.partition_point(each => pass_before is some(pass) and each.at < pass)
  failure = try @failures.get(earlier_failures)
  pass_after = @passes.get(@passes.partition_point(pass => pass < hour.end()))
  if pass_after is some(pass) and pass < failure.at { none } else { failure }
}
