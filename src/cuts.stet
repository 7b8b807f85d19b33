// Finds how much of a refused plan would fit.
import ./allowance { Cut, Month, Run }
import ./units { Kg, Percent }

// Each run at this many thousandths of its rate, rounded up to the gram.
pub fn cut_to(runs: [Run], thousandths: Int) -> List<Run> {
  require 1 <= thousandths <= 1_000

  runs.map(run => Run {
    ..run,
    kg_per_hour: Kg.units((run.kg_per_hour.units * thousandths).ceil_div(1_000)),
  })
}

// The largest cut of `proposed` that fits beside the `adopted` runs. A cut run covers the same
// hours, so the months' usual running holds for every cut, and a smaller one never needs more room.
pub fn largest_that_fits(months: [Month], adopted: [Run], proposed: [Run]) -> Cut? {
  require months.size >= 12

  var fitting = 0, refused = 1_000
  while refused - fitting > 1 {
    middle = (fitting + refused) / 2
    if allowance.judge(months, adopted + cut_to(proposed, middle)).fits {
      fitting = middle
    } else {
      refused = middle
    }
  }

  if fitting == 0 { return none }
  Cut { percent: Percent.units(fitting), runs: cut_to(proposed, fitting) }
}
