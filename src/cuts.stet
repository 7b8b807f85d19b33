// Finds how much of a refused plan would fit.
import ./allowance { Cut, Month, Run }
import ./units { Kg, Percent }

// Whether `cut` is the same runs in the same order, each at this many thousandths of its rate,
// rounded up to the gram.
pub spec fn is_cut(cut: [Run], runs: [Run], thousandths: Int) -> Bool {
  cut.size == runs.size and every at, run in runs {
    cut[at] == Run { ..run, kg_per_hour: cut[at].kg_per_hour }
      and 0 <= 1_000 * cut[at].kg_per_hour.units - thousandths * run.kg_per_hour.units < 1_000
  }
}

fn cut_to(runs: [Run], thousandths: Int) -> List<Run> {
  require 1 <= thousandths <= 1_000

  claim is_cut(result, runs, thousandths)

  runs.map(run => Run {
    ..run,
    kg_per_hour: Kg.units((run.kg_per_hour.units * thousandths).ceil_div(1_000)),
  })
}

// Whether no cut of `proposed` fits, from this many thousandths up to the whole.
pub spec fn are_refused_from(least: Int, months: [Month], adopted: [Run], proposed: [Run]) -> Bool {
  every thousandths in least..1_001 {
    every cut: List<Run> {
      not is_cut(cut, proposed, thousandths) or not allowance.have_room(months, adopted + cut)
    }
  }
}

// The largest cut of `proposed` that fits beside the `adopted` runs. A cut run covers the same
// hours, so the months' usual running holds for every cut, and a smaller one never needs more room.
pub fn largest_that_fits(months: [Month], adopted: [Run], proposed: [Run]) -> Cut? {
  require months.size >= 12
  proved require not allowance.have_room(months, adopted + proposed)

  claim if result is some(cut) {
    1 <= cut.percent.units <= 999
      and is_cut(cut.runs, proposed, cut.percent.units)
      and allowance.have_room(months, adopted + cut.runs)
  }

  claim are_refused_from((result?.percent.units else 0) + 1, months, adopted, proposed)

  var best: Cut? = none, fitting = 0, refused = 1_000
  while refused - fitting > 1 {
    invariant 0 <= fitting < refused <= 1_000 and fitting == (best?.percent.units else 0)
    invariant are_refused_from(refused, months, adopted, proposed)

    middle = (fitting + refused) / 2
    runs = cut_to(proposed, middle)
    if allowance.judge(months, adopted + runs).fits {
      (best, fitting) = (Cut { percent: Percent.units(middle), runs }, middle)
    } else {
      // This is why halving can't miss a larger cut that fits.
      proof larger_cuts_are_refused(months, adopted, proposed, runs, middle)
      refused = middle
    }
  }

  best
}

proof fn larger_cuts_are_refused(
  months: [Month],
  adopted: [Run],
  proposed: [Run],
  refused: [Run],
  least: Int,
) {
  require is_cut(refused, proposed, least) and not allowance.have_room(months, adopted + refused)

  claim are_refused_from(least, months, adopted, proposed)

  prove every thousandths in least..1_001 {
    every cut: List<Run> {
      not is_cut(cut, proposed, thousandths) or not allowance.have_room(months, adopted + cut)
    }
  } by {
    if is_cut(cut, proposed, thousandths) {
      allowance.higher_rates_need_more_room(months, adopted, refused, cut)
    }
  }
}
