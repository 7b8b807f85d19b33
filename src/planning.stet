// Judges proposed runs against the whole plant.
part planning/lemmas

import error
import time { YearMonth }
import ./allowance { Month, Run, Verdict }
import ./calendar { Hour }
import ./cuts
import ./plant
import ./records { Runs }
import ./state { State }
import ./usual

const max_unfinished_runs = 10_000

// Every boiler's figures for a month, and the runs and usual rates for its hours that haven't
// ended.
spec fn month_grams(state: State, runs: [Run], month: YearMonth, now: Hour) -> Int {
  from = max(calendar.start_of(month), Int(now))
  plant.emitted_grams(state, month, now)
    + allowance.grams_between(runs, from, calendar.end_of(month))
    + plant.usual_grams(state, runs, month, now)
}

spec fn twelve_month_grams(state: State, runs: [Run], last: YearMonth, now: Hour) -> Int {
  range_list(0, 12).sum(at => if last.plus_months(at - 11) is some(month) {
    month_grams(state, runs, month, now)
  } else {
    0
  })
}

spec fn is_within_cap(state: State, runs: [Run], last: YearMonth, now: Hour) -> Bool {
  state.supplied_revisions() is some(revisions)
    and twelve_month_grams(state, runs, last, now) <= revisions.in_force(last).permit.cap_kg.units
}

// SPEC.md's rule: with every adopted run that isn't replaced and the proposed ones, no twelve
// months that have yet to end would pass their cap, however far off they are.
pub spec fn fits(state: State, proposed: [Run], replaces: Int?, now: Hour) -> Bool {
  every last: YearMonth {
    if last >= now.month() {
      is_within_cap(state, state.adopted_runs(replaces) + proposed, last, now)
    }
  }
}

// Whether no cut of the proposed runs fits, from this many thousandths up to the whole.
spec fn no_cut_fits_from(
  least: Int,
  state: State,
  proposed: [Run],
  replaces: Int?,
  now: Hour,
) -> Bool {
  every thousandths in least..1_001 {
    every cut: List<Run> {
      not cuts.is_cut(cut, proposed, thousandths) or not fits(state, cut, replaces, now)
    }
  }
}

// A verdict, with what it was on. Only `judge` makes one, and a plan can't be saved without one.
pub type Judgment {
  pub readonly runs: Runs,
  pub readonly replaces: Int?,
  pub readonly verdict: Verdict,
  pub readonly now: Hour,
  pub readonly edition: Int,
  pub readonly state: ProofOnly<State>,
}
  claim @verdict.fits == fits(@state, @runs, @replaces, @now)
  claim @edition == @state.edition

  // What's offered would really fit, and nothing larger would. A refusal with no offer has none to
  // make.
  claim if @verdict.would_fit is some(cut) {
    not @verdict.fits
      and cuts.is_cut(cut.runs, @runs, cut.percent.units)
      and fits(@state, cut.runs, @replaces, @now)
  }

  claim @verdict.fits
    or no_cut_fits_from(
      (@verdict.would_fit?.percent.units else 0) + 1,
      @state,
      @runs,
      @replaces,
      @now,
    )

  // No hour of a proposal escapes the total by being in the past.
  claim every run in @runs { run.from >= @now }

pub fn judge(state: State, proposed: Runs, replaces: Int?, now: Hour) -> Judgment {
  claim if succeeds {
    result.runs == proposed
      and result.replaces == replaces
      and result.now == now
      and identical(result.state, state)
  }

  if replaces is some(number) { check_replaceable(state, number) }
  check_runs(state, proposed, now)
  adopted = state.unfinished_runs(now, replaces)
  runs = adopted + proposed
  if runs.size > max_unfinished_runs {
    fail error.conflict("at most {max_unfinished_runs} runs can be planned", code: "too_many")
  }

  last = plant.last_window_of_runs_and_rates(state, runs, now.month())
  months = plant.window_months(state, runs, now.month(), last, now)
  proof these_windows_decide(state, proposed, replaces, runs, months, last, now)
  proof these_windows_decide_every_cut(state, proposed, replaces, adopted, months, last, now)
  var verdict = allowance.judge(months, runs)
  if not verdict.fits {
    verdict.would_fit = cuts.largest_that_fits(months, adopted, proposed)
  }

  Judgment {
    runs: proposed,
    replaces,
    verdict,
    now,
    edition: state.edition,
    state: proof_only(state),
  }
}

fn check_replaceable(state: State, number: Int) {
  plan = state.plans.get(number)
    else fail error.conflict("there's no plan {number} to replace", code: "no_plan")
  if plan.withdrawn is not none {
    fail error.conflict("plan {number} is already withdrawn", code: "already_withdrawn")
  }
}

fn check_runs(state: State, proposed: Runs, now: Hour) {
  claim if succeeds {
    every run in proposed { run.from >= now }
  }

  for index, run in proposed {
    boiler = state.boiler(run.boiler)
      else fail error.conflict("runs[{index}] is for an unknown boiler", code: "no_boiler")
    if run.from < now or run.from < boiler.first_hour {
      fail error.conflict(
        "runs[{index}] starts in the past, or before its boiler's first hour",
        code: "too_early",
      )
    }
  }
}
