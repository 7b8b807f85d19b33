// Monthly totals for the whole plant, worked out from the stored records.
part plant/lemmas, plant/specs

import time { YearMonth }
import ./allowance { Month, Run }
import ./calendar { Hour, Span }
import ./figure { Figure }
import ./ledger { Ledger }
import ./permit { Revisions }
import ./state { State }
import ./usual

// The months that the windows ending from `first` through `last` are made of.
pub fn window_months(
  state: State,
  runs: [Run],
  first: YearMonth,
  last: YearMonth,
  now: Hour,
) -> List<Month> {
  claim if succeeds { are_consecutive(result, first, last) }
  claim if succeeds {
    every each in result { is_complete(each, state, runs, now) }
  }

  var months = total_months(state, first, last, now, (_, _, _) => {})
  spec earlier = months
  names = state.boiler_names()
  for done, boiler in names {
    invariant every at, each in months {
      each == Month { ..earlier[at], usual_kg: each.usual_kg }
        and each.usual_kg.units
          == names[..done].sum(name => boiler_usual_grams(state, name, runs, each.month, now))
    }

    if state.outlook(boiler, now) is some(outlook) { outlook.add_to(edit months, runs) }
  }

  months
}

// Like `window_months`, but with no usual rates, so that none can reach a report. It shows `visit`
// each boiler's figures for each month that has any.
pub fn total_months(
  state: State,
  first: YearMonth,
  last: YearMonth,
  now: Hour,
  visit: fn(Str, YearMonth, [Figure]),
) -> List<Month> {
  claim if succeeds { are_consecutive(result, first, last) }
  claim if succeeds {
    every each in result { has_figures(each, state, now) and each.usual_kg == 0 }
  }

  revisions = state.revisions()
  var months = empty_months(revisions, first, last, now)
  spec empty = months
  names = state.boiler_names()
  for done, boiler in names {
    invariant every at, each in months {
      each == Month { ..empty[at], emitted_kg: each.emitted_kg }
        and each.emitted_kg.units
          == names[..done].sum(name => boiler_grams(state, name, each.month, now))
    }

    hours = state.ledger(boiler, now) else panic("a listed boiler has a history")
    spec earlier = months
    for index, edit each in months {
      invariant every at, other in months {
        other == Month { ..earlier[at], emitted_kg: other.emitted_kg }
          and other.emitted_kg.units
            == earlier[at].emitted_kg.units
              + if at < index { boiler_grams(state, boiler, other.month, now) } else { 0 }
      }

      figures = figures_so_far(hours, each.month, revisions, now) else continue
      each.emitted_kg += figures.sum(figure => figure.kg())
      if not figures.is_empty() { visit(boiler, each.month, figures) }
    }
  }

  months
}

// Returns none if the month hasn't begun.
fn figures_so_far(
  hours: Ledger,
  month: YearMonth,
  revisions: Revisions,
  now: Hour,
) -> List<Figure>? {
  claim (result is none) == (Int(now) < calendar.start_of(month))
  claim if result is some(figures) { figures == hours.month(month, revisions) }

  if month > now.month() { none } else { hours.month(month, revisions) }
}

// Like `total_months`, but with nothing emitted.
pub fn empty_months(
  revisions: Revisions,
  first: YearMonth,
  last: YearMonth,
  now: Hour,
) -> List<Month> {
  claim are_consecutive(result, first, last)
  claim every each in result {
    each.emitted_kg == 0 and each.usual_kg == 0 and is_framed(each, revisions, now)
  }

  List.filled_by(first.months_until(last) + 12, at => {
    month = calendar.add_months(first, at - 11)
    span = Span.of_month(month)
    hours_left = Span { ..span, from: min(max(span.from, now), span.until) }
    Month {
      month,
      emitted_kg: 0,
      usual_kg: 0,
      hours_left,
      cap_kg: revisions.in_force(month).permit.cap_kg,
    }
  })
}

// The month that ends the last window with `month`, any of the runs or a usual rate in it.
pub fn last_window_of_runs_and_rates(state: State, runs: [Run], month: YearMonth) -> YearMonth {
  claim is_past_runs(result, runs, month) and is_past_rates(result, state)

  last_window_of_runs(runs, max(month, state.last_usual_hour()?.month() else month))
}

// The month that ends the last window with `month` or any of the runs in it.
pub fn last_window_of_runs(runs: [Run], month: YearMonth) -> YearMonth {
  claim is_past_runs(result, runs, month)

  var last = month
  for run in runs { last = max(last, run.until.plus(-1).month()) }
  calendar.add_months(last, 11)
}
