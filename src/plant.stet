// Totals for the whole plant, worked out from the stored records.
import format { Flat }
import time { YearMonth }
import ./allowance { Month, Run }
import ./calendar { Hour, Span }
import ./ledger { Figure, Ledger, Totals }
import ./report { BoilerTotals, Summary }
import ./state { State }

// The months that the windows ending from `first` through `last` are made of.
pub fn window_months(state: State, first: YearMonth, last: YearMonth, now: Hour) -> List<Month> {
  total_months(state, first, last, now, (_, _, _) => {})
}

// Like `window_months`, and shows `visit` each boiler's figures for each month that has any.
fn total_months(
  state: State,
  first: YearMonth,
  last: YearMonth,
  now: Hour,
  visit: fn(Str, YearMonth, [Figure]),
) -> List<Month> {
  revisions = state.revisions()
  var months = calendar.add_months(first, -11).through(last).map(month => {
    span = Span.of_month(month)
    hours_left = Span { ..span, from: min(max(span.from, now), span.until) }
    Month { month, emitted_kg: 0, hours_left, cap_kg: revisions.in_force(month).permit.cap_kg }
  })

  for boiler in state.boiler_names() {
    hours = Ledger(state.history(boiler, now) else panic("a listed boiler has a history"))
    for edit each in months {
      if each.month > now.month() { break }
      figures = hours.month(each.month, revisions)
      each.emitted_kg += figures.sum(figure => figure.kg())
      if not figures.is_empty() { visit(boiler, each.month, figures) }
    }
  }

  months
}

// The month that ends the last window with `month` or any of the runs in it.
pub fn last_window(runs: [Run], month: YearMonth) -> YearMonth {
  var last = month
  for run in runs { last = max(last, run.until.plus(-1).month()) }
  calendar.add_months(last, 11)
}

pub data BoilerHours { boiler: Text, figures: List<Figure> }

// What a month's report would say today.
pub data Draft { summary: Summary, hours: List<BoilerHours> }

pub fn draft(state: State, month: YearMonth, now: Hour) -> Draft {
  var boilers = List<BoilerTotals>(), hours = List<BoilerHours>()
  months = total_months(state, month, month, now, (boiler, visited, figures) => {
    if visited != month { return }
    boilers.push(BoilerTotals { boiler, totals: Flat(Totals.of(figures)) })
    hours.push(BoilerHours { boiler, figures })
  })

  Draft { summary: Summary.of(allowance.windows(months, [])[0], boilers), hours }
}
