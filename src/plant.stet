// Totals for the whole plant, worked out from the stored records.
import format { Flat }
import time { YearMonth }
import ./allowance { Month, Run }
import ./calendar { Hour, Span }
import ./ledger { Figure, Ledger, Totals }
import ./report { BoilerTotals, Summary }
import ./state { State }

// The months that the windows ending from `first` through `last` are made of.
pub fn window_months(state: State, first: YearMonth, last: YearMonth, now: Hour) -> List<Month> {
  total_months(state, first, last, now, (_, _, _) => {})
}

// Like `window_months`, and shows `visit` each boiler's figures for each month that has any.
fn total_months(
  state: State,
  first: YearMonth,
  last: YearMonth,
  now: Hour,
  visit: fn(Str, YearMonth, [Figure]),
) -> List<Month> {
  revisions = state.revisions()
  var months = calendar.add_months(first, -11).through(last).map(month => {
    span = Span.of_month(month)
    hours_left = Span { ..span, from: min(max(span.from, now), span.until) }
    Month { month, emitted_kg: 0, hours_left, cap_kg: revisions.in_force(month).permit.cap_kg }
  })

  for boiler in state.boiler_names() {
    hours = Ledger(state.history(boiler, now) else panic("a listed boiler has a history"))
    for edit each in months {
      if each.month > now.month() { break }
      figures = hours.month(each.month, revisions)
      each.emitted_kg += figures.sum(figure => figure.kg())
      if not figures.is_empty() { visit(boiler, each.month, figures) }
    }
  }

  months
}

// The month that ends the last window with `month` or any of the runs in it.
pub fn last_window(runs: [Run], month: YearMonth) -> YearMonth {
  var last = month
  for run in runs { last = max(last, run.until.plus(-1).month()) }
  calendar.add_months(last, 11)
}

// What a month's report would say today, and how many of its hours aren't filed as they now stand.
pub data Draft { month: YearMonth, summary: Summary, changed_hours: Int }

pub fn drafts(state: State, wanted: [YearMonth], now: Hour) -> List<Draft> {
  draft_each(state, wanted, now, (_, _) => {})
}

// A month's draft, and the hours that filing it has to save.
pub fn draft_with_changes(
  state: State,
  month: YearMonth,
  now: Hour,
) -> (Draft, Map<Text, List<Figure>>) {
  var changes = Map<Text, List<Figure>>()
  found = draft_each(state, [month], now, (boiler, figures) => changes.put(boiler, figures))

  (found[0], changes)
}

fn draft_each(
  state: State,
  wanted: [YearMonth],
  now: Hour,
  on_changes: fn(Str, [Figure]),
) -> List<Draft> {
  (some(first), some(last)) = (wanted.min(), wanted.max()) else return []
  var boilers = List.filled(wanted.size, List<BoilerTotals>())
  var changed_hours = List.filled(wanted.size, 0)
  months = total_months(state, first, last, now, (boiler, month, figures) => {
    at = wanted.find(month) else return
    boilers[at].push(BoilerTotals { boiler, totals: Flat(Totals.of(figures)) })
    changed = report.changed_figures(state.filings(month, boiler), figures)
    changed_hours[at] += changed.size
    if not changed.is_empty() { on_changes(boiler, changed) }
  })

  windows = allowance.windows(months, [])
  List.filled_by(wanted.size, at => {
    summary = Summary.of(windows[first.months_until(wanted[at])], boilers[at])
    Draft { month: wanted[at], summary, changed_hours: changed_hours[at] }
  })
}
