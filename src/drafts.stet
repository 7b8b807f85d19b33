// What each month's report would say if it were filed today.
import format { Flat }
import time { YearMonth }
import ./allowance
import ./calendar { Hour }
import ./figure { Figure, Totals }
import ./plant
import ./report { BoilerTotals, Summary }
import ./state { State }

// A month's summary, and how many of its hours aren't filed as they now stand.
pub data Draft { month: YearMonth, summary: Summary, changed_hours: Int }

pub fn for_months(state: State, wanted: [YearMonth], now: Hour) -> List<Draft> {
  draft_each(state, wanted, now, (_, _) => {})
}

// A month's draft, and the hours that filing it has to save.
pub fn with_changes(state: State, month: YearMonth, now: Hour) -> (Draft, Map<Text, List<Figure>>) {
  var changes = Map<Text, List<Figure>>()
  found = draft_each(state, [month], now, (boiler, figures) => changes.put(boiler, figures))

  (found[0], changes)
}

fn draft_each(
  state: State,
  wanted: [YearMonth],
  now: Hour,
  on_changes: fn(Str, [Figure]),
) -> List<Draft> {
  // No usual rate reaches a report.
  claim State.outlook never called

  (some(first), some(last)) = (wanted.min(), wanted.max()) else return []
  var boilers = List.filled(wanted.size, List<BoilerTotals>())
  var changed_hours = List.filled(wanted.size, 0)
  months = plant.total_months(state, first, last, now, (boiler, month, figures) => {
    at = wanted.find(month) else return
    boilers[at].push(BoilerTotals { boiler, totals: Flat(Totals.of(figures)) })
    changed = report.changed_figures(state.filings(month, boiler), figures)
    changed_hours[at] += changed.size
    if not changed.is_empty() { on_changes(boiler, changed) }
  })

  windows = allowance.windows(months, [])
  List.filled_by(wanted.size, at => {
    summary = Summary.of(windows[first.months_until(wanted[at])], boilers[at])
    Draft { month: wanted[at], summary, changed_hours: changed_hours[at] }
  })
}
