// Totals for the whole plant, worked out from the stored records.
import time { YearMonth }
import ./allowance { Month, Run }
import ./calendar { Hour, Span }
import ./ledger { Ledger }
import ./state { State }

// The months that the windows ending from `first` through `last` are made of.
pub fn window_months(state: State, first: YearMonth, last: YearMonth, now: Hour) -> List<Month> {
  revisions = state.revisions()
  var months = calendar.add_months(first, -11).through(last).map(month => {
    span = Span.of_month(month)
    hours_left = Span { ..span, from: min(max(span.from, now), span.until) }
    Month { month, emitted_kg: 0, hours_left, cap_kg: revisions.in_force(month).permit.cap_kg }
  })

  for name in state.boiler_names() {
    hours = ledger_of(state, name, now)
    for edit each in months {
      if each.month > now.month() { break }
      each.emitted_kg += hours.month(each.month, revisions).sum(figure => figure.kg())
    }
  }

  months
}

// The month that ends the last window with `month` or any of the runs in it.
pub fn last_window(runs: [Run], month: YearMonth) -> YearMonth {
  var last = month
  for run in runs { last = max(last, run.until.plus(-1).month()) }
  calendar.add_months(last, 11)
}

fn ledger_of(state: State, name: Str, now: Hour) -> Ledger {
  Ledger(state.history(name, now) else panic("a listed boiler has a history"))
}
