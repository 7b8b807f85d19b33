// Totals for the whole plant, worked out from the stored records.
import time { YearMonth }
import ./allowance { Month }
import ./calendar { Hour }
import ./ledger { Ledger }
import ./state { State }

// The months that the windows ending from `first` through `last` are made of.
pub fn window_months(state: State, first: YearMonth, last: YearMonth, now: Hour) -> List<Month> {
  revisions = state.revisions()
  var months = calendar.add_months(first, -11).through(last).map(month => {
    Month { month, emitted_kg: 0, cap_kg: revisions.in_force(month).permit.cap_kg }
  })

  for name in state.boiler_names() {
    hours = ledger_of(state, name, now)
    for edit each in months {
      if each.month > now.month() { break }
      each.emitted_kg += hours.month(each.month, revisions).sum(figure => figure.kg())
    }
  }

  months
}

fn ledger_of(state: State, name: Str, now: Hour) -> Ledger {
  Ledger(state.history(name, now) else panic("a listed boiler has a history"))
}
