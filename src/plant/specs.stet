// What the plant's months have to hold, as the claims state it.
part of plant

// The total of a boiler's figures for a month, as an inspector is shown them. The functions that
// it calls have optional results, since a proof can add up only those that it needn't show to
// return.
spec fn boiler_grams(state: State, boiler: Text, month: YearMonth, now: Hour) -> Int {
  if boiler.size > Size.max_items() { return 0 }
  hours = state.ledger(boiler, now) else return 0
  revisions = state.supplied_revisions() else return 0
  figures = figures_so_far(hours, month, revisions, now) else return 0
  figures.sum(figure => figure.kg().units)
}

pub spec fn emitted_grams(state: State, month: YearMonth, now: Hour) -> Int {
  state.boiler_names().sum(boiler => boiler_grams(state, boiler, month, now))
}

// The first of a month's hours that hasn't ended, or the month's end if they all have.
spec fn first_hour_left(month: YearMonth, now: Hour) -> Int {
  min(max(calendar.start_of(month), Int(now)), calendar.end_of(month))
}

// What the usual rates give for a month's hours that haven't ended, beside these runs.
pub spec fn usual_grams(state: State, runs: [Run], month: YearMonth, now: Hour) -> Int {
  state.boiler_names().sum(boiler => boiler_usual_grams(state, boiler, runs, month, now))
}

spec fn boiler_usual_grams(
  state: State,
  boiler: Text,
  runs: [Run],
  month: YearMonth,
  now: Hour,
) -> Int {
  if boiler.size > Size.max_items() { return 0 }
  outlook = state.outlook(boiler, now) else return 0
  outlook.grams_between(runs, first_hour_left(month, now), calendar.end_of(month))
}

// Whether `each` has all that a window needs of it, apart from the runs' own mass.
pub spec fn is_complete(each: Month, state: State, runs: [Run], now: Hour) -> Bool {
  has_figures(each, state, now) and each.usual_kg.units == usual_grams(state, runs, each.month, now)
}

// Whether `each` has every boiler's figures, the hours still to come and the cap in force.
spec fn has_figures(each: Month, state: State, now: Hour) -> Bool {
  each.emitted_kg.units == emitted_grams(state, each.month, now)
    and state.supplied_revisions() is some(revisions)
    and is_framed(each, revisions, now)
}

spec fn is_framed(each: Month, revisions: Revisions, now: Hour) -> Bool {
  Int(each.hours_left.from) == first_hour_left(each.month, now)
    and Int(each.hours_left.until) == calendar.end_of(each.month)
    and each.cap_kg == revisions.in_force(each.month).permit.cap_kg
}

// Whether these are just the months from the eleventh before `first` through `last`, in order.
pub spec fn are_consecutive(months: [Month], first: YearMonth, last: YearMonth) -> Bool {
  months.size == first.months_until(last) + 12
    and every at, each in months { first.months_until(each.month) == at - 11 }
}

// Whether no window that ends after `last` has `month` or an hour of any of the runs in it.
pub spec fn is_past_runs(last: YearMonth, runs: [Run], month: YearMonth) -> Bool {
  month.months_until(last) >= 11
    and every run in runs { run.until.plus(-1).month().months_until(last) >= 11 }
}

// Whether no window that ends after `last` has an hour of a usual rate that isn't withdrawn.
pub spec fn is_past_rates(last: YearMonth, state: State) -> Bool {
  every (_, row) in state.usual_rates.entries() {
    row.withdrawn is not none or row.record.until.plus(-1).month().months_until(last) >= 11
  }
}
