// Totals for the whole plant, worked out from the stored records.
import time { YearMonth }
import ./allowance { Month, Run }
import ./calendar { Hour, Span }
import ./figure { Figure }
import ./ledger { Ledger }
import ./permit { Revisions }
import ./state { State }
import ./usual

// The total of a boiler's figures for a month, as an inspector is shown them. The functions that
// it calls have optional results, since a proof can add up only those that it needn't show to
// return.
spec fn boiler_grams(state: State, boiler: Text, month: YearMonth, now: Hour) -> Int {
  if boiler.size > Size.max_items() { return 0 }
  hours = state.ledger(boiler, now) else return 0
  revisions = state.supplied_revisions() else return 0
  figures = figures_so_far(hours, month, revisions, now) else return 0
  figures.sum(figure => figure.kg().units)
}

// Returns none if the month hasn't begun.
fn figures_so_far(
  hours: Ledger,
  month: YearMonth,
  revisions: Revisions,
  now: Hour,
) -> List<Figure>? {
  claim (result is none) == (Int(now) < calendar.start_of(month))
  claim if result is some(figures) { figures == hours.month(month, revisions) }

  if month > now.month() { none } else { hours.month(month, revisions) }
}

pub spec fn emitted_grams(state: State, month: YearMonth, now: Hour) -> Int {
  state.boiler_names().sum(boiler => boiler_grams(state, boiler, month, now))
}

pub proof fn nothing_is_emitted_ahead(state: State, month: YearMonth, now: Hour) {
  require month > now.month()

  claim emitted_grams(state, month, now) == 0
}

// What the usual rates give for a month's hours that haven't ended, beside these runs.
pub spec fn usual_grams(state: State, runs: [Run], month: YearMonth, now: Hour) -> Int {
  state.boiler_names().sum(boiler => boiler_usual_grams(state, boiler, runs, month, now))
}

spec fn boiler_usual_grams(
  state: State,
  boiler: Text,
  runs: [Run],
  month: YearMonth,
  now: Hour,
) -> Int {
  if boiler.size > Size.max_items() { return 0 }
  outlook = state.outlook(boiler, now) else return 0
  end = calendar.end_of(month)
  outlook.grams_between(runs, min(max(calendar.start_of(month), Int(now)), end), end)
}

pub proof fn usual_running_goes_by_the_planned_hours(
  state: State,
  one: [Run],
  other: [Run],
  month: YearMonth,
  now: Hour,
) {
  require usual.have_the_same_hours(one, other, now)

  claim usual_grams(state, one, month, now) == usual_grams(state, other, month, now)

  spec end = calendar.end_of(month)
  prove every boiler in state.boiler_names() {
    boiler_usual_grams(state, boiler, one, month, now)
      == boiler_usual_grams(state, boiler, other, month, now)
  } by {
    if state.outlook(boiler, now) is some(outlook) {
      outlook.goes_by_the_planned_hours(
        one,
        other,
        min(max(calendar.start_of(month), Int(now)), end),
        end,
      )
    }
  }
}

pub proof fn nothing_is_usual_past_the_rates(
  state: State,
  runs: [Run],
  last: YearMonth,
  month: YearMonth,
  now: Hour,
) {
  require is_past_rates(last, state) and month.months_until(last) < 11

  claim usual_grams(state, runs, month, now) == 0

  spec end = calendar.end_of(month)
  prove every boiler in state.boiler_names() {
    boiler_usual_grams(state, boiler, runs, month, now) == 0
  } by {
    if state.outlook(boiler, now) is some(outlook) {
      prove every rate in outlook.rates { Int(rate.until) <= calendar.start_of(month) } by {
        calendar.months_divide_the_hours(rate.until.plus(-1), month)
      }

      outlook.adds_nothing_after_its_rates(
        runs,
        min(max(calendar.start_of(month), Int(now)), end),
        end,
      )
    }
  }
}

// Whether `each` has all that a window needs of it, apart from the runs' own mass.
pub spec fn is_complete(each: Month, state: State, runs: [Run], now: Hour) -> Bool {
  has_figures(each, state, now) and each.usual_kg.units == usual_grams(state, runs, each.month, now)
}

// Whether `each` has every boiler's figures, the hours still to come and the cap in force.
spec fn has_figures(each: Month, state: State, now: Hour) -> Bool {
  each.emitted_kg.units == emitted_grams(state, each.month, now)
    and state.supplied_revisions() is some(revisions)
    and is_framed(each, revisions, now)
}

spec fn is_framed(each: Month, revisions: Revisions, now: Hour) -> Bool {
  (start, end) = (calendar.start_of(each.month), calendar.end_of(each.month))
  Int(each.hours_left.from) == min(max(start, Int(now)), end)
    and Int(each.hours_left.until) == end
    and each.cap_kg == revisions.in_force(each.month).permit.cap_kg
}

// Whether these are just the months from the eleventh before `first` through `last`, in order.
pub spec fn are_consecutive(months: [Month], first: YearMonth, last: YearMonth) -> Bool {
  months.size == first.months_until(last) + 12
    and every at, each in months { first.months_until(each.month) == at - 11 }
}

// The months that the windows ending from `first` through `last` are made of.
pub fn window_months(
  state: State,
  runs: [Run],
  first: YearMonth,
  last: YearMonth,
  now: Hour,
) -> List<Month> {
  claim if succeeds { are_consecutive(result, first, last) }
  claim if succeeds {
    every each in result { is_complete(each, state, runs, now) }
  }

  var months = total_months(state, first, last, now, (_, _, _) => {})
  spec earlier = months
  names = state.boiler_names()
  for done, boiler in names {
    invariant every at, each in months {
      each == Month { ..earlier[at], usual_kg: each.usual_kg }
        and each.usual_kg.units
          == names[..done].sum(name => boiler_usual_grams(state, name, runs, each.month, now))
    }

    if state.outlook(boiler, now) is some(outlook) { outlook.add_to(edit months, runs) }
  }

  months
}

// Like `window_months`, but with no usual rates, so that none can reach a report. It shows `visit`
// each boiler's figures for each month that has any.
pub fn total_months(
  state: State,
  first: YearMonth,
  last: YearMonth,
  now: Hour,
  visit: fn(Str, YearMonth, [Figure]),
) -> List<Month> {
  claim if succeeds { are_consecutive(result, first, last) }
  claim if succeeds {
    every each in result { has_figures(each, state, now) and each.usual_kg == 0 }
  }

  revisions = state.revisions()
  var months = empty_months(revisions, first, last, now)
  spec empty = months
  names = state.boiler_names()
  for done, boiler in names {
    invariant months.size == empty.size
    invariant every at, each in months {
      each == Month { ..empty[at], emitted_kg: each.emitted_kg }
        and each.emitted_kg.units
          == names[..done].sum(name => boiler_grams(state, name, each.month, now))
    }

    hours = state.ledger(boiler, now) else panic("a listed boiler has a history")
    spec earlier = months
    for index, edit each in months {
      invariant months.size == earlier.size
      invariant every at, other in months {
        other == Month { ..earlier[at], emitted_kg: other.emitted_kg }
          and other.emitted_kg.units
            == earlier[at].emitted_kg.units
              + if at < index { boiler_grams(state, boiler, other.month, now) } else { 0 }
      }

      figures = figures_so_far(hours, each.month, revisions, now) else continue
      each.emitted_kg += figures.sum(figure => figure.kg())
      if not figures.is_empty() { visit(boiler, each.month, figures) }
    }
  }

  months
}

// Like `total_months`, but with nothing emitted.
pub fn empty_months(
  revisions: Revisions,
  first: YearMonth,
  last: YearMonth,
  now: Hour,
) -> List<Month> {
  claim are_consecutive(result, first, last)
  claim every each in result {
    each.emitted_kg == 0 and each.usual_kg == 0 and is_framed(each, revisions, now)
  }

  List.filled_by(first.months_until(last) + 12, at => {
    month = calendar.add_months(first, at - 11)
    span = Span.of_month(month)
    hours_left = Span { ..span, from: min(max(span.from, now), span.until) }
    Month {
      month,
      emitted_kg: 0,
      usual_kg: 0,
      hours_left,
      cap_kg: revisions.in_force(month).permit.cap_kg,
    }
  })
}

// The month that ends the last window with `month`, any of the runs or a usual rate in it.
pub fn horizon(state: State, runs: [Run], month: YearMonth) -> YearMonth {
  claim is_past_all(result, runs, month) and is_past_rates(result, state)

  last_window(runs, max(month, state.last_usual_hour()?.month() else month))
}

// Whether no window that ends after `last` has an hour of a usual rate that isn't withdrawn.
pub spec fn is_past_rates(last: YearMonth, state: State) -> Bool {
  every (_, row) in state.usual_rates.entries() {
    row.withdrawn is not none or row.record.until.plus(-1).month().months_until(last) >= 11
  }
}

// The month that ends the last window with `month` or any of the runs in it.
pub fn last_window(runs: [Run], month: YearMonth) -> YearMonth {
  claim is_past_all(result, runs, month)

  var last = month
  for run in runs { last = max(last, run.until.plus(-1).month()) }
  calendar.add_months(last, 11)
}

// Whether no window that ends after `last` has `month` or an hour of any of the runs in it.
pub spec fn is_past_all(last: YearMonth, runs: [Run], month: YearMonth) -> Bool {
  month.months_until(last) >= 11
    and every run in runs { run.until.plus(-1).month().months_until(last) >= 11 }
}
