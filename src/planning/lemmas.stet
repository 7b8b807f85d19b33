// Why the windows that `judge` works out settle every twelve months that have yet to end.
part of planning

proof fn these_windows_decide(
  state: State,
  proposed: [Run],
  replaces: Int?,
  runs: [Run],
  months: [Month],
  last: YearMonth,
  now: Hour,
) {
  require runs == state.adopted_runs(replaces).filter(run => run.until > now) + proposed
  require plant.is_past_runs(last, runs, now.month())
    and plant.is_past_rates(last, state)
    and plant.are_consecutive(months, now.month(), last)
  require every each in months { plant.is_complete(each, state, runs, now) }

  claim fits(state, proposed, replaces, now) == allowance.have_room(months, runs)

  prove every month: YearMonth {
    is_within_cap(state, state.adopted_runs(replaces) + proposed, month, now)
      == is_within_cap(state, runs, month, now)
  } by {
    finished_runs_add_nothing(state, state.adopted_runs(replaces), proposed, month, now)
  }

  prove every at in 11..months.size {
    months[at].month >= now.month()
      and is_within_cap(state, runs, months[at].month, now)
        == (allowance.grams_left(months, runs, at) >= 0)
  } by {
    a_window_is_twelve_whole_months(state, runs, months, last, at, now)
  }

  prove every month: YearMonth {
    if month > last { is_within_cap(state, runs, month, now) }
  } by {
    later_windows_are_empty(state, runs, last, month, now)
  }

  prove every month: YearMonth {
    if now.month() <= month <= last { months[now.month().months_until(month) + 11].month == month }
  }
}

// A cut covers the same hours as the runs that it's made from, so the same months serve for it.
proof fn these_windows_decide_every_cut(
  state: State,
  proposed: [Run],
  replaces: Int?,
  adopted: [Run],
  months: [Month],
  last: YearMonth,
  now: Hour,
) {
  require adopted == state.adopted_runs(replaces).filter(run => run.until > now)
  require plant.is_past_runs(last, adopted + proposed, now.month())
    and plant.is_past_rates(last, state)
    and plant.are_consecutive(months, now.month(), last)
  require every each in months { plant.is_complete(each, state, adopted + proposed, now) }

  claim every cut: List<Run> {
    if any thousandths: Int { cuts.is_cut(cut, proposed, thousandths) } {
      fits(state, cut, replaces, now) == allowance.have_room(months, adopted + cut)
    }
  } by {
    if any thousandths: Int { cuts.is_cut(cut, proposed, thousandths) } {
      prove every each in months { plant.is_complete(each, state, adopted + cut, now) } by {
        plant.usual_running_goes_by_the_planned_hours(
          state,
          adopted + proposed,
          adopted + cut,
          each.month,
          now,
        )
      }

      these_windows_decide(state, cut, replaces, adopted + cut, months, last, now)
    }
  }
}

proof fn finished_runs_add_nothing(
  state: State,
  adopted: [Run],
  proposed: [Run],
  last: YearMonth,
  now: Hour,
) {
  spec unfinished = adopted.filter(run => run.until > now)
  claim twelve_month_grams(state, adopted + proposed, last, now)
    == twelve_month_grams(state, unfinished + proposed, last, now)

  prove usual.have_the_same_hours(adopted + proposed, unfinished + proposed, now)
  prove every month: YearMonth {
    month_grams(state, adopted + proposed, month, now)
      == month_grams(state, unfinished + proposed, month, now)
  } by {
    plant.usual_running_goes_by_the_planned_hours(
      state,
      adopted + proposed,
      unfinished + proposed,
      month,
      now,
    )
  }
}

proof fn a_window_is_twelve_whole_months(
  state: State,
  runs: [Run],
  months: [Month],
  last: YearMonth,
  at: Int,
  now: Hour,
) {
  require plant.are_consecutive(months, now.month(), last) and 11 <= at < months.size
  require every each in months { plant.is_complete(each, state, runs, now) }

  claim allowance.grams_left(months, runs, at)
    == months[at].cap_kg.units - twelve_month_grams(state, runs, months[at].month, now)

  prove every each in months {
    each.grams(runs) == month_grams(state, runs, each.month, now)
  }

  prove every back in 0..12 {
    months[at].month.plus_months(back - 11) == months[at - 11 + back].month
  }
}

proof fn later_windows_are_empty(
  state: State,
  runs: [Run],
  last: YearMonth,
  later: YearMonth,
  now: Hour,
) {
  require plant.is_past_runs(last, runs, now.month())
    and plant.is_past_rates(last, state)
    and later > last

  claim twelve_month_grams(state, runs, later, now) == 0

  prove every month: YearMonth {
    if month.months_until(last) < 11 { month_grams(state, runs, month, now) == 0 }
  } by {
    plant.nothing_is_emitted_ahead(state, month, now)
    plant.nothing_is_usual_past_the_rates(state, runs, last, month, now)
    prove every run in runs { Int(run.until) <= calendar.start_of(month) } by {
      calendar.months_divide_the_hours(run.until.plus(-1), month)
    }
  }
}
