// What the proof of a verdict needs to know about the plant's figures and usual rates.
part of plant

pub proof fn nothing_is_emitted_ahead(state: State, month: YearMonth, now: Hour) {
  require month > now.month()

  claim emitted_grams(state, month, now) == 0
}

pub proof fn usual_running_goes_by_the_planned_hours(
  state: State,
  one: [Run],
  other: [Run],
  month: YearMonth,
  now: Hour,
) {
  require usual.have_the_same_hours(one, other, now)

  claim usual_grams(state, one, month, now) == usual_grams(state, other, month, now)

  prove every boiler in state.boiler_names() {
    boiler_usual_grams(state, boiler, one, month, now)
      == boiler_usual_grams(state, boiler, other, month, now)
  } by {
    if state.outlook(boiler, now) is some(outlook) {
      outlook.goes_by_the_planned_hours(
        one,
        other,
        first_hour_left(month, now),
        calendar.end_of(month),
      )
    }
  }
}

pub proof fn nothing_is_usual_past_the_rates(
  state: State,
  runs: [Run],
  last: YearMonth,
  month: YearMonth,
  now: Hour,
) {
  require is_past_rates(last, state) and month.months_until(last) < 11

  claim usual_grams(state, runs, month, now) == 0

  prove every boiler in state.boiler_names() {
    boiler_usual_grams(state, boiler, runs, month, now) == 0
  } by {
    if state.outlook(boiler, now) is some(outlook) {
      prove every rate in outlook.rates { Int(rate.until) <= calendar.start_of(month) } by {
        calendar.months_divide_the_hours(rate.until.plus(-1), month)
      }

      outlook.adds_nothing_after_its_rates(
        runs,
        first_hour_left(month, now),
        calendar.end_of(month),
      )
    }
  }
}
