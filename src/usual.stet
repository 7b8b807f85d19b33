// What a boiler's usual rates add to the hours that haven't ended.
import ./allowance { Month, Run }
import ./calendar { Hour, Span }
import ./history { Stop }
import ./records { UsualRate }
import ./units { Kg }

// What's known of a boiler's hours to come, apart from its runs. It hasn't run in any of the
// `stops` that reach those hours, and the `rates` are in the order that they were recorded.
pub data Outlook { boiler: Text, first_hour: Hour, stops: List<Stop>, rates: List<UsualRate> }

pub spec fn Outlook.is_off(self, hour: Int) -> Bool {
  hour < Int(@first_hour) or any stop in @stops { Int(stop.from) <= hour < Int(stop.until) }
}

pub spec fn is_planned(runs: [Run], boiler: Text, hour: Int) -> Bool {
  any run in runs {
    run.boiler == boiler and Int(run.from) <= hour < Int(run.until)
  }
}

// An hour counts its usual rate only if it has no run and the boiler isn't off.
pub spec fn Outlook.grams_at(self, runs: [Run], hour: Int) -> Int {
  if is_planned(runs, @boiler, hour) or @is_off(hour) { 0 } else { hourly_grams(@rates, hour) }
}

// The last of the rates that covers the hour, or 0 if none does.
spec fn hourly_grams(rates: [UsualRate], hour: Int) -> Int {
  claim result == 0 or any rate in rates { Int(rate.from) <= hour < Int(rate.until) }

  last = rates.last() else return 0
  if Int(last.from) <= hour < Int(last.until) { return last.kg_per_hour.units }
  hourly_grams(rates[..rates.size - 1], hour)
}

pub spec fn Outlook.grams_between(self, runs: [Run], from: Int, until: Int) -> Int {
  range_list(from, until).sum(hour => @grams_at(runs, hour))
}

// Whether both lists plan the same boilers for the same hours from `now` on, at whatever rates.
pub spec fn have_the_same_hours(one: [Run], other: [Run], now: Hour) -> Bool {
  every boiler: Text {
    every hour: Int {
      hour < Int(now) or is_planned(one, boiler, hour) == is_planned(other, boiler, hour)
    }
  }
}

pub proof fn Outlook.goes_by_the_planned_hours(
  self,
  one: [Run],
  other: [Run],
  from: Int,
  until: Int,
) {
  require every hour in from..until {
    is_planned(one, @boiler, hour) == is_planned(other, @boiler, hour)
  }

  claim @grams_between(one, from, until) == @grams_between(other, from, until)
}

pub proof fn Outlook.adds_nothing_after_its_rates(self, runs: [Run], from: Int, until: Int) {
  require every rate in @rates { Int(rate.until) <= from }

  claim @grams_between(runs, from, until) == 0
}

// Adds the boiler's share to each month's `usual_kg`.
pub fn Outlook.add_to(self, edit months: [Month], runs: [Run]) {
  claim every at, each in months {
    each == Month { ..(old months)[at], usual_kg: each.usual_kg }
      and each.usual_kg.units
        == (old months)[at].usual_kg.units
          + @grams_between(runs, Int(each.hours_left.from), Int(each.hours_left.until))
  }

  own_runs = runs.filter(run => run.boiler == @boiler)
  for edit each in months {
    Span { from, until } = each.hours_left
    proof @goes_by_the_planned_hours(runs, own_runs, Int(from), Int(until))
    each.usual_kg += @kg_during(own_runs, from, until)
  }
}

// This goes an hour at a time. It stays quick with any number of records, since an hour's search
// passes over only those that start or end in the span.
fn Outlook.kg_during(self, own_runs: [Run], from: Hour, until: Hour) -> Kg {
  proved require every run in own_runs { run.boiler == @boiler }
  claim result.units == @grams_between(own_runs, Int(from), Int(until))

  rates = @rates.filter(rate => rate.from < until and from < rate.until)
  prove every hour in Int(from)..Int(until) {
    hourly_grams(rates, hour) == hourly_grams(@rates, hour)
  } by {
    other_rates_are_passed_over(@rates, from, until, hour)
  }

  if rates.is_empty() { return 0 }
  runs = own_runs.filter(run => run.from < until and from < run.until)
  stops = @stops.filter(stop => stop.from < until and from < stop.until)

  var total = Kg(0)
  for number in Int(from)..Int(until) {
    invariant total.units == @grams_between(own_runs, Int(from), number)

    hour = Hour(number)
    has_run = runs.any(run => run.from <= hour < run.until)
    is_off = hour < @first_hour or stops.any(stop => stop.from <= hour < stop.until)
    if not has_run and not is_off { total += rate_at(rates, hour) }
  }

  total
}

fn rate_at(rates: [UsualRate], hour: Hour) -> Kg {
  claim result.units == hourly_grams(rates, Int(hour))

  for rate in reverse rates {
    if rate.from <= hour < rate.until { return rate.kg_per_hour }
  }

  0
}

proof fn other_rates_are_passed_over(rates: [UsualRate], from: Hour, until: Hour, hour: Int) {
  require Int(from) <= hour < Int(until)

  claim hourly_grams(rates.filter(rate => rate.from < until and from < rate.until), hour)
    == hourly_grams(rates, hour)

  if rates.size > 0 {
    other_rates_are_passed_over(rates[..rates.size - 1], from, until, hour)
  }
}
