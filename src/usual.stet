// What a boiler's usual rates add to the hours that haven't ended.
import ./allowance { Month, Run }
import ./calendar { Hour, Span }
import ./operation { Stop }
import ./records { UsualRate }
import ./units { Kg }

// What's known of a boiler's hours to come, apart from its runs. No reading has ended any of the
// `stops` that reach those hours, and the `rates` are in the order that they were recorded.
pub data Outlook { boiler: Text, first_hour: Hour, stops: List<Stop>, rates: List<UsualRate> }

pub spec fn Outlook.is_off(self, hour: Int) -> Bool {
  hour < Int(@first_hour) or any stop in @stops { Int(stop.from) <= hour < Int(stop.until) }
}

pub spec fn Outlook.is_planned(self, runs: [Run], hour: Int) -> Bool {
  any run in runs {
    run.boiler == @boiler and Int(run.from) <= hour < Int(run.until)
  }
}

// An hour counts its usual rate only if it has no run and the boiler isn't off.
pub spec fn Outlook.grams_at(self, runs: [Run], hour: Int) -> Int {
  if @is_planned(runs, hour) or @is_off(hour) { 0 } else { usual_grams(@rates, hour) }
}

spec fn usual_grams(rates: [UsualRate], hour: Int) -> Int {
  last = rates.last() else return 0
  if Int(last.from) <= hour < Int(last.until) { return last.kg_per_hour.units }
  usual_grams(rates[..rates.size - 1], hour)
}

pub spec fn Outlook.grams_between(self, runs: [Run], from: Int, until: Int) -> Int {
  range_list(from, until).sum(hour => @grams_at(runs, hour))
}

// Adds the boiler's share to each month's `usual_kg`.
pub fn Outlook.add_to(self, edit months: [Month], runs: [Run]) {
  claim every at, each in months {
    each == Month { ..(old months)[at], usual_kg: each.usual_kg }
      and each.usual_kg.units
        == (old months)[at].usual_kg.units
          + @grams_between(runs, Int(each.hours_left.from), Int(each.hours_left.until))
  }

  own_runs = runs.filter(run => run.boiler == @boiler)
  skipped = own_runs.map(run => Span { from: run.from, until: run.until })
    + @stops.map(stop => Span { from: stop.from, until: stop.until })
  for edit each in months { each.usual_kg += @kg_during(each.hours_left, skipped) }
}

// This goes an hour at a time. It stays quick with any number of records, since an hour's search
// passes over only those that start or end within `span`.
fn Outlook.kg_during(self, span: Span, skipped: [Span]) -> Kg {
  rates = @rates.filter(rate => rate.from < span.until and span.from < rate.until)
  if rates.is_empty() { return 0 }
  nearby = skipped.filter(each => each.from < span.until and span.from < each.until)

  var total = Kg(0)
  for number in Int(span.from)..Int(span.until) {
    hour = Hour(number)
    if hour < @first_hour or nearby.any(each => each.from <= hour < each.until) { continue }
    if rates.last_where(rate => rate.from <= hour < rate.until) is some(rate) {
      total += rate.kg_per_hour
    }
  }

  total
}
