// Gathers what the stored records say of a boiler's hours to come.
part of state

// Returns none if there's no such boiler, or it has no usual rate.
pub fn State.outlook(self, name: Str, now: Hour) -> Outlook? {
  claim (result is none) == (@boiler(name) is none or @standing_rates(name).size == 0)
  claim if result is some(outlook) {
    outlook.boiler == name and outlook.rates == @standing_rates(name)
  }

  claim if result is some(outlook) and @history(name, now) is some(history) {
    every hour: Int {
      hour < Int(now) or outlook.is_off(hour) == operation.will_be_off(history, hour)
    }
  }

  boiler = try @boiler(name)
  rates = @rates(name)
  if rates.is_empty() { return none }

  // A history is slow to gather, and matters only to a shutdown that's under way.
  var stops = @stops(name)
  if stops.any(stop => stop.from < now < stop.until) {
    stops = operation.stops_since_running(try @history(name, now))
  }

  Outlook { boiler: name, first_hour: boiler.first_hour, stops, rates }
}

// The boiler's usual rates that haven't been withdrawn, by number.
spec fn State.standing_rates(self, boiler: Str) -> [UsualRate] {
  @usual_rates.entries()
    .filter(((key, _)) => key.0 == boiler)
    .filter(((_, row)) => row.withdrawn is none)
    .map(((_, row)) => row.record)
}

fn State.rates(self, boiler: Str) -> List<UsualRate> {
  claim result == @standing_rates(boiler)

  rows = @usual_rates.all().under(boiler).to_list()
  spec own = @usual_rates.entries().filter(((key, _)) => key.0 == boiler)
  prove rows == own by {
    prove every entry in rows { entry.0.0 == boiler and @usual_rates.entries().has(entry) }
    prove every entry in own { rows.has(entry) }
    prove rows.strictly_sorted((a, b) => a.0.1 < b.0.1)
    prove own.strictly_sorted((a, b) => a.0.1 < b.0.1)
    same_members_sorted(rows, own, (a, b) => a.0.1 < b.0.1)
  }

  rows.filter(((_, row)) => row.withdrawn is none).map(((_, row)) => row.record)
}

// The last hour of any usual rate that hasn't been withdrawn.
pub fn State.last_usual_hour(self) -> Hour? {
  claim every (_, row) in @usual_rates.entries() {
    if row.withdrawn is none {
      result is some(last) and Int(row.record.until) <= Int(last) + 1
    }
  }

  rows = @usual_rates.all().values().filter(row => row.withdrawn is none)
  (try rows.max_by(row => row.record.until)).record.until.plus(-1)
}
