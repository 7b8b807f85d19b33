// Gathers what the stored records say of a boiler's hours to come.
part of state

// Returns none if there's no such boiler, or it has no usual rate.
pub fn State.outlook(self, name: Str, now: Hour) -> Outlook? {
  claim if result is some(outlook) {
    every rate in outlook.rates {
      any (_, row) in @usual_rates.entries() { row.withdrawn is none and row.record == rate }
    }
  }

  boiler = try @boiler(name)
  rates = standing(@usual_rates, name).map(((_, rate)) => rate)
  if rates.is_empty() { return none }

  // A history is slow to gather, and matters only to a shutdown that's under way.
  var stops = @stops(name)
  if stops.any(stop => stop.from < now < stop.until) {
    stops = (try @history(name, now)).unended_stops()
  }

  Outlook { boiler: name, first_hour: boiler.first_hour, stops, rates }
}

// The last hour of any usual rate that hasn't been withdrawn.
pub fn State.last_usual_hour(self) -> Hour? {
  claim every (_, row) in @usual_rates.entries() {
    if row.withdrawn is none {
      result is some(last) and Int(row.record.until) <= Int(last) + 1
    }
  }

  rows = @usual_rates.all().values().filter(row => row.withdrawn is none)
  (try rows.max_by(row => row.record.until)).record.until.plus(-1)
}
