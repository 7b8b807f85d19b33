// Which hours a boiler ran. It's taken to be running unless an operator says otherwise, so an hour
// that nobody reported is a gap and not a rest.
import ./calendar { Hour }

// A shutdown that hasn't been withdrawn.
pub data Stop { number: Int, from: Hour, until: Hour }

// A running hour has its position among the running hours, and the others have their shutdown's
// number.
pub type Status = running(Int) | off(Int)

// Each hour's status, given whether its reading shows emissions. Such a reading ends any shutdown
// that's under way, so that after an early restart neither readings nor gaps are hidden.
pub fn statuses(first_hour: Hour, shows_emissions: [Bool], stops: [Stop]) -> List<Status> {
  claim result.size == shows_emissions.size
  claim every index, status in result {
    if status is :off(_) {
      is_logged(stops, Int(first_hour) + index) and not shows_emissions[index]
    }
  }

  by_start = stops.sorted_by(stop => stop.from)
  var found = List<Status>(), running_hours = 0, started = 0

  // Of the shutdowns that have started, the one that ends last.
  var longest: Stop? = none
  for index, is_emitting in shows_emissions {
    hour = first_hour.plus(index)
    while by_start.get(started) is some(stop) and stop.from <= hour {
      invariant if longest is some(other) { stops.has(other) and other.from <= hour }

      if stop.until > (longest?.until else hour) { longest = stop }
      started += 1
    }

    if is_emitting { longest = none }
    if longest is some(stop) and hour < stop.until {
      found.push(:off(stop.number))
    } else {
      found.push(:running(running_hours))
      running_hours += 1
    }
  }

  found
}

pub spec fn is_logged(stops: [Stop], hour: Int) -> Bool {
  any stop in stops { Int(stop.from) <= hour < Int(stop.until) }
}
