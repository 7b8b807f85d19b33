// Which hours a boiler ran. It's taken to be running unless an operator says otherwise, so an hour
// that nobody reported is a gap and not a rest.
import ./calendar { Hour }

// A shutdown that hasn't been withdrawn.
pub data Stop { number: Int, from: Hour, until: Hour }

// An hour that's off has its shutdown's number. One that's `running_in_shutdown` is an operating
// hour in a shutdown that no reading has ended.
pub type Status = running | running_in_shutdown | off(Int)

// What an hour's levels show. It's `emitting` if the concentration is above zero and the flow is
// above the boiler's idle flow, and `one_sided` if one monitor shows that the boiler may have run,
// and the other gave nothing to rule that out.
pub type Signal = idle | one_sided | emitting

// Whether this shutdown keeps the boiler off in the hour at `index`. A one-sided hour may be a
// restart with a bad monitor, so it counts, though the shutdown goes on.
pub spec fn Stop.covers(self, first_hour: Hour, signals: [Signal], index: Int) -> Bool {
  signals.get(index) is some(:idle) and @is_under_way(first_hour, signals, index)
}

// A reading that shows emissions ends any shutdown that's under way, so that after an early restart
// neither readings nor gaps are hidden.
pub spec fn Stop.is_under_way(self, first_hour: Hour, signals: [Signal], index: Int) -> Bool {
  Int(first_hour) + index < Int(@until) and @is_unbroken(first_hour, signals, index)
}

// Whether it has begun by the hour at `index`, and no reading since has shown emissions.
spec fn Stop.is_unbroken(self, first_hour: Hour, signals: [Signal], index: Int) -> Bool {
  Int(@from) <= Int(first_hour) + index and every earlier, signal in signals {
    if Int(@from) <= Int(first_hour) + earlier and earlier <= index { signal is not :emitting }
  }
}

// An hour that's off names a shutdown that covers it. None covers any other hour, whose status says
// whether one is under way.
pub spec fn Status.is_right(
  self,
  first_hour: Hour,
  signals: [Signal],
  stops: [Stop],
  index: Int,
) -> Bool {
  match self {
    :off(number) => any stop in stops {
      stop.number == number and stop.covers(first_hour, signals, index)
    }
    :running_in_shutdown => signals.get(index) is not some(:idle)
      and any stop in stops { stop.is_under_way(first_hour, signals, index) }
    :running => every stop in stops { not stop.is_under_way(first_hour, signals, index) }
  }
}

// Each hour's status, given what its levels show.
pub fn statuses(first_hour: Hour, signals: [Signal], stops: [Stop]) -> List<Status> {
  claim result.size == signals.size
  claim every index, status in result { status.is_right(first_hour, signals, stops, index) }

  by_start = stops.sorted_by(stop => stop.from)
  var found = List<Status>(), started = 0

  // Of the shutdowns that have started, the one that ends last.
  var longest: Stop? = none
  for index, signal in signals {
    invariant 0 <= started <= by_start.size and found.size == index

    // No shutdown that's under way in this hour outlasts `longest`.
    invariant every at in 0..started {
      if by_start[at].is_under_way(first_hour, signals, index) {
        longest is some(other) and other.until >= by_start[at].until
      }
    }

    hour = first_hour.plus(index)
    while by_start.get(started) is some(stop) and stop.from <= hour {
      invariant every at in 0..started { by_start[at].from <= hour }
      invariant if longest is some(other) {
        stops.has(other) and (signal is :emitting or other.is_unbroken(first_hour, signals, index))
      }

      invariant every at in started..by_start.size { index == 0 or by_start[at].from >= hour }
      invariant every at in 0..started {
        if by_start[at].is_under_way(first_hour, signals, index) {
          longest is some(other) and other.until >= by_start[at].until
        }
      }

      if stop.until > (longest?.until else hour) { longest = stop }
      started += 1
    }

    if signal is :emitting { longest = none }
    if longest is some(stop) and hour < stop.until {
      found.push(if signal is :idle { :off(stop.number) } else { :running_in_shutdown })
    } else {
      found.push(:running)
    }
  }

  found
}
