// When a boiler is off. It's taken to be running unless an operator says otherwise, so an hour that
// nobody reported is a gap and not a rest.
part operation/specs

import ./calendar { Hour }
import ./history { History, Stop }

// What an hour's levels show, which matters only in a logged shutdown.
// - `idle`: nothing shows that the boiler ran, so it's off.
// - `may_have_run`: one monitor shows that it may have, and the other can't rule that out. The hour
//   counts, since this may be a restart with a bad monitor, but the shutdown goes on.
// - `emitting`: both show that it ran. The hour counts, and ends the shutdown.
type Signal = idle | may_have_run | emitting

fn signal(history: History, index: Int) -> Signal {
  claim signals(history).get(index) == result

  levels = history.hours[index]
  concentration = levels.concentration.level()
  has_concentration = (concentration else 0) > 0

  // With no flow, there's nothing to say that a concentration is only a cold stack's.
  flow = levels.flow.level() else return if has_concentration { :may_have_run } else { :idle }

  // A cold stack can't draw this much, whatever the other monitor says.
  if flow > history.boiler.idle_flow {
    return if has_concentration { :emitting } else { :may_have_run }
  }

  // A draft with no concentration has a gap, and a gap never counts as zero.
  if flow > 0 and concentration is none { return :may_have_run }

  // A low flow or a zero outweighs a concentration, unless a failed check doubts that flow.
  if has_concentration and is_flow_in_doubt(history, index) { :may_have_run } else { :idle }
}

fn is_flow_in_doubt(history: History, index: Int) -> Bool {
  history.flow_checks.doubt(history.hour(index)) is not none
}

// An hour that's off has its shutdown's number. One that's `running_in_shutdown` is an operating
// hour in a shutdown that no reading has ended.
pub type Status = running | running_in_shutdown | off(Int)

// The status of each hour that has ended.
pub fn statuses(history: History) -> List<Status> {
  claim are_right(result, history)

  shown = List.filled_by(history.hours.size, index => signal(history, index))
  statuses_from(history.boiler.first_hour, shown, history.stops)
}

// Lays the shutdowns over the hours' signals.
fn statuses_from(first_hour: Hour, signals: [Signal], stops: [Stop]) -> List<Status> {
  claim result.size == signals.size
  claim every index, status in result { status.is_right(first_hour, signals, stops, index) }

  by_start = stops.sorted_by(stop => stop.from)
  var found = List<Status>(), started = 0

  // Of the shutdowns that have started, the one that ends last.
  var longest: Stop? = none
  for index, signal in signals {
    invariant 0 <= started <= by_start.size and found.size == index

    // No shutdown that's under way in this hour outlasts `longest`.
    invariant every at in 0..started {
      if is_under_way(by_start[at], first_hour, signals, index) {
        longest is some(other) and other.until >= by_start[at].until
      }
    }

    hour = first_hour.plus(index)
    while by_start.get(started) is some(stop) and stop.from <= hour {
      invariant every at in 0..started { by_start[at].from <= hour }
      invariant if longest is some(other) {
        stops.has(other) and (signal is :emitting or is_unbroken(other, first_hour, signals, index))
      }

      invariant every at in started..by_start.size { index == 0 or by_start[at].from >= hour }
      invariant every at in 0..started {
        if is_under_way(by_start[at], first_hour, signals, index) {
          longest is some(other) and other.until >= by_start[at].until
        }
      }

      if stop.until > (longest?.until else hour) { longest = stop }
      started += 1
    }

    if signal is :emitting { longest = none }
    if longest is some(stop) and hour < stop.until {
      found.push(if signal is :idle { :off(stop.number) } else { :running_in_shutdown })
    } else {
      found.push(:running)
    }
  }

  found
}

// The shutdowns that began after the boiler last ran, which keep it off in their hours to come.
pub fn stops_since_running(history: History) -> List<Stop> {
  claim every stop: Stop {
    if history.hours.size == 0
        or Int(stop.until) >= Int(history.boiler.first_hour) + history.hours.size {
      result.has(stop) == (history.stops.has(stop) and not has_run_in(history, stop))
    }
  }

  for index in reverse 0..history.hours.size {
    if shows_restart(history, index) {
      return history.stops.filter(stop => stop.from > history.hour(index))
    }
  }

  history.stops
}

// Whether this would be an operating hour in a shutdown, and its flow isn't a measured draft.
fn shows_restart(history: History, index: Int) -> Bool {
  claim result == (shown_at(history, index) is not :idle and not has_cold_flow(history, index))

  if signal(history, index) is :idle { return false }
  flow = history.hours[index].flow.level() else return true
  flow > history.boiler.idle_flow or is_flow_in_doubt(history, index)
}
