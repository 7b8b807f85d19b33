// The rules for when a boiler is off, as the claims state them. They restate the code on purpose,
// and call none of it, so that one slip can't change both.
part of operation

spec fn signals(history: History) -> [Signal] {
  range_list(0, history.hours.size).map(index => shown_at(history, index))
}

// README.md's "When a boiler is off", for an hour in a shutdown.
spec fn shown_at(history: History, index: Int) -> Signal {
  levels = history.hours.get(index) else return :idle
  is_doubted = Hour.of(Int(history.boiler.first_hour) + index) is some(hour)
    and history.flow_checks.is_in_doubt(hour)
  idle_flow = history.boiler.idle_flow
  match (levels.concentration.level(), levels.flow.level()) {
    (none, none | some(0)) | (some(0), none) => :idle
    (none, _) | (_, none) => :may_have_run
    (some(0), some(flow)) => if flow <= idle_flow { :idle } else { :may_have_run }
    (_, some(flow)) if flow <= idle_flow => if is_doubted { :may_have_run } else { :idle }
    else => :emitting
  }
}

// With an idle flow of 0, an hour shows emissions whenever both of its levels are above zero.
pub proof fn has_no_drafts_without_an_idle_flow(history: History, index: Int) {
  require history.boiler.idle_flow == 0 and 0 <= index < history.hours.size

  spec concentration = history.hours[index].concentration.level()
  spec flow = history.hours[index].flow.level()
  claim (signals(history)[index] is :emitting) == ((concentration else 0) > 0 and (flow else 0) > 0)
}

// Whether this shutdown keeps the boiler off in the hour at `index`.
spec fn covers(stop: Stop, first_hour: Hour, signals: [Signal], index: Int) -> Bool {
  signals.get(index) is some(:idle) and is_under_way(stop, first_hour, signals, index)
}

// A reading that shows emissions ends any shutdown that's under way, so that after an early restart
// neither readings nor gaps are hidden.
spec fn is_under_way(stop: Stop, first_hour: Hour, signals: [Signal], index: Int) -> Bool {
  Int(first_hour) + index < Int(stop.until) and is_unbroken(stop, first_hour, signals, index)
}

// Whether it has begun by the hour at `index`, and no reading since has shown emissions.
spec fn is_unbroken(stop: Stop, first_hour: Hour, signals: [Signal], index: Int) -> Bool {
  Int(stop.from) <= Int(first_hour) + index and every earlier, signal in signals {
    if Int(stop.from) <= Int(first_hour) + earlier and earlier <= index { signal is not :emitting }
  }
}

// An hour that's off names a shutdown that covers it. None covers any other hour, whose status says
// whether one is under way.
spec fn Status.is_right(
  self,
  first_hour: Hour,
  signals: [Signal],
  stops: [Stop],
  index: Int,
) -> Bool {
  match self {
    :off(number) => any stop in stops {
      stop.number == number and covers(stop, first_hour, signals, index)
    }
    :running_in_shutdown => signals.get(index) is not some(:idle)
      and any stop in stops { is_under_way(stop, first_hour, signals, index) }
    :running => every stop in stops { not is_under_way(stop, first_hour, signals, index) }
  }
}

// Whether these are the statuses of just the history's hours.
pub spec fn are_right(found: [Status], history: History) -> Bool {
  found.size == history.hours.size and every index, status in found {
    status.is_right(history.boiler.first_hour, signals(history), history.stops, index)
  }
}

pub spec fn is_covered(history: History, index: Int, stop: Stop) -> Bool {
  covers(stop, history.boiler.first_hour, signals(history), index)
}

pub spec fn is_off(history: History, index: Int) -> Bool {
  any stop in history.stops { is_covered(history, index, stop) }
}

// Whether the hour is in a logged shutdown that no reading had ended by then.
pub spec fn is_shut_down(history: History, index: Int) -> Bool {
  any stop in history.stops {
    is_under_way(stop, history.boiler.first_hour, signals(history), index)
  }
}

// Whether an hour to come is before the boiler's first, or in a shutdown that it hasn't run in.
pub spec fn will_be_off(history: History, hour: Int) -> Bool {
  hour < Int(history.boiler.first_hour) or any stop in history.stops {
    Int(stop.from) <= hour < Int(stop.until) and not has_run_in(history, stop)
  }
}

// Whether the shutdown has had an operating hour, apart from any with a measured flow that's no
// more than a cold stack's.
spec fn has_run_in(history: History, stop: Stop) -> Bool {
  any index in 0..history.hours.size {
    Int(stop.from) <= Int(history.boiler.first_hour) + index < Int(stop.until)
      and not is_off(history, index)
      and not has_cold_flow(history, index)
  }
}

spec fn has_cold_flow(history: History, index: Int) -> Bool {
  history.sample(:flow, index) is some(flow) and flow.level <= history.boiler.idle_flow
}
