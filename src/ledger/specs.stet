// What it takes for the records to bear a figure out, as the ledger's claims state it. This
// restates the code on purpose, so that one slip can't change both.
part of ledger

// An hour is off exactly when a shutdown covers it, and it names one that does. Otherwise its mass
// follows from its two values, and it's called measured only if both are.
spec fn supports(history: History, figure: Figure, rules: InForce) -> Bool {
  index = Int(figure.hour()) - Int(history.boiler.first_hour)
  levels = history.hours.get(index) else return false
  is_corrected = levels.concentration.is_corrected() or levels.flow.is_corrected()
  match figure {
    :off(off) => is_credited(off.version, off.by, source_of(history, levels), is_corrected)
      and any stop in history.stops {
        stop.number == off.shutdown and operation.is_covered(history, index, stop)
      }
    :measured(emission) | :substituted(emission) => {
      Emission { kg, concentration, flow, .. } = emission
      not operation.is_off(history, index)
        and figure.kg() > 0
        and kg == units.hourly_kg(concentration.level, flow.level)
        and is_borne_out(concentration, history, :concentration, index)
        and is_borne_out(flow, history, :flow, index)
        and is_estimated(concentration, gap_hour(history, :concentration, index, rules), rules)
        and is_estimated(flow, gap_hour(history, :flow, index, rules), rules)
        and (figure is :measured(_))
          == (concentration.substitution is none and flow.substitution is none)
    }
  }
}

// Whether the value is true to its own monitor's level and checks, and to the hour's source.
spec fn is_borne_out(value: Value, history: History, monitor: Channel, index: Int) -> Bool {
  hour = Hour.of(Int(history.boiler.first_hour) + index) else return false
  levels = history.hours.get(index) else return false
  is_credited_to(value, source_of(history, levels)) and match monitor {
    :concentration => is_supported(value, hour, levels.concentration, history.concentration_checks)
    :flow => is_supported(value, hour, levels.flow, history.flow_checks)
  }
}

spec fn source_of(history: History, levels: Levels) -> Source? {
  history.sources.get(try levels.source)
}

// A level above zero that no check puts in doubt counts as it stands. All else is substituted, for
// a cause that's true.
spec fn is_supported(value: Value, hour: Hour, counted: Counted, checks: Calibration) -> Bool {
  if counted.level() is some(level) and level > 0 and not checks.is_in_doubt(hour) {
    return value.substitution is none and value.level == level
  }

  substitution = value.substitution else return false
  is_struck_out = counted.is_corrected() and counted.level() is none | some(0)
  match substitution.cause {
    :corrected => is_struck_out
    :no_reading => not counted.is_corrected() and counted.level() is none
    :zero_reading => not counted.is_corrected() and counted.level() is some(0)
    :failed_check(number) => not is_struck_out and any failure in checks.failures {
      failure.number == number and checks.reaches(failure, hour)
    }
  }
}

// A measured value names its source. A substituted one names none, though its substitution does if
// a correction caused it.
spec fn is_credited_to(value: Value, source: Source?) -> Bool {
  substitution = value.substitution else return is_credited(value.version, value.by, source, true)
  is_credited(value.version, value.by, source, false)
    and is_credited(substitution.version, substitution.by, source, substitution.cause is :corrected)
}

spec fn is_credited(version: Int?, by: Text?, source: Source?, is_due: Bool) -> Bool {
  if is_due {
    version == source?.version and by == source?.by
  } else {
    version is none and by is none
  }
}

// A substituted value names the revision in force, and is that revision's estimate.
spec fn is_estimated(value: Value, hour: GapHour, rules: InForce) -> Bool {
  substitution = value.substitution else return true
  substitution.permit == rules.number and hour.is_filled_by(value.level, substitution.basis.value)
}

// Whether nothing in this hour shows that the boiler ran. The flow is no more than a cold stack's,
// and a level above zero has the other beside it. For a concentration, that's a flow that no check
// doubts.
spec fn may_be_idle(history: History, hour: Hour) -> Bool {
  levels = history.hours.get(Int(hour) - Int(history.boiler.first_hour)) else return false
  (concentration, flow) = (levels.concentration.level(), levels.flow.level())
  (flow else 0) <= history.boiler.idle_flow
    and ((flow else 0) == 0 or concentration is not none)
    and ((concentration else 0) == 0
      or (flow is not none and not history.flow_checks.is_in_doubt(hour)))
}

// A monitor's sample, or none, for each hour before the one at `end` that isn't passed over.
spec fn samples(history: History, monitor: Channel, end: Int) -> [Sample?] {
  decreases end

  if end <= 0 { return [] }
  if is_passed_over(history, monitor, end - 1) { return samples(history, monitor, end - 1) }
  samples(history, monitor, end - 1) + [history.sample(monitor, end - 1)]
}

spec fn is_passed_over(history: History, monitor: Channel, index: Int) -> Bool {
  operation.is_off(history, index)
    or (operation.is_shut_down(history, index) and history.sample(monitor, index) is not none)
}

spec fn has_none_from_a_shutdown(history: History, samples: [Sample?]) -> Bool {
  every each in samples {
    if each is some(sample) {
      not operation.is_shut_down(history, Int(sample.hour) - Int(history.boiler.first_hour))
    }
  }
}

spec fn gap_hour(history: History, monitor: Channel, index: Int, rules: InForce) -> GapHour {
  GapHour {
    hours: samples(history, monitor, history.hours.size),
    position: samples(history, monitor, index).size,
    permit: rules.permit,
    potential: if monitor is :flow {
      history.boiler.potential_flow
    } else {
      history.boiler.potential_concentration
    },
  }
}

// Whether it has been given just the history's hours before the one at `end`.
spec fn Monitor.follows(self, history: History, monitor: Channel, end: Int) -> Bool {
  @series.hours == samples(history, monitor, end)
    and @positions.size == end
    and every index, position in @positions { position == samples(history, monitor, index).size }
}

spec fn Rankings.are_for(self, ledger: Ledger) -> Bool {
  @concentration.is_for(ledger.concentration.series) and @flow.is_for(ledger.flow.series)
}

proof fn keeps_earlier_samples(history: History, monitor: Channel, earlier: Int, end: Int) {
  require 0 <= earlier <= end <= history.hours.size
  claim samples(history, monitor, earlier).is_prefix_of(samples(history, monitor, end))

  if earlier < end { keeps_earlier_samples(history, monitor, earlier, end - 1) }
}
