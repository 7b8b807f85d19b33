// Works out one boiler's figure for each hour. Figures aren't stored, apart from those in a filed
// report, so they always follow from the records as they stand.
import format { Flat }
import json { Json }
import time { YearMonth }
import ./calendar { Hour, Span }
import ./calibration { Calibration }
import ./operation { Status, Stop }
import ./permit { InForce, Revisions }
import ./records { Boiler }
import ./series { Basis, Ranking, Series }
import ./units { HourlyKg, Kg, Level, Positive }

// What the monitors gave for one hour, after any corrections.
pub data Levels { concentration: Level? = none, flow: Level? = none }

fn Levels.shows_emissions(self) -> Bool { (@concentration else 0) > 0 and (@flow else 0) > 0 }

// A boiler's records. `hours` has each hour that has ended, starting with the boiler's first.
pub data History {
  boiler: Boiler,
  hours: List<Levels>,
  stops: List<Stop>,
  concentration_checks: Calibration,
  flow_checks: Calibration,
}

pub type Cause = no_reading | zero_reading | failed_check(Int)

pub data Substitution { cause: Cause, permit: Int, basis: Flat<Basis> }

// The concentration or the flow that an hour counts. It was measured unless it has a substitution.
pub data Value { level: Positive, substitution: Substitution? }

pub data Emission { hour: Hour, kg: HourlyKg, concentration: Value, flow: Value }
pub Emission is Json

pub data OffHour { hour: Hour, shutdown: Int }
pub OffHour is Json

// An hour is substituted if either of its values is.
pub type Figure = measured(Emission) | substituted(Emission) | off(OffHour)
pub Figure is Json { tag = :member("status") }

pub fn Figure.hour(self) -> Hour {
  match self {
    :measured(emission) | :substituted(emission) => emission.hour
    :off(off) => off.hour
  }
}

pub fn Figure.kg(self) -> Kg {
  match self {
    :measured(emission) | :substituted(emission) => emission.kg
    :off(_) => 0
  }
}

// An hour is off exactly when a shutdown covers it, and it names one that does. Otherwise its mass
// follows from its two values, and it's called measured only if both are.
spec fn History.supports(self, figure: Figure) -> Bool {
  index = Int(figure.hour()) - Int(@boiler.first_hour)
  reported = @hours.get(index) else return false
  match figure {
    :off(off) => any stop in @stops { stop.number == off.shutdown and @is_covered(index, stop) }
    :measured(emission) | :substituted(emission) => {
      Emission { hour, kg, concentration, flow } = emission
      not @is_off(index)
        and figure.kg() > 0
        and kg == units.hourly_kg(concentration.level, flow.level)
        and concentration.is_supported(hour, reported.concentration, @concentration_checks)
        and flow.is_supported(hour, reported.flow, @flow_checks)
        and (figure is :measured(_))
          == (concentration.substitution is none and flow.substitution is none)
    }
  }
}

spec fn History.emitting(self) -> [Bool] {
  @hours.map(
    levels => not (levels.concentration is none | some(0) or levels.flow is none | some(0))
  )
}

spec fn History.is_covered(self, index: Int, stop: Stop) -> Bool {
  stop.covers(@boiler.first_hour, @emitting(), index)
}

spec fn History.is_off(self, index: Int) -> Bool {
  any stop in @stops { @is_covered(index, stop) }
}

// A reading above zero that no check puts in doubt counts as it stands. All else is substituted,
// for a cause that's true.
spec fn Value.is_supported(self, hour: Hour, reported: Level?, checks: Calibration) -> Bool {
  if reported is some(level) and level > 0 and not checks.is_in_doubt(hour) {
    return @substitution is none and @level == level
  }

  substitution = @substitution else return false
  match substitution.cause {
    :no_reading => reported is none
    :zero_reading => reported is some(0)
    :failed_check(number) => any failure in checks.failures {
      failure.number == number and checks.reaches(failure, hour)
    }
  }
}

type Observation = valid(Positive) | gap(Cause)

type Monitor { checks: Calibration, series: Series }

fn Monitor.observe(self, hour: Hour, reported: Level?) -> Observation {
  level = reported else return :gap(:no_reading)
  if @checks.doubt(hour) is some(failure) { return :gap(:failed_check(failure.number)) }
  :valid(Positive.of(level) else return :gap(:zero_reading))
}

fn Monitor.push(edit self, hour: Hour, reported: Level?) {
  @series.push(hour, if @observe(hour, reported) is :valid(level) { level } else { none })
}

fn Monitor.value(
  self,
  hour: Hour,
  position: Int,
  reported: Level?,
  rules: InForce,
  edit ranking: Ranking,
) -> Value {
  claim result.is_supported(hour, reported, @checks)

  match @observe(hour, reported) {
    :valid(level) => Value { level, substitution: none }
    :gap(cause) => {
      (level, basis) = @series.fill(position, rules.permit, edit ranking)
      Value {
        level,
        substitution: Substitution { cause, permit: rules.number, basis: Flat(basis) },
      }
    }
  }
}

pub type Ledger { history: History, statuses: List<Status>, concentration: Monitor, flow: Monitor }
  claim @concentration.checks == @history.concentration_checks
    and @flow.checks == @history.flow_checks
  claim @statuses.size == @history.hours.size
  claim every index, status in @statuses {
    status.is_right(@history.boiler.first_hour, @history.emitting(), @history.stops, index)
  }

pub fn Ledger.new(take history: History) -> Ledger {
  claim result.history == history

  var concentration = Monitor {
    checks: history.concentration_checks,
    series: Series(history.boiler.potential_concentration),
  }

  var flow = Monitor { checks: history.flow_checks, series: Series(history.boiler.potential_flow) }
  shows_emissions = history.hours.map(levels => levels.shows_emissions())
  prove shows_emissions == history.emitting()
  statuses = operation.statuses(history.boiler.first_hour, shows_emissions, history.stops)
  for index, levels in history.hours {
    if statuses[index] is :off(_) { continue }
    hour = history.boiler.first_hour.plus(index)
    concentration.push(hour, levels.concentration)
    flow.push(hour, levels.flow)
  }

  Ledger { history, statuses, concentration, flow }
}

// The figure for each of the month's hours that the history has, in order.
pub fn Ledger.month(self, month: YearMonth, revisions: Revisions) -> List<Figure> {
  // Each of those hours has exactly one figure, and the records bear it out.
  spec from = max(Int(Span.of_month(month).from), Int(@history.boiler.first_hour))
  spec until =
    min(Int(Span.of_month(month).until), Int(@history.boiler.first_hour) + @history.hours.size)
  claim result.size == max(until - from, 0)
  claim every at, figure in result {
    Int(figure.hour()) == from + at and @history.supports(figure)
  }

  rules = revisions.in_force(month)
  first_hour = @history.boiler.first_hour
  span = Span.of_month(month)
  start = max(span.from.since(first_hour), 0)
  end = min(span.until.since(first_hour), @history.hours.size)

  var figures = List<Figure>(), rankings = Rankings {}
  for index in start..end { figures.push(@figure(index, rules, edit rankings)) }
  figures
}

type Rankings { concentration: Ranking = Ranking(), flow: Ranking = Ranking() }

fn Ledger.figure(self, index: Int, rules: InForce, edit rankings: Rankings) -> Figure {
  claim Int(result.hour()) == Int(@history.boiler.first_hour) + index and @history.supports(result)

  hour = @history.boiler.first_hour.plus(index)
  position = match @statuses[index] {
    :off(shutdown) => return :off(OffHour { hour, shutdown })
    :running(at) => at
  }

  levels = @history.hours[index]
  concentration =
    @concentration.value(hour, position, levels.concentration, rules, edit rankings.concentration)
  flow = @flow.value(hour, position, levels.flow, rules, edit rankings.flow)
  emission = Emission {
    hour,
    kg: units.hourly_kg(concentration.level, flow.level),
    concentration,
    flow,
  }

  is_measured = concentration.substitution is none and flow.substitution is none
  if is_measured { :measured(emission) } else { :substituted(emission) }
}

pub data Totals {
  kg: Kg,
  measured_hours: Int,
  substituted_hours: Int,
  substituted_kg: Kg,
  off_hours: Int,
}

pub Totals is Json

pub fn Totals.of(figures: [Figure]) -> Totals {
  Totals {
    kg: figures.sum(figure => figure.kg()),
    measured_hours: figures.count(figure => figure is :measured(_)),
    substituted_hours: figures.count(figure => figure is :substituted(_)),
    substituted_kg: figures.sum(figure => if figure is :substituted(_) {
      figure.kg()
    } else {
      Kg(0)
    }),
    off_hours: figures.count(figure => figure is :off(_)),
  }
}
