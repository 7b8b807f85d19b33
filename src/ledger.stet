// Works out one boiler's figure for each hour. Figures aren't stored, apart from those in a filed
// report, so they always follow from the records as they stand.
part ledger/specs

import format { Flat }
import time { YearMonth }
import ./calendar { Hour, Span }
import ./calibration { Calibration }
import ./figure { Cause, Emission, Figure, OffHour, Substitution, Value }
import ./history { History, Source, valid_sample }
import ./operation { Status }
import ./permit { InForce, Revisions }
import ./records { Channel }
import ./series { GapHour, Ranking, Sample, Series }
import ./units { Level, Positive }

type Observation = valid(Positive) | gap(Cause)

// `positions` has the size that the series had at the start of each of the boiler's hours.
type Monitor { checks: Calibration, series: Series, positions: List<Int> = [] }

fn Monitor.observe(self, hour: Hour, reported: Level?) -> Observation {
  level = reported else return :gap(:no_reading)
  if @checks.doubt(hour) is some(failure) { return :gap(:failed_check(failure.number)) }
  :valid(Positive.of(level) else return :gap(:zero_reading))
}

// A level that's measured in a shutdown may be a cold stack's, which says nothing of a running
// boiler. So its hour is passed over, like one that's off.
fn Monitor.push(edit self, hour: Hour, reported: Level?, status: Status) {
  spec sample = valid_sample(hour, reported, old @checks)
  claim @positions == old @positions + [old @series.hours.size]
  claim if status is :running or (status is :running_in_shutdown and sample is none) {
    @series.hours == old @series.hours + [sample]
  } else {
    @series.hours == old @series.hours
  }

  @positions.push(@series.size)
  if status is :off(_) { return }
  match @observe(hour, reported) {
    :valid(level) => if status is :running { @series.push(hour, level) }
    :gap(_) => @series.push(hour, none)
  }
}

fn Monitor.value(
  self,
  hour: Hour,
  position: Int,
  reported: Level?,
  source: read Source?,
  is_corrected: Bool,
  rules: InForce,
  edit ranking: Ranking,
) -> Value {
  proved require valid_sample(hour, reported, @checks) is not none
    or @series.hours.get(position) is some(none)
  proved require ranking.is_for(@series)
  claim ranking.is_for(@series)
  claim is_supported(result, hour, reported, is_corrected, @checks)
    and is_credited_to(result, source)
  claim is_estimated(
    result,
    GapHour { hours: @series.hours, position, permit: rules.permit, potential: @series.potential },
    rules,
  )

  match @observe(hour, reported) {
    :valid(level) => Value { level, substitution: none, version: source?.version, by: source?.by }
    :gap(cause) => {
      (level, basis) = @series.fill(position, rules.permit, edit ranking)
      var substitution = Substitution { cause, permit: rules.number, basis: Flat(basis) }

      // A level that was struck out is neither silence nor a zero, whatever a check says of it.
      if is_corrected and reported is none | some(0) {
        substitution.cause = :corrected
        substitution.version = source?.version
        substitution.by = source?.by
      }

      Value { level, substitution }
    }
  }
}

pub type Ledger {
  pub readonly history: History,
  statuses: List<Status>,
  concentration: Monitor,
  flow: Monitor,
}
  claim @concentration.checks == @history.concentration_checks
    and @flow.checks == @history.flow_checks
  claim @concentration.series.potential == @history.boiler.potential_concentration
    and @flow.series.potential == @history.boiler.potential_flow
  claim @concentration.follows(@history, :concentration, @history.hours.size)
    and @flow.follows(@history, :flow, @history.hours.size)
  // No gap is filled from a level that was measured in a shutdown that no reading had ended.
  claim has_none_from_a_shutdown(@history, @concentration.series.hours)
    and has_none_from_a_shutdown(@history, @flow.series.hours)
  claim operation.are_right(@statuses, @history)

pub fn Ledger.new(take history: History) -> Ledger {
  claim result.history == history

  var concentration = Monitor {
    checks: history.concentration_checks,
    series: Series(history.boiler.potential_concentration),
  }

  var flow = Monitor { checks: history.flow_checks, series: Series(history.boiler.potential_flow) }
  statuses = operation.statuses(history)
  for index, levels in history.hours {
    invariant concentration.follows(history, :concentration, index)
    invariant flow.follows(history, :flow, index)

    hour = history.boiler.first_hour.plus(index)
    concentration.push(hour, levels.concentration, statuses[index])
    flow.push(hour, levels.flow, statuses[index])
  }

  Ledger { history, statuses, concentration, flow }
}

// The figure for each of the month's hours that the history has, in order.
pub fn Ledger.month(self, month: YearMonth, revisions: Revisions) -> List<Figure> {
  // Each of those hours has exactly one figure, and the records bear it out.
  spec from = max(Int(Span.of_month(month).from), Int(@history.boiler.first_hour))
  spec until =
    min(Int(Span.of_month(month).until), Int(@history.boiler.first_hour) + @history.hours.size)
  claim result.size == max(until - from, 0)
  claim every at, figure in result {
    Int(figure.hour()) == from + at and supports(@history, figure, revisions.in_force(month))
  }

  // Whatever is logged, a dead or doubted monitor never hides what the other one shows.
  claim every figure in result { figure.kg() > 0 or may_be_idle(@history, figure.hour()) }

  // Whatever the idle flow is, only a logged shutdown's hours count as zero.
  claim every figure in result {
    figure.kg() > 0 or any stop in @history.stops { stop.from <= figure.hour() < stop.until }
  }

  rules = revisions.in_force(month)
  first_hour = @history.boiler.first_hour
  span = Span.of_month(month)
  start = max(span.from.since(first_hour), 0)
  end = min(span.until.since(first_hour), @history.hours.size)

  var figures = List<Figure>(), rankings = Rankings {}
  for index in start..end { figures.push(@figure(index, rules, edit rankings)) }

  figures
}

type Rankings { concentration: Ranking = Ranking(), flow: Ranking = Ranking() }

fn Ledger.figure(self, index: Int, rules: InForce, edit rankings: Rankings) -> Figure {
  proved require rankings.are_for(self)
  claim rankings.are_for(self)
  claim Int(result.hour()) == Int(@history.boiler.first_hour) + index
  claim supports(@history, result, rules)

  hour = @history.boiler.first_hour.plus(index)
  levels = @history.hours[index]
  source = @history.source(levels)
  if @statuses[index] is :off(shutdown) {
    if source is some(found) and (found.corrects_concentration or found.corrects_flow) {
      return :off(OffHour { hour, shutdown, version: found.version, by: found.by })
    }

    return :off(OffHour { hour, shutdown })
  }

  proof {
    keeps_earlier_samples(@history, :concentration, index + 1, @history.hours.size)
    keeps_earlier_samples(@history, :flow, index + 1, @history.hours.size)
  }

  concentration = @concentration.value(
    hour,
    @concentration.positions[index],
    levels.concentration,
    source,
    source?.corrects_concentration else false,
    rules,
    edit rankings.concentration,
  )
  flow = @flow.value(
    hour,
    @flow.positions[index],
    levels.flow,
    source,
    source?.corrects_flow else false,
    rules,
    edit rankings.flow,
  )
  emission = Emission {
    hour,
    kg: units.hourly_kg(concentration.level, flow.level),
    concentration,
    flow,
  }

  is_measured = concentration.substitution is none and flow.substitution is none
  if is_measured { :measured(emission) } else { :substituted(emission) }
}
