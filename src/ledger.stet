// Works out one boiler's figure for each hour. Figures aren't stored, apart from those in a filed
// report, so they always follow from the records as they stand.
part ledger/specs

import format { Flat }
import time { YearMonth }
import ./calendar { Hour, Span }
import ./calibration { Calibration }
import ./figure { Cause, Emission, Figure, OffHour, Substitution, Value }
import ./history { Counted, History, Levels, Source }
import ./operation { Status }
import ./permit { InForce, Revisions }
import ./records { Channel }
import ./series { GapHour, Ranking, Sample, Series }
import ./units { Positive }

type Observation = valid(Positive) | gap(Cause)

// Whether a monitor's hour is measured, or else why it's a gap. This runs for every hour of a
// history, so a call would slow the plant's totals.
inline fn observe(history: History, monitor: Channel, index: Int) -> Observation {
  match history.counted(monitor, index) {
    :missing => :gap(:no_reading)

    // A level that was struck out is neither silence nor a zero, whatever a check says of it.
    :left_out | :corrected(0) => :gap(:corrected)
    :reported(level) | :corrected(level) => {
      if history.checks(monitor).doubt(history.hour(index)) is some(failure) {
        return :gap(:failed_check(failure.number))
      }

      :valid(Positive.of(level) else return :gap(:zero_reading))
    }
  }
}

// `positions` has the size that the series had at the start of each of the boiler's hours.
type Monitor { channel: Channel, series: Series, positions: List<Int> = [] }

// A level that's measured in a shutdown may be a cold stack's, which says nothing of a running
// boiler. So its hour is passed over, like one that's off.
fn Monitor.push(edit self, history: History, index: Int, status: Status) {
  spec sample = history.sample(old @channel, index)
  claim @positions == old @positions + [old @series.hours.size]
  claim if status is :running or (status is :running_in_shutdown and sample is none) {
    @series.hours == old @series.hours + [sample]
  } else {
    @series.hours == old @series.hours
  }

  @positions.push(@series.size)
  if status is :off(_) { return }
  hour = history.hour(index)
  match observe(history, @channel, index) {
    :valid(level) => if status is :running { @series.push(hour, level) }
    :gap(_) => @series.push(hour, none)
  }
}

// The value that the operating hour at `index` counts.
fn Monitor.value(
  self,
  history: History,
  index: Int,
  rules: InForce,
  edit ranking: Ranking,
) -> Value {
  proved require 0 <= index < history.hours.size and index < @positions.size
  proved require Hour.of(Int(history.boiler.first_hour) + index) is not none
  proved require history.sample(@channel, index) is not none
    or @series.hours.get(@positions[index]) is some(none)
  proved require ranking.is_for(@series)
  claim ranking.is_for(@series)
  claim is_borne_out(result, history, @channel, index)
  claim is_estimated(
    result,
    GapHour {
      hours: @series.hours,
      position: @positions[index],
      permit: rules.permit,
      potential: @series.potential,
    },
    rules,
  )

  source = history.source(index)
  match observe(history, @channel, index) {
    :valid(level) => Value { level, substitution: none, version: source?.version, by: source?.by }
    :gap(cause) => {
      (level, basis) = @series.fill(@positions[index], rules.permit, edit ranking)
      correction = if cause is :corrected { source } else { none }
      substitution = Substitution {
        cause,
        permit: rules.number,
        basis: Flat(basis),
        version: correction?.version,
        by: correction?.by,
      }

      Value { level, substitution }
    }
  }
}

pub type Ledger {
  pub readonly history: History,
  statuses: List<Status>,
  concentration: Monitor,
  flow: Monitor,
}
  claim @concentration.channel is :concentration and @flow.channel is :flow
  claim @concentration.series.potential == @history.boiler.potential_concentration
    and @flow.series.potential == @history.boiler.potential_flow
  claim @concentration.follows(@history, :concentration, @history.hours.size)
    and @flow.follows(@history, :flow, @history.hours.size)
  // No gap is filled from a level that was measured in a shutdown that no reading had ended.
  claim has_none_from_a_shutdown(@history, @concentration.series.hours)
    and has_none_from_a_shutdown(@history, @flow.series.hours)
  claim operation.are_right(@statuses, @history)

pub fn Ledger.new(take history: History) -> Ledger {
  claim result.history == history

  var concentration = Monitor {
    channel: :concentration,
    series: Series(history.boiler.potential_concentration),
  }

  var flow = Monitor { channel: :flow, series: Series(history.boiler.potential_flow) }
  statuses = operation.statuses(history)
  for index in 0..history.hours.size {
    invariant concentration.follows(history, :concentration, index)
    invariant flow.follows(history, :flow, index)

    concentration.push(history, index, statuses[index])
    flow.push(history, index, statuses[index])
  }

  Ledger { history, statuses, concentration, flow }
}

// The figure for each of the month's hours that the history has, in order.
pub fn Ledger.month(self, month: YearMonth, revisions: Revisions) -> List<Figure> {
  // Each of those hours has exactly one figure, and the records bear it out.
  spec from = max(Int(Span.of_month(month).from), Int(@history.boiler.first_hour))
  spec until =
    min(Int(Span.of_month(month).until), Int(@history.boiler.first_hour) + @history.hours.size)
  claim result.size == max(until - from, 0)
  claim every at, figure in result {
    Int(figure.hour()) == from + at and supports(@history, figure, revisions.in_force(month))
  }

  // Whatever is logged, a dead or doubted monitor never hides what the other one shows.
  claim every figure in result { figure.kg() > 0 or may_be_idle(@history, figure.hour()) }

  // Whatever the idle flow is, only a logged shutdown's hours count as zero.
  claim every figure in result {
    figure.kg() > 0 or any stop in @history.stops { stop.from <= figure.hour() < stop.until }
  }

  rules = revisions.in_force(month)
  first_hour = @history.boiler.first_hour
  span = Span.of_month(month)
  start = max(span.from.since(first_hour), 0)
  end = min(span.until.since(first_hour), @history.hours.size)

  var figures = List<Figure>(), rankings = Rankings {}
  for index in start..end { figures.push(@figure(index, rules, edit rankings)) }

  figures
}

type Rankings { concentration: Ranking = Ranking(), flow: Ranking = Ranking() }

fn Ledger.figure(self, index: Int, rules: InForce, edit rankings: Rankings) -> Figure {
  proved require rankings.are_for(self)
  claim rankings.are_for(self)
  claim Int(result.hour()) == Int(@history.boiler.first_hour) + index
  claim supports(@history, result, rules)

  hour = @history.hour(index)
  if @statuses[index] is :off(shutdown) {
    levels = @history.hours[index]
    is_corrected = levels.concentration.is_corrected() or levels.flow.is_corrected()
    correction = if is_corrected { @history.source(index) } else { none }
    return :off(OffHour { hour, shutdown, version: correction?.version, by: correction?.by })
  }

  proof {
    keeps_earlier_samples(@history, :concentration, index + 1, @history.hours.size)
    keeps_earlier_samples(@history, :flow, index + 1, @history.hours.size)
  }

  concentration = @concentration.value(@history, index, rules, edit rankings.concentration)
  flow = @flow.value(@history, index, rules, edit rankings.flow)
  emission = Emission {
    hour,
    kg: units.hourly_kg(concentration.level, flow.level),
    concentration,
    flow,
  }

  is_measured = concentration.substitution is none and flow.substitution is none
  if is_measured { :measured(emission) } else { :substituted(emission) }
}
