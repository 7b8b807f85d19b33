// Works out one boiler's figure for each hour. Figures aren't stored, apart from those in a filed
// report, so they always follow from the records as they stand.
import format { Flat }
import time { YearMonth }
import ./calendar { Hour, Span }
import ./calibration { Calibration }
import ./figure { Cause, Emission, Figure, OffHour, Substitution, Value }
import ./operation { Signal, Status, Stop }
import ./permit { InForce, Revisions }
import ./records { Boiler, Channel }
import ./series { GapHour, Ranking, Sample, Series }
import ./units { Level, Positive }

// A version of an hour's reading, the name of the account that recorded it, and whether it's a
// correction that applies to each level.
pub data Source { version: Int, by: Text, corrects_concentration: Bool, corrects_flow: Bool }

// What the monitors gave for one hour, after any corrections. A level that's above zero or
// corrected is from `source`, an index into its history's `sources`. Holding a name here would slow
// a long history by half.
pub data Levels { concentration: Level? = none, flow: Level? = none, source: u32? = none }

// A boiler's records. `hours` has each hour that has ended, starting with the boiler's first.
pub data History {
  boiler: Boiler,
  hours: List<Levels>,
  sources: List<Source>,
  stops: List<Stop>,
  concentration_checks: Calibration,
  flow_checks: Calibration,
}

fn History.source(self, levels: Levels) -> read Source? { @sources.get(try levels.source) }

// A draft with no concentration is one-sided, since such an hour never counts as zero.
fn History.signal(self, index: Int) -> Signal {
  claim @signals().get(index) == result

  Levels { concentration, flow, .. } = @hours[index]
  has_concentration = (concentration else 0) > 0
  level = flow else return if has_concentration { :one_sided } else { :idle }
  if level > @boiler.idle_flow {
    return if has_concentration { :emitting } else { :one_sided }
  }

  if level > 0 and concentration is none { return :one_sided }
  if has_concentration and @is_flow_in_doubt(index) { :one_sided } else { :idle }
}

fn History.is_flow_in_doubt(self, index: Int) -> Bool {
  @flow_checks.doubt(@boiler.first_hour.plus(index)) is not none
}

// Whether this would be an operating hour in a shutdown, and its flow isn't a measured draft.
fn History.shows_restart(self, index: Int) -> Bool {
  claim result == (@shown_at(index) is not :idle and not @has_cold_flow(index))

  if @signal(index) is :idle { return false }
  flow = @hours[index].flow else return true
  flow > @boiler.idle_flow or @is_flow_in_doubt(index)
}

spec fn History.has_cold_flow(self, index: Int) -> Bool {
  @sample(:flow, index) is some(flow) and flow.level <= @boiler.idle_flow
}

// The shutdowns that began after the boiler last ran, which keep it off in their hours to come.
pub fn History.stops_since_running(self) -> List<Stop> {
  claim every stop: Stop {
    if @hours.size == 0 or Int(stop.until) >= Int(@boiler.first_hour) + @hours.size {
      result.has(stop) == (@stops.has(stop) and not @has_run_in(stop))
    }
  }

  for index in reverse 0..@hours.size {
    if @shows_restart(index) {
      return @stops.filter(stop => stop.from > @boiler.first_hour.plus(index))
    }
  }

  @stops
}

// Whether an hour to come is before the boiler's first, or in a shutdown that it hasn't run in.
pub spec fn History.will_be_off(self, hour: Int) -> Bool {
  hour < Int(@boiler.first_hour) or any stop in @stops {
    Int(stop.from) <= hour < Int(stop.until) and not @has_run_in(stop)
  }
}

// Whether the shutdown has had an operating hour, apart from any with a measured flow that's no
// more than a cold stack's.
spec fn History.has_run_in(self, stop: Stop) -> Bool {
  any index in 0..@hours.size {
    Int(stop.from) <= Int(@boiler.first_hour) + index < Int(stop.until)
      and not @is_off(index)
      and not @has_cold_flow(index)
  }
}

// An hour is off exactly when a shutdown covers it, and it names one that does. Otherwise its mass
// follows from its two values, and it's called measured only if both are.
spec fn History.supports(self, figure: Figure, rules: InForce) -> Bool {
  index = Int(figure.hour()) - Int(@boiler.first_hour)
  reported = @hours.get(index) else return false
  source = if reported.source is some(at) { @sources.get(at) } else { none }
  corrects_concentration = source?.corrects_concentration else false
  corrects_flow = source?.corrects_flow else false
  match figure {
    :off(off) => is_credited(off.version, off.by, source, corrects_concentration or corrects_flow)
      and any stop in @stops { stop.number == off.shutdown and @is_covered(index, stop) }
    :measured(emission) | :substituted(emission) => {
      Emission { hour, kg, concentration, flow } = emission
      not @is_off(index)
        and figure.kg() > 0
        and kg == units.hourly_kg(concentration.level, flow.level)
        and is_supported(
          concentration, hour, reported.concentration, corrects_concentration,
          @concentration_checks,
        )
        and is_supported(flow, hour, reported.flow, corrects_flow, @flow_checks)
        and is_credited_to(concentration, source)
        and is_credited_to(flow, source)
        and is_estimated(concentration, @gap_hour(:concentration, index, rules), rules)
        and is_estimated(flow, @gap_hour(:flow, index, rules), rules)
        and (figure is :measured(_))
          == (concentration.substitution is none and flow.substitution is none)
    }
  }
}

spec fn History.signals(self) -> [Signal] {
  range_list(0, @hours.size).map(index => @shown_at(index))
}

// README.md's "When a boiler is off", for an hour in a shutdown.
spec fn History.shown_at(self, index: Int) -> Signal {
  levels = @hours.get(index) else return :idle
  is_doubted =
    Hour.of(Int(@boiler.first_hour) + index) is some(hour) and @flow_checks.is_in_doubt(hour)
  match (levels.concentration, levels.flow) {
    (none, none | some(0)) | (some(0), none) => :idle
    (none, _) | (_, none) => :one_sided
    (some(0), some(flow)) => if flow <= @boiler.idle_flow { :idle } else { :one_sided }
    (_, some(flow)) if flow <= @boiler.idle_flow => if is_doubted { :one_sided } else { :idle }
    else => :emitting
  }
}

// With an idle flow of 0, an hour shows emissions whenever both of its levels are above zero.
pub proof fn History.has_no_drafts_without_an_idle_flow(self, index: Int) {
  require @boiler.idle_flow == 0 and 0 <= index < @hours.size

  spec concentration = @hours[index].concentration
  spec flow = @hours[index].flow
  claim (@signals()[index] is :emitting) == ((concentration else 0) > 0 and (flow else 0) > 0)
}

spec fn History.is_covered(self, index: Int, stop: Stop) -> Bool {
  stop.covers(@boiler.first_hour, @signals(), index)
}

spec fn History.is_off(self, index: Int) -> Bool {
  any stop in @stops { @is_covered(index, stop) }
}

// Whether the hour is in a logged shutdown that no reading had ended by then.
spec fn History.is_shut_down(self, index: Int) -> Bool {
  any stop in @stops { stop.is_under_way(@boiler.first_hour, @signals(), index) }
}

spec fn History.has_none_from_a_shutdown(self, samples: [Sample?]) -> Bool {
  every each in samples {
    if each is some(sample) {
      not @is_shut_down(Int(sample.hour) - Int(@boiler.first_hour))
    }
  }
}

// Whether nothing in this hour shows that the boiler ran. The flow is no more than a cold stack's,
// and a level above zero has the other beside it. For a concentration, that's a flow that no check
// doubts.
spec fn History.may_be_idle(self, hour: Hour) -> Bool {
  levels = @hours.get(Int(hour) - Int(@boiler.first_hour)) else return false
  (levels.flow else 0) <= @boiler.idle_flow
    and ((levels.flow else 0) == 0 or levels.concentration is not none)
    and ((levels.concentration else 0) == 0
      or (levels.flow is not none and not @flow_checks.is_in_doubt(hour)))
}

// A reading above zero that no check puts in doubt counts as it stands. All else is substituted,
// for a cause that's true.
spec fn is_supported(
  value: Value,
  hour: Hour,
  reported: Level?,
  is_corrected: Bool,
  checks: Calibration,
) -> Bool {
  if reported is some(level) and level > 0 and not checks.is_in_doubt(hour) {
    return value.substitution is none and value.level == level
  }

  substitution = value.substitution else return false
  is_struck_out = is_corrected and reported is none | some(0)
  match substitution.cause {
    :corrected => is_struck_out
    :no_reading => not is_corrected and reported is none
    :zero_reading => not is_corrected and reported is some(0)
    :failed_check(number) => not is_struck_out and any failure in checks.failures {
      failure.number == number and checks.reaches(failure, hour)
    }
  }
}

// A measured value names its source. A substituted one names none, though its substitution does if
// a correction caused it.
spec fn is_credited_to(value: Value, source: read Source?) -> Bool {
  substitution = value.substitution else return is_credited(value.version, value.by, source, true)
  is_credited(value.version, value.by, source, false)
    and is_credited(substitution.version, substitution.by, source, substitution.cause is :corrected)
}

spec fn is_credited(version: Int?, by: Text?, source: read Source?, is_due: Bool) -> Bool {
  if is_due {
    version == source?.version and by == source?.by
  } else {
    version is none and by is none
  }
}

// A substituted value names the revision in force, and is that revision's estimate.
spec fn is_estimated(value: Value, hour: GapHour, rules: InForce) -> Bool {
  substitution = value.substitution else return true
  substitution.permit == rules.number and hour.is_filled_by(value.level, substitution.basis.value)
}

spec fn valid_sample(hour: Hour, reported: Level?, checks: Calibration) -> Sample? {
  level = try Positive.of(try reported)
  if checks.is_in_doubt(hour) { none } else { Sample { hour, level } }
}

// A monitor's sample, or none, for each hour before the one at `end` that isn't passed over.
spec fn History.samples(self, monitor: Channel, end: Int) -> [Sample?] {
  decreases end

  if end <= 0 { return [] }
  if @is_passed_over(monitor, end - 1) { return @samples(monitor, end - 1) }
  @samples(monitor, end - 1) + [@sample(monitor, end - 1)]
}

spec fn History.is_passed_over(self, monitor: Channel, index: Int) -> Bool {
  @is_off(index) or (@is_shut_down(index) and @sample(monitor, index) is not none)
}

spec fn History.sample(self, monitor: Channel, index: Int) -> Sample? {
  (hour, reported) = (try Hour.of(Int(@boiler.first_hour) + index), try @hours.get(index))
  match monitor {
    :concentration => valid_sample(hour, reported.concentration, @concentration_checks)
    :flow => valid_sample(hour, reported.flow, @flow_checks)
  }
}

spec fn History.gap_hour(self, monitor: Channel, index: Int, rules: InForce) -> GapHour {
  GapHour {
    hours: @samples(monitor, @hours.size),
    position: @samples(monitor, index).size,
    permit: rules.permit,
    potential: if monitor is :flow {
      @boiler.potential_flow
    } else {
      @boiler.potential_concentration
    },
  }
}

type Observation = valid(Positive) | gap(Cause)

// `positions` has the size that the series had at the start of each of the boiler's hours.
type Monitor { checks: Calibration, series: Series, positions: List<Int> = [] }

// Whether it has been given just the history's hours before the one at `end`.
spec fn Monitor.follows(self, history: History, monitor: Channel, end: Int) -> Bool {
  @series.hours == history.samples(monitor, end)
    and @positions.size == end
    and every index, position in @positions { position == history.samples(monitor, index).size }
}

fn Monitor.observe(self, hour: Hour, reported: Level?) -> Observation {
  level = reported else return :gap(:no_reading)
  if @checks.doubt(hour) is some(failure) { return :gap(:failed_check(failure.number)) }
  :valid(Positive.of(level) else return :gap(:zero_reading))
}

// A level that's measured in a shutdown may be a cold stack's, which says nothing of a running
// boiler. So its hour is passed over, like one that's off.
fn Monitor.push(edit self, hour: Hour, reported: Level?, status: Status) {
  spec sample = valid_sample(hour, reported, old @checks)
  claim @positions == old @positions + [old @series.hours.size]
  claim if status is :running or (status is :running_in_shutdown and sample is none) {
    @series.hours == old @series.hours + [sample]
  } else {
    @series.hours == old @series.hours
  }

  @positions.push(@series.size)
  if status is :off(_) { return }
  match @observe(hour, reported) {
    :valid(level) => if status is :running { @series.push(hour, level) }
    :gap(_) => @series.push(hour, none)
  }
}

fn Monitor.value(
  self,
  hour: Hour,
  position: Int,
  reported: Level?,
  source: read Source?,
  is_corrected: Bool,
  rules: InForce,
  edit ranking: Ranking,
) -> Value {
  proved require valid_sample(hour, reported, @checks) is not none
    or @series.hours.get(position) is some(none)
  proved require ranking.is_for(@series)
  claim ranking.is_for(@series)
  claim is_supported(result, hour, reported, is_corrected, @checks)
    and is_credited_to(result, source)
  claim is_estimated(
    result,
    GapHour { hours: @series.hours, position, permit: rules.permit, potential: @series.potential },
    rules,
  )

  match @observe(hour, reported) {
    :valid(level) => Value { level, substitution: none, version: source?.version, by: source?.by }
    :gap(cause) => {
      (level, basis) = @series.fill(position, rules.permit, edit ranking)
      var substitution = Substitution { cause, permit: rules.number, basis: Flat(basis) }

      // A level that was struck out is neither silence nor a zero, whatever a check says of it.
      if is_corrected and reported is none | some(0) {
        substitution.cause = :corrected
        substitution.version = source?.version
        substitution.by = source?.by
      }

      Value { level, substitution }
    }
  }
}

pub type Ledger {
  pub readonly history: History,
  statuses: List<Status>,
  concentration: Monitor,
  flow: Monitor,
}
  claim @concentration.checks == @history.concentration_checks
    and @flow.checks == @history.flow_checks
  claim @concentration.series.potential == @history.boiler.potential_concentration
    and @flow.series.potential == @history.boiler.potential_flow
  claim @concentration.follows(@history, :concentration, @history.hours.size)
    and @flow.follows(@history, :flow, @history.hours.size)
  // No gap is filled from a level that was measured in a shutdown that no reading had ended.
  claim @history.has_none_from_a_shutdown(@concentration.series.hours)
    and @history.has_none_from_a_shutdown(@flow.series.hours)
  claim @statuses.size == @history.hours.size
  claim every index, status in @statuses {
    status.is_right(@history.boiler.first_hour, @history.signals(), @history.stops, index)
  }

pub fn Ledger.new(take history: History) -> Ledger {
  claim result.history == history

  var concentration = Monitor {
    checks: history.concentration_checks,
    series: Series(history.boiler.potential_concentration),
  }

  var flow = Monitor { checks: history.flow_checks, series: Series(history.boiler.potential_flow) }
  signals = List.filled_by(history.hours.size, index => history.signal(index))
  prove signals == history.signals()
  statuses = operation.statuses(history.boiler.first_hour, signals, history.stops)
  for index, levels in history.hours {
    invariant concentration.follows(history, :concentration, index)
    invariant flow.follows(history, :flow, index)

    hour = history.boiler.first_hour.plus(index)
    concentration.push(hour, levels.concentration, statuses[index])
    flow.push(hour, levels.flow, statuses[index])
  }

  Ledger { history, statuses, concentration, flow }
}

// The figure for each of the month's hours that the history has, in order.
pub fn Ledger.month(self, month: YearMonth, revisions: Revisions) -> List<Figure> {
  // Each of those hours has exactly one figure, and the records bear it out.
  spec from = max(Int(Span.of_month(month).from), Int(@history.boiler.first_hour))
  spec until =
    min(Int(Span.of_month(month).until), Int(@history.boiler.first_hour) + @history.hours.size)
  claim result.size == max(until - from, 0)
  claim every at, figure in result {
    Int(figure.hour()) == from + at and @history.supports(figure, revisions.in_force(month))
  }

  // Whatever is logged, a dead or doubted monitor never hides what the other one shows.
  claim every figure in result { figure.kg() > 0 or @history.may_be_idle(figure.hour()) }

  // Whatever the idle flow is, only a logged shutdown's hours count as zero.
  claim every figure in result {
    figure.kg() > 0 or any stop in @history.stops { stop.from <= figure.hour() < stop.until }
  }

  rules = revisions.in_force(month)
  first_hour = @history.boiler.first_hour
  span = Span.of_month(month)
  start = max(span.from.since(first_hour), 0)
  end = min(span.until.since(first_hour), @history.hours.size)

  var figures = List<Figure>(), rankings = Rankings {}
  for index in start..end { figures.push(@figure(index, rules, edit rankings)) }

  figures
}

type Rankings { concentration: Ranking = Ranking(), flow: Ranking = Ranking() }

spec fn Rankings.are_for(self, ledger: Ledger) -> Bool {
  @concentration.is_for(ledger.concentration.series) and @flow.is_for(ledger.flow.series)
}

proof fn History.keeps_earlier_samples(self, monitor: Channel, earlier: Int, end: Int) {
  require 0 <= earlier <= end <= @hours.size
  claim @samples(monitor, earlier).is_prefix_of(@samples(monitor, end))

  if earlier < end { @keeps_earlier_samples(monitor, earlier, end - 1) }
}

fn Ledger.figure(self, index: Int, rules: InForce, edit rankings: Rankings) -> Figure {
  proved require rankings.are_for(self)
  claim rankings.are_for(self)
  claim Int(result.hour()) == Int(@history.boiler.first_hour) + index
  claim @history.supports(result, rules)

  hour = @history.boiler.first_hour.plus(index)
  levels = @history.hours[index]
  source = @history.source(levels)
  if @statuses[index] is :off(shutdown) {
    if source is some(found) and (found.corrects_concentration or found.corrects_flow) {
      return :off(OffHour { hour, shutdown, version: found.version, by: found.by })
    }

    return :off(OffHour { hour, shutdown })
  }

  proof {
    @history.keeps_earlier_samples(:concentration, index + 1, @history.hours.size)
    @history.keeps_earlier_samples(:flow, index + 1, @history.hours.size)
  }

  concentration = @concentration.value(
    hour,
    @concentration.positions[index],
    levels.concentration,
    source,
    source?.corrects_concentration else false,
    rules,
    edit rankings.concentration,
  )
  flow = @flow.value(
    hour,
    @flow.positions[index],
    levels.flow,
    source,
    source?.corrects_flow else false,
    rules,
    edit rankings.flow,
  )
  emission = Emission {
    hour,
    kg: units.hourly_kg(concentration.level, flow.level),
    concentration,
    flow,
  }

  is_measured = concentration.substitution is none and flow.substitution is none
  if is_measured { :measured(emission) } else { :substituted(emission) }
}
