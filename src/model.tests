// A slow, plain model of the plant, written from the rules in README.md and NOTES.md. It borrows
// the service's types, and calls none of the code that it checks. Hours are counted from 1970.
import format { Flat }
import time { YearMonth }
import ./allowance { Run, Window }
import ./calendar { Hour }
import ./estimate { Method }
import ./figure { Cause, Emission, Figure, OffHour, Substitution, Totals, Value }
import ./permit { Permit }
import ./records { Boiler, Channel, Check, Reading, Shutdown, UsualRate }
import ./report { BoilerTotals, Summary }
import ./series { Basis, LookbackRange, Sample }
import ./units { Kg, Level, Percent }

pub data Logged<T> { number: Int, record: T, is_withdrawn: Bool = false }

pub data Version { number: Int, by: Text, reading: Reading }

pub data BoilerLog {
  name: Text,
  boiler: Boiler,
  reported: Map<Int, Version> = Map(),   // What the monitors sent for each hour.
  corrected: Map<Int, Version> = Map(),  // Each hour's last correction.
  checks: List<Logged<Check>> = [],
  shutdowns: List<Logged<Shutdown>> = [],
  usual_rates: List<Logged<UsualRate>> = [],
}

pub data World {
  now: Int,
  permits: List<Permit> = [],
  boilers: List<BoilerLog> = [],
  plans: List<Logged<List<Run>>> = [],
}

pub fn month_of(hour: Int) -> YearMonth { time.date(Moment.from_seconds(3600 * hour)).year_month() }

fn World.permit_number(self, month: YearMonth) -> Int {
  latest = @permits.filter_map(permit => permit.from).filter(from => from <= month).max()
  1
    + (@permits.find_last_where(permit => permit.from == latest)
      else panic("the first has no start"))
}

// Whether a new revision has to have a `from`.
pub fn World.needs_from(self) -> Bool {
  @permits.filter_map(permit => permit.from).any(from => from <= month_of(@now))
}

fn Version.level(self, monitor: Channel) -> Level? {
  if monitor is :flow { @reading.flow } else { @reading.concentration }
}

// The version that counts for a monitor's hour.
fn BoilerLog.version(self, monitor: Channel, hour: Int) -> read Version? {
  sent = try @reported.get(hour)
  if sent.level(monitor) is none | some(0) { sent } else { @corrected.get(hour) else sent }
}

// The correction that applies to a monitor's hour.
fn BoilerLog.correction(self, monitor: Channel, hour: Int) -> read Version? {
  counting = try @version(monitor, hour)
  if counting.reading.reason is none { none } else { counting }
}

fn BoilerLog.counted(self, monitor: Channel, hour: Int) -> Level? {
  (try @version(monitor, hour)).level(monitor)
}

// A level in thousandths, or 0 if there's none.
fn BoilerLog.level(self, monitor: Channel, hour: Int) -> Int {
  @counted(monitor, hour)?.units else 0
}

fn BoilerLog.is_cold(self, hour: Int) -> Bool {
  @counted(:flow, hour) is some(flow) and flow <= @boiler.idle_flow
}

fn BoilerLog.has_emitted(self, from: Int, through: Int) -> Bool {
  @reported.any((hour, _) => {
    from <= hour <= through
      and Channel.all.all(monitor => @level(monitor, hour) > 0)
      and not @is_cold(hour)
  })
}

// The shutdown that the boiler is off for, if it's off.
fn BoilerLog.shutdown_at(self, hour: Int) -> Int? {
  given = Channel.all.filter_map(monitor => @counted(monitor, hour))
  if given.size == 1 and given[0] > 0 { return none }
  if @counted(:concentration, hour) == 0 and @level(:flow, hour) > @boiler.idle_flow.units {
    return none
  }

  if @level(:concentration, hour) > 0 and @is_cold(hour) and @doubt(:flow, hour) is not none {
    return none
  }

  @unended_shutdown_at(hour)
}

fn BoilerLog.unended_shutdown_at(self, hour: Int) -> Int? {
  var named: Logged<Shutdown>? = none
  for logged in @shutdowns {
    (from, until) = (Int(logged.record.from), Int(logged.record.until))
    if logged.is_withdrawn or hour < from or until <= hour { continue }
    is_outlasted =
      named is some(other) and (Int(other.record.until), -Int(other.record.from)) >= (until, -from)
    if not @has_emitted(from, hour) and not is_outlasted { named = logged }
  }

  named?.number
}

// The number of the earliest failed check that puts a monitor's hour in doubt.
fn BoilerLog.doubt(self, monitor: Channel, hour: Int) -> Int? {
  checks = @checks.filter(check => not check.is_withdrawn and check.record.monitor == monitor)
  passes =
    checks.filter(check => check.record.outcome is :passed).map(check => check.record.at.seconds())
  doubting = checks.filter(check => {
    from = passes.filter(pass => pass < check.record.at.seconds()).max() else Int.min_value()
    until = passes.filter(pass => pass > check.record.at.seconds()).min() else Int.max_value()
    check.record.outcome is :failed and from < 3600 * (hour + 1) and 3600 * hour < until
  })

  doubting.min_by(check => (check.record.at.seconds(), check.number))?.number
}

// Why a monitor's hour is a gap, or none if it's valid.
fn BoilerLog.cause(self, monitor: Channel, hour: Int) -> Cause? {
  if @correction(monitor, hour) is not none and @level(monitor, hour) == 0 { return :corrected }
  level = @counted(monitor, hour) else return :no_reading
  if @doubt(monitor, hour) is some(check) { return :failed_check(check) }
  if level == 0 { :zero_reading } else { none }
}

// The value that each of the `running` hours counts.
fn World.values(self, log: BoilerLog, monitor: Channel, running: [Int]) -> Map<Int, Value> {
  valid = running
    .filter(hour => log.cause(monitor, hour) is none)
    .map(hour => Sample { hour: Hour(hour), level: Level.units(log.level(monitor, hour)) })
  potential = if monitor is :flow {
    log.boiler.potential_flow
  } else {
    log.boiler.potential_concentration
  }

  var values = Map<Int, Value>()
  for sample in valid {
    source = log.version(monitor, Int(sample.hour)) else panic("a valid hour was reported")
    values[Int(sample.hour)] = Value {
      level: sample.level,
      substitution: none,
      version: source.number,
      by: source.by,
    }
  }

  // In filling gaps, an hour that was measured in a shutdown is passed over.
  passed_over =
    valid.map(sample => Int(sample.hour)).filter(hour => log.unended_shutdown_at(hour) is not none)
  hours = running.filter(hour => not passed_over.has(hour))
  samples = valid.filter(sample => not passed_over.has(Int(sample.hour)))
  for hour in running {
    cause = log.cause(monitor, hour) else continue
    permit = @permit_number(month_of(hour))
    (level, basis) = fill(hour, hours, samples, @permits[permit - 1], potential.units)
    correction = if cause is :corrected { log.correction(monitor, hour) } else { none }
    substitution = Substitution {
      cause,
      permit,
      basis: Flat(basis),
      version: correction?.number,
      by: correction?.by,
    }

    values[hour] = Value { level: Level.units(level), substitution }
  }

  values
}

// README.md's "How a gap is filled".
fn fill(hour: Int, running: [Int], valid: [Sample], rules: Permit, potential: Int) -> (Int, Basis) {
  earlier = valid.filter(sample => Int(sample.hour) < hour)
  later = valid.filter(sample => Int(sample.hour) > hour)
  neighbors = copy earlier.last_items(1) + copy later.first_items(1)
  average = neighbors.sum(sample => sample.level.units).ceil_div(max(neighbors.size, 1))
  opens = earlier.last().map(sample => Int(sample.hour)) else Int.min_value()
  closes = later.first().map(sample => Int(sample.hour)) else Int.max_value()
  gap_hours = running.count(other => opens < other < closes)

  recent = running.filter(other => other <= hour).last_items(rules.availability_hours)
  valid_count = valid.count(sample => recent.has(Int(sample.hour)))
  reached =
    rules.tiers.filter(tier => 1000 * valid_count >= tier.min_availability.units * recent.size)

  past = earlier.last_items(rules.lookback_hours)
  levels = past.map(sample => sample.level.units)
  var method = Method.potential, level = max(potential, levels.max() else 0)
  if reached.first() is some(tier) and not past.is_empty() {
    if neighbors.size == 2 and gap_hours <= tier.short_gap_hours {
      (method, level) = (:neighbors, average)
    } else {
      high = levels.filter(
        each => 100 * levels.count(other => other <= each) >= tier.percentile * levels.size
      )
      method = :percentile(tier.percentile)
      level = high.min() else panic("the highest level is among them")
    }
  }

  basis = Basis {
    method,
    availability: Percent.units(1000 * valid_count / recent.size),
    gap_hours,
    before: earlier.last(),
    after: later.first(),
    lookback: past.last().map(last => {
      LookbackRange { first: past[0].hour, last: last.hour, valid_hours: past.size }
    }),
  }

  (max(level, average), basis)
}

// The figure for each of a boiler's hours that has ended.
pub fn World.figures(self, log: BoilerLog) -> List<Figure> {
  first = Int(log.boiler.first_hour)
  hours = List.filled_by(max(@now - first, 0), i => first + i)
  running = hours.filter(hour => log.shutdown_at(hour) is none)
  (concentrations, flows) = (@values(log, :concentration, running), @values(log, :flow, running))
  hours.map(hour => {
    if log.shutdown_at(hour) is some(shutdown) {
      correction = log.correction(:concentration, hour) else log.correction(:flow, hour)
      return Figure.off(OffHour {
        hour: Hour(hour),
        shutdown,
        version: correction?.number,
        by: correction?.by,
      })
    }

    (concentration, flow) = (concentrations[hour], flows[hour])
    grams = (concentration.level.units * flow.level.units).ceil_div(1_000_000_000)
    is_measured = concentration.substitution is none and flow.substitution is none
    emission = Emission { hour: Hour(hour), kg: Kg.units(grams), concentration, flow }
    if is_measured { :measured(emission) } else { :substituted(emission) }
  })
}

// One boiler's figures for one month.
pub data BoilerMonth { boiler: Text, month: YearMonth, figures: List<Figure> }

// All of the plant's figures, in the order of the boilers' names.
pub fn World.boiler_months(self) -> List<BoilerMonth> {
  var found = List<BoilerMonth>()
  for log in @boilers.sorted_by(each => each.name[..]) {
    var by_month = Map<YearMonth, List<Figure>>()
    for index, figure in @figures(log) {
      by_month.get_or_insert(month_of(Int(log.boiler.first_hour) + index), []).push(figure)
    }

    for month, figures in by_month { found.push(BoilerMonth { boiler: log.name, month, figures }) }
  }

  found
}

fn BoilerMonth.totals(self) -> Totals {
  var sums = Totals {
    kg: 0,
    measured_hours: 0,
    substituted_hours: 0,
    substituted_kg: 0,
    off_hours: 0,
  }

  for figure in @figures {
    match figure {
      :off(_) => sums.off_hours += 1
      :measured(emission) => {
        sums.kg += emission.kg
        sums.measured_hours += 1
      }
      :substituted(emission) => {
        sums.kg += emission.kg
        sums.substituted_kg += emission.kg
        sums.substituted_hours += 1
      }
    }
  }

  sums
}

// What the plant gave off in the `count` months that end with `last`.
fn emitted(figures: [BoilerMonth], last: YearMonth, count: Int) -> Kg {
  figures.sum(each => if 0 <= each.month.months_until(last) < count {
    each.totals().kg
  } else {
    Kg(0)
  })
}

// What a month's report would say today. `figures` is from `boiler_months`.
pub fn World.summary(self, figures: [BoilerMonth], month: YearMonth) -> Summary {
  twelve_month_kg = emitted(figures, month, 12)
  cap_kg = @permits[@permit_number(month) - 1].cap_kg
  Summary {
    emitted_kg: emitted(figures, month, 1),
    twelve_month_kg,
    cap_kg,
    is_over_cap: twelve_month_kg > cap_kg,
    boilers: figures
      .filter(each => each.month == month)
      .map(each => BoilerTotals { boiler: each.boiler, totals: Flat(each.totals()) }),
  }
}

// Whether the shutdown has had an operating hour, other than one with a measured, cold flow.
fn BoilerLog.has_run_in(self, shutdown: Shutdown, now: Int) -> Bool {
  for hour in max(Int(shutdown.from), Int(@boiler.first_hour))..min(Int(shutdown.until), now) {
    is_excepted = @is_cold(hour) and @cause(:flow, hour) is none
    if @shutdown_at(hour) is none and not is_excepted { return true }
  }

  false
}

// The usual rate of each hour from `now` on that counts one. Each rate is written over those before
// it, and then the hours that have a run or are off are rubbed out.
fn BoilerLog.usual_hours(self, runs: [Run], now: Int) -> Map<Int, Kg> {
  var hours = Map<Int, Kg>()
  for Logged { record: rate, is_withdrawn, .. } in @usual_rates {
    if is_withdrawn { continue }
    for hour in Int(rate.from)..Int(rate.until) { hours[hour] = rate.kg_per_hour }
  }

  hours.retain((hour, _) => hour >= now and hour >= Int(@boiler.first_hour))
  for run in runs {
    if run.boiler == @name {
      hours.retain((hour, _) => not (Int(run.from) <= hour < Int(run.until)))
    }
  }

  for Logged { record: shutdown, is_withdrawn, .. } in @shutdowns {
    if is_withdrawn or Int(shutdown.until) <= now or @has_run_in(shutdown, now) { continue }
    hours.retain((hour, _) => not (Int(shutdown.from) <= hour < Int(shutdown.until)))
  }

  hours
}

// The twelve-month total that ends with each of `months`, if `proposed` were adopted too.
pub fn World.windows(self, months: [YearMonth], proposed: [Run]) -> List<Window> {
  adopted = @plans.filter(plan => not plan.is_withdrawn).flat_map(plan => plan.record)
  var planned = Map<YearMonth, Kg>()
  for run in adopted + proposed {
    for hour in Int(run.from)..Int(run.until) {
      if hour >= @now { planned.get_or_insert(month_of(hour), 0) += run.kg_per_hour }
    }
  }

  var usual = Map<YearMonth, Kg>()
  for log in @boilers {
    for hour, kg in log.usual_hours(adopted + proposed, @now) {
      usual.get_or_insert(month_of(hour), 0) += kg
    }
  }

  figures = @boiler_months()
  months.map(month => {
    Summary { emitted_kg, twelve_month_kg: past_kg, cap_kg, .. } = @summary(figures, month)
    var twelve_month_kg = past_kg
    for coming in [planned, usual] {
      for other, kg in coming {
        if 0 <= other.months_until(month) < 12 { twelve_month_kg += kg }
      }
    }

    (planned_kg, remaining_kg) = (planned.get(month) else 0, cap_kg - twelve_month_kg)
    usual_kg = usual.get(month) else 0
    Window { month, emitted_kg, planned_kg, usual_kg, twelve_month_kg, cap_kg, remaining_kg }
  })
}

// The runs at this many tenths of a percent, with any part of a gram counted whole.
pub fn share_of(runs: [Run], tenths: Int) -> List<Run> {
  runs.map(run => Run {
    ..run,
    kg_per_hour: Kg.units((run.kg_per_hour.units * tenths + 999) / 1000),
  })
}
