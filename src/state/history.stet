// Gathers a boiler's history from the stored records.
part of state

pub fn State.ledger(self, name: Str, now: Hour) -> Ledger? {
  claim if result is some(found) { @bears_out(name, found.history, now) }

  Ledger(try @history(name, now))
}

// Whether a history runs up to `now`, has just the gaps that its monitors and corrections left,
// names its true sources, and has just the boiler's shutdowns and checks that stand.
spec fn State.bears_out(self, boiler: Str, history: History, now: Hour) -> Bool {
  history.hours.size == max(Int(now) - Int(history.boiler.first_hour), 0)
    and @keeps_gaps(boiler, history.boiler.first_hour, history.hours)
    and @has_sources(boiler, history.boiler.first_hour, history.hours, history.sources)
    and @overlooks_none(boiler, history.boiler.first_hour, history.hours)
    and @has_stops(boiler, history.stops)
    and @has_checks(boiler, :concentration, history.concentration_checks)
    and @has_checks(boiler, :flow, history.flow_checks)
}

// A boiler's records for the hours before `now`, or none if there's no such boiler.
pub fn State.history(self, name: Str, now: Hour) -> History? {
  claim if result is some(history) { @bears_out(name, history, now) }
  claim result?.boiler == @boiler(name)

  boiler = try @boiler(name)
  (hours, sources) = @levels(name, boiler.first_hour, now)
  History {
    boiler,
    hours,
    sources,
    stops: @stops(name),
    concentration_checks: @calibration(name, :concentration),
    flow_checks: @calibration(name, :flow),
  }
}

// Whether a level is there only if its hour was reported, and is as reported unless it's marked as
// corrected, which takes a reported level above zero.
spec fn State.keeps_gaps(self, boiler: Str, first_hour: Hour, hours: [Levels]) -> Bool {
  every index, levels in hours {
    levels == Levels {} or any ((name, hour, _), row) in @readings.entries() {
      name == boiler
        and Int(hour) == Int(first_hour) + index
        and row.record.reason is none
        and keeps_gap(row.record.concentration, levels.concentration)
        and keeps_gap(row.record.flow, levels.flow)
    }
  }
}

spec fn keeps_gap(reported: Level?, counted: Counted) -> Bool {
  if counted.is_corrected() { (reported else 0) > 0 } else { counted.level() == reported }
}

// Whether each level that's above zero or corrected is that of the stored version which its hour
// names.
spec fn State.has_sources(
  self,
  boiler: Str,
  first_hour: Hour,
  hours: [Levels],
  sources: [Source],
) -> Bool {
  every index, levels in hours {
    levels == Levels {} or any ((name, hour, version), row) in @readings.entries() {
      name == boiler
        and Int(hour) == Int(first_hour) + index
        and levels.source is some(at)
        and sources.get(at) is some(source)
        and source.version == version
        and source.by == row.recorded.by
        and is_from(row.record, row.record.concentration, levels.concentration)
        and is_from(row.record, row.record.flow, levels.flow)
    }
  }
}

spec fn is_from(version: Reading, stored: Level?, counted: Counted) -> Bool {
  level = counted.level()
  if counted.is_corrected() {
    version.reason is not none and level == stored
  } else {
    level is none | some(0) or (version.reason is none and level == stored)
  }
}

// Whether each of these hours that a monitor reported has its levels.
spec fn State.overlooks_none(self, boiler: Str, first_hour: Hour, hours: [Levels]) -> Bool {
  every (key, row) in @readings.entries() { not is_overlooked(key, row, boiler, first_hour, hours) }
}

spec fn is_overlooked(
  key: (Text, Hour, Int),
  row: Entry<Reading>,
  boiler: Str,
  first_hour: Hour,
  hours: [Levels],
) -> Bool {
  key.0 == boiler
    and row.record.reason is none
    and hours.get(Int(key.1) - Int(first_hour)) == Levels {}
}

fn State.levels(self, boiler: Str, first_hour: Hour, now: Hour) -> (List<Levels>, List<Source>) {
  claim result.0.size == max(Int(now) - Int(first_hour), 0)
  claim @keeps_gaps(boiler, first_hour, result.0)
  claim @has_sources(boiler, first_hour, result.0, result.1)
  claim @overlooks_none(boiler, first_hour, result.0)

  var hours = List.filled(max(now.since(first_hour), 0), Levels {}), sources = List<Source>()

  // An hour's versions come in order, so any reported reading is first, and the last one is left.
  var last_reported: (Hour, Reading)? = none
  for row in @readings.all().under(boiler) {
    invariant @keeps_gaps(boiler, first_hour, hours)
    invariant @has_sources(boiler, first_hour, hours, sources)
    invariant every (key, entry) in @readings.entries() {
      if is_overlooked(key, entry, boiler, first_hour, hours) { _rest.rows_left().has(key) }
    }

    invariant if last_reported is some((hour, reading)) {
      reading.reason is none and any (key, entry) in @readings.entries() {
        key.0 == boiler and key.1 == hour and entry.record == reading
      }
    }

    (_, hour, version) = row.key()
    if hour >= now { continue }
    Entry { record: reading, recorded } = row.value()
    if reading.reason is none { last_reported = (hour, reading) }
    if last_reported is some((reported_hour, reported)) and reported_hour == hour {
      source = Source { version, by: recorded.by }
      if sources.last() != source { sources.push(source) }
      hours[hour.since(first_hour)] = Levels {
        concentration: count_level(:concentration, reported, reading),
        flow: count_level(:flow, reported, reading),
        source: u32(sources.size - 1),
      }
    }
  }

  (hours, sources)
}

// `latest` is the reported reading itself, or a correction to it. A correction can mend what a
// monitor measured, but can't stand in for a measurement.
fn count_level(monitor: Channel, reported: Reading, latest: Reading) -> Counted {
  sent = reported.level(monitor) else return :missing
  if latest.reason is none or sent == 0 { return :reported(sent) }
  :corrected(latest.level(monitor) else return :left_out)
}

// Whether these are just the monitor's checks that haven't been withdrawn.
spec fn State.has_checks(self, boiler: Str, monitor: Channel, found: Calibration) -> Bool {
  has_passes = every at: Moment {
    found.passes.has(at) == any number: Int {
      @has_check(boiler, number, Check { monitor, at, outcome: :passed })
    }
  }

  has_passes and every failure: FailedCheck {
    found.failures.has(failure)
      == @has_check(boiler, failure.number, Check { monitor, at: failure.at, outcome: :failed })
  }
}

spec fn State.has_check(self, boiler: Str, number: Int, check: Check) -> Bool {
  stands(@checks, boiler, number, check)
}

fn State.calibration(self, boiler: Str, monitor: Channel) -> Calibration {
  claim @has_checks(boiler, monitor, result)

  var passes = List<Moment>(), failures = List<FailedCheck>()
  checks = standing(@checks, boiler)
  for done, (number, check) in checks {
    invariant every at: Moment {
      passes.has(at)
        == any (_, other) in checks[..done] { other == Check { monitor, at, outcome: :passed } }
    }

    invariant every failure: FailedCheck {
      failures.has(failure)
        == checks[..done].has((failure.number, Check { monitor, at: failure.at, outcome: :failed }))
    }

    if check.monitor != monitor { continue }
    match check.outcome {
      :passed => passes.push(check.at)
      :failed => failures.push(FailedCheck { number, at: check.at })
    }
  }

  Calibration(passes, failures)
}

// Whether these are just the boiler's shutdowns that haven't been withdrawn.
spec fn State.has_stops(self, boiler: Str, stops: [Stop]) -> Bool {
  every stop: Stop {
    stops.has(stop) == any shutdown: Shutdown {
      stands(@shutdowns, boiler, stop.number, shutdown)
        and shutdown.from == stop.from
        and shutdown.until == stop.until
    }
  }
}

fn State.stops(self, boiler: Str) -> List<Stop> {
  claim @has_stops(boiler, result)

  standing(@shutdowns, boiler)
    .map(((number, shutdown)) => Stop { number, from: shutdown.from, until: shutdown.until })
}

// Whether the boiler has this record under this number, and it hasn't been withdrawn.
spec fn stands<T: Copy + Owned + Equal>(
  table: store.Table<(Text, Int), Revocable<T>>,
  boiler: Str,
  number: Int,
  record: T,
) -> Bool {
  opaque
  any (key, row) in table.entries() {
    key.0 == boiler and key.1 == number and row.withdrawn is none and row.record == record
  }
}

fn standing<T: Copy + Owned + Equal>(
  table: store.Table<(Text, Int), Revocable<T>>,
  boiler: Str,
) -> List<(Int, T)> {
  claim every (number, record) in result { stands(table, boiler, number, record) }
  claim every number: Int {
    every record: T {
      if stands(table, boiler, number, record) { result.has((number, record)) }
    }
  }

  rows = table.all().under(boiler).to_list()
  prove every entry in rows { entry.0.0 == boiler and table.entries().has(entry) }
  prove every entry in table.entries() {
    if entry.0.0 == boiler { rows.has(entry) }
  }

  rows.filter(((_, row)) => row.withdrawn is none).map((((_, number), row)) => (number, row.record))
}
