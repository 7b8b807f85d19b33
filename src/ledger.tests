// Compares the figures for random stored records, and all that they say of where they came from,
// with the plain model's.
import random
import ./allowance { Run }
import ./model { BoilerLog, Logged, Version, World }
import ./permit { Permit, Tier }
import ./records {
  Boiler, Channel, Check, Entry, Reading, Revocable, Shutdown, Stamp, UsualRate, Withdrawal,
}
import ./state { State }
import ./plant
import ./units { Kg, Level }

// The last 20 hours of February 2027, and the first 20 of March.
const first = 501_052
const hour_count = 40

fn month_of(number: time.Month) -> YearMonth { YearMonth { year: 2027, month: number } }

fn random_permit(edit rng: random.Rng) -> Permit {
  Permit {
    from: none,
    cap_kg: 1,
    availability_hours: 1 + rng.below(30),
    lookback_hours: 1 + rng.below(12),
    tiers: [
      Tier {
        min_availability: 75,
        short_gap_hours: 1 + rng.below(3),
        percentile: 1 + rng.below(70),
      },
      Tier {
        min_availability: 33.3,
        short_gap_hours: rng.below(2),
        percentile: 70 + rng.below(31),
      },
    ],
  }
}

fn random_level(edit rng: random.Rng, outage_percent: Int) -> Level? {
  if rng.below(100) < outage_percent { return none }
  Level.units(rng.below(20) * 10_001)
}

fn random_reading(edit rng: random.Rng, outage_percent: Int) -> Reading {
  concentration = random_level(edit rng, outage_percent)
  Reading { concentration, flow: random_level(edit rng, outage_percent), reason: none }
}

fn random_log(edit rng: random.Rng, name: Str) -> BoilerLog {
  // Half of the boilers have an idle flow, at or just below one of the drawn levels.
  idle_flow =
    Level.units(if rng.below(2) == 0 { 0 } else { rng.between(1, 8) * 10_001 - rng.below(2) })
  boiler = Boiler {
    first_hour: first,
    potential_concentration: 150,
    potential_flow: 900,
    idle_flow,
  }

  var log = BoilerLog { name, boiler }
  outage_percent = rng.below(50)
  for hour in first..first + hour_count {
    if rng.below(3) == 0 {
      reading = Reading { ..random_reading(edit rng, outage_percent), reason: "x" }

      // An early build numbered an unreported hour's corrections from 1.
      number = rng.between(1, 3)
      log.corrected[hour] = Version { number, by: "technician {rng.below(2)}", reading }
    }

    if rng.below(400) < outage_percent { continue }
    reading = random_reading(edit rng, outage_percent)
    number = if log.corrected.get(hour)?.number == 1 { 0 } else { 1 }
    log.reported[hour] = Version { number, by: "logger {rng.below(2)}", reading }
  }

  failure_percent = if rng.below(4) == 0 { 40 } else { 10 }
  for number in 1..=rng.below(36) {
    record = Check {
      monitor: Channel.all[rng.below(2)],
      at: Moment.from_seconds(3600 * first + 1800 * rng.below(2 * hour_count)),
      outcome: if rng.below(100) < failure_percent { :failed } else { :passed },
    }

    log.checks.push(Logged { number, record, is_withdrawn: rng.below(5) == 0 })
  }

  for number in 1..=rng.below(9) {
    from = first - 2 + rng.below(hour_count)
    record = Shutdown { from: Hour(from), until: Hour(from + 1 + rng.below(6)), reason: "x" }
    log.shutdowns.push(Logged { number, record, is_withdrawn: rng.below(5) == 0 })
  }

  log
}

// One name starts with another, so that a boiler would be caught reading its neighbor's records.
fn random_world(edit rng: random.Rng) -> World {
  var world = World { now: first + hour_count, permits: [random_permit(edit rng)] }
  for _ in 0..=rng.below(3) {
    from = if rng.below(5) == 0 { none } else { some(month_of(rng.between(1, 4))) }
    world.permits.push(Permit { ..random_permit(edit rng), from })
  }

  for name in ["b", "b1", "c"] { world.boilers.push(random_log(edit rng, name)) }
  world
}

const recorded = Stamp { by: "ann", at: Moment.epoch() }

fn row_of<T: Copy + Owned>(logged: Logged<T>) -> Revocable<T> {
  withdrawn = if logged.is_withdrawn { some(Withdrawal { reason: "x", recorded }) } else { none }
  Revocable { record: logged.record, recorded, withdrawn }
}

fn entry_of(version: Version) -> Entry<Reading> {
  Entry { record: version.reading, recorded: Stamp { ..recorded, by: version.by } }
}

// Boilers and corrections are stored with earlier versions, which they replace.
fn stored(world: World) -> State {
  var state = State()
  for i, record in world.permits { state.permits.put(i + 1, Entry { record, recorded }) }
  for BoilerLog {
    name,
    boiler,
    reported,
    corrected,
    checks,
    shutdowns,
    usual_rates,
  } in world.boilers {
    mistaken = Boiler { first_hour: first + 5, potential_concentration: 7, potential_flow: 7 }
    state.boilers.put((name, 1), Entry { record: mistaken, recorded })
    state.boilers.put((name, 2), Entry { record: boiler, recorded })
    for check in checks { state.checks.put((name, check.number), row_of(check)) }
    for shutdown in shutdowns {
      state.shutdowns.put((name, shutdown.number), row_of(shutdown))
    }

    for rate in usual_rates { state.usual_rates.put((name, rate.number), row_of(rate)) }

    replaced = Entry { record: Reading { concentration: 7, flow: 7, reason: "x" }, recorded }
    for hour, last in corrected {
      for number in 1..last.number { state.readings.put((name, Hour(hour), number), replaced) }
      state.readings.put((name, Hour(hour), last.number), entry_of(last))
    }

    for hour, sent in reported {
      state.readings.put((name, Hour(hour), sent.number), entry_of(sent))
    }
  }

  state
}

fn figures_of(state: State, boiler: Str) -> List<Figure> {
  history = state.history(boiler, Hour(first + hour_count)) else panic("the boiler is stored")
  ledger = Ledger(history)
  [2, 3].flat_map(number => ledger.month(month_of(number), state.revisions()))
}

test "figures, and where they came from, agree with a plain model" (seed: u64) {
  var rng = random.new(seed)
  world = random_world(edit rng)
  state = stored(world)
  for log in world.boilers {
    figures = figures_of(state, log.name)
    expect figures.size == hour_count
    for index, expected in world.figures(log) { expect figures[index] == expected }
  }
}

// This goes by what the monitors sent, and not by the model's rules.
test "a monitor is said to have given nothing, or zero, only if it did" (seed: u64) {
  var rng = random.new(seed)
  world = random_world(edit rng)
  state = stored(world)
  for log in world.boilers {
    for figure in figures_of(state, log.name) {
      :substituted(emission) = figure else continue
      sent = log.reported.get(Int(emission.hour))
      expect_true_cause(emission.concentration, sent?.reading.concentration)
      expect_true_cause(emission.flow, sent?.reading.flow)
    }
  }
}

fn expect_true_cause(value: Value, sent: Level?) {
  cause = value.substitution?.cause
  expect (cause is some(:no_reading)) == (sent is none)
  expect cause is not some(:zero_reading) or sent is some(0)
}

// A few hours that start near `hour`, or a month's worth.
fn random_span(edit rng: random.Rng, hour: Int) -> Span {
  from = hour + rng.between(-6, 10)
  Span {
    from: Hour(from),
    until: Hour(from + if rng.below(6) == 0 { 725 } else { rng.between(1, 12) }),
  }
}

test "the hours to come count their runs, shutdowns and usual rates as a plain model does" (
  seed: u64,
) {
  var rng = random.new(seed), world = random_world(edit rng), runs = List<Run>()
  now = world.now
  unstarted = Boiler { ..world.boilers[0].boiler, first_hour: Hour(now + rng.below(9)) }
  world.boilers.push(BoilerLog { name: "d", boiler: unstarted })
  for edit log in world.boilers {
    for _ in 0..rng.below(10) {
      Span { from, until } = random_span(edit rng, now)
      kg_per_hour = Kg.units(rng.between(1, 9_999))
      is_withdrawn = rng.below(5) == 0
      match rng.below(4) {
        0 => runs.push(Run { boiler: log.name, from, until, kg_per_hour })
        1 => {
          record = Shutdown { from, until, reason: "x" }
          log.shutdowns.push(Logged { number: log.shutdowns.size + 1, record, is_withdrawn })
        }
        else => {
          record = UsualRate { from, until, kg_per_hour }
          log.usual_rates.push(Logged { number: log.usual_rates.size + 1, record, is_withdrawn })
        }
      }
    }
  }

  months = plant.window_months(stored(world), runs, month_of(2), month_of(5), Hour(now))
  expect allowance.windows(months, runs) == world.windows(month_of(2).through(month_of(5)), runs)
}
