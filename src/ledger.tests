// Compares the figures for random stored records with a slow model, which is written from the rules
// in README.md and calls none of the code that it checks.
import random
import ./permit { Permit, Tier }
import ./records { Channel, Check, Entry, Reading, Revocable, Shutdown, Stamp }
import ./state { State }

// The last 20 hours of February 2027, and the first 20 of March.
const first = 501_052
const hour_count = 40

data World {
  permits: List<Permit>,
  readings: List<Reading>,
  checks: List<Check>,
  shutdowns: List<Shutdown>,
}

fn month_of(number: time.Month) -> YearMonth { YearMonth { year: 2027, month: number } }

fn random_permit(edit rng: random.Rng) -> Permit {
  Permit {
    from: none,
    cap_kg: 1,
    availability_hours: 1 + rng.below(30),
    lookback_hours: 1 + rng.below(12),
    tiers: [
      Tier {
        min_availability: 75,
        short_gap_hours: 1 + rng.below(3),
        percentile: 1 + rng.below(70),
      },
      Tier {
        min_availability: 33.3,
        short_gap_hours: rng.below(2),
        percentile: 70 + rng.below(31),
      },
    ],
  }
}

fn random_level(edit rng: random.Rng, outage_percent: Int) -> Level? {
  if rng.below(100) < outage_percent { return none }
  Level.units(rng.below(20) * 10_001)
}

fn random_world(edit rng: random.Rng) -> World {
  permits: List<Permit> = [
    random_permit(edit rng),
    Permit { ..random_permit(edit rng), from: month_of(3) },
  ]
  var world = World { permits, readings: [], checks: [], shutdowns: [] }
  outage_percent = rng.below(50)
  for _ in 0..hour_count {
    concentration = random_level(edit rng, outage_percent)
    world.readings.push(Reading {
      concentration,
      flow: random_level(edit rng, outage_percent),
      reason: none,
    })
  }

  for _ in 0..rng.below(30) {
    world.checks.push(Check {
      monitor: Channel.all[rng.below(2)],
      at: Moment.from_seconds(3600 * first + 1800 * rng.below(2 * hour_count)),
      outcome: if rng.below(10) == 0 { :failed } else { :passed },
    })
  }

  for _ in 0..rng.below(6) {
    from = first - 2 + rng.below(hour_count)
    world.shutdowns.push(Shutdown {
      from: Hour(from),
      until: Hour(from + 1 + rng.below(6)),
      reason: "x",
    })
  }

  world
}

fn World.stored(self) -> State {
  recorded = Stamp { by: "ann", at: Moment.epoch() }
  boiler = Boiler { first_hour: first, potential_concentration: 150, potential_flow: 900 }
  var state = State {}
  state.boilers.put(("b", 1), Entry { record: boiler, recorded })
  for i, record in @permits { state.permits.put(i + 1, Entry { record, recorded }) }
  for i, record in @checks {
    state.checks.put(("b", i + 1), Revocable { record, recorded })
  }

  for i, record in @shutdowns {
    state.shutdowns.put(("b", i + 1), Revocable { record, recorded })
  }

  replaced = Reading { concentration: 7, flow: 7, reason: none }
  for i, record in @readings {
    state.readings.put(("b", Hour(first + i), 1), Entry { record: replaced, recorded })
    state.readings.put(("b", Hour(first + i), 2), Entry { record, recorded })
  }

  state
}

// Levels are in thousandths, and 0 if there's none.
fn World.reported(self, monitor: Channel, hour: Int) -> Int {
  reading = @readings.get(hour - first) else return 0
  (if monitor is :flow { reading.flow } else { reading.concentration })?.units else 0
}

fn World.is_off(self, hour: Int) -> Bool {
  @shutdowns.any(shutdown => {
    for earlier in Int(shutdown.from)..=hour {
      if Channel.all.all(monitor => @reported(monitor, earlier) > 0) { return false }
    }

    Int(shutdown.from) <= hour < Int(shutdown.until)
  })
}

fn World.is_valid(self, monitor: Channel, hour: Int) -> Bool {
  checks = @checks.filter(check => check.monitor == monitor)
  passes = checks.filter(check => check.outcome is :passed).map(check => check.at.seconds())
  for failure in checks.filter(check => check.outcome is :failed) {
    from = passes.filter(pass => pass < failure.at.seconds()).max() else Int.min_value()
    until = passes.filter(pass => pass > failure.at.seconds()).min() else Int.max_value()
    if from < 3600 * (hour + 1) and 3600 * hour < until { return false }
  }

  @reported(monitor, hour) > 0
}

// The level that each of the `running` hours counts.
fn World.counted(self, monitor: Channel, running: [Int], potential: Int) -> List<Int> {
  valid = running.filter(hour => @is_valid(monitor, hour))
  running.map(hour => {
    if valid.has(hour) { return @reported(monitor, hour) }
    rules = @permits[if hour < first + 20 { 0 } else { 1 }]
    earlier = valid.filter(other => other < hour)
    ends = copy earlier.last_items(1) + copy valid.filter(other => other > hour).first_items(1)
    average = ends.sum(end => @reported(monitor, end)).ceil_div(max(ends.size, 1))
    past = earlier.last_items(rules.lookback_hours).map(other => @reported(monitor, other))
    recent = running.filter(other => other <= hour).last_items(rules.availability_hours)
    valid_count = recent.count(other => valid.has(other))
    for tier in rules.tiers {
      if past.is_empty() or 1000 * valid_count < tier.min_availability.units * recent.size {
        continue
      }

      if ends is [before, after]
          and running.count(other => before < other < after) <= tier.short_gap_hours {
        return average
      }

      high = past.filter(
        level => 100 * past.count(other => other <= level) >= tier.percentile * past.size
      )
      return max(average, high.min() else panic("the highest level is among them"))
    }

    max(average, max(potential, past.max() else 0))
  })
}

test "figures agree with a plain model" (seed: u64) {
  var rng = random.new(seed)
  world = random_world(edit rng)
  running = List.filled_by(hour_count, i => first + i).filter(hour => not world.is_off(hour))

  state = world.stored()
  ledger = Ledger(state.history("b", first + hour_count) else panic("the boiler is stored"))
  figures = [2, 3].flat_map(number => ledger.month(month_of(number), state.revisions()))
  emissions = figures.filter_map(figure => match figure {
    :measured(emission) | :substituted(emission) => some(emission)
    :off(_) => none
  })

  expect figures.size == hour_count
  expect emissions.map(emission => Int(emission.hour)) == running
  expect emissions.map(emission => emission.concentration.level.units)
    == world.counted(:concentration, running, 150_000)
  expect emissions.map(emission => emission.flow.level.units)
    == world.counted(:flow, running, 900_000)
}
