// Draws changes to a plant's records, and makes each on both the real server and the plain model.
//
// So that a history of over a year stays quick, the boilers run only for the hours around a few
// turns of the month, and are logged as shut down in between, and for a year after the last.
import json
import random
import time { YearMonth }
import server/scenarios { TestClient, power_loss, start, wait }
import ./calendar { Hour }
import ./model { BoilerLog, Logged, Version, World }
import ./permit { Permit, Tier }
import ./records { Boiler, Channel, Check, Reading, Shutdown, UsualRate }
import ./scenes { Sent, log_in }
import ./units { Kg, Level }

pub data Twin { admin: TestClient, world: World, rng: random.Rng }

pub const reason = `{"reason":"audit"}`

// Months are counted from March 2027, when a scene starts.
pub fn month_at(offset: Int) -> YearMonth {
  YearMonth { year: 2027 + (offset + 2).floor_div(12), month: (offset + 2).floor_mod(12) + 1 }
}

pub fn start_of(offset: Int) -> Int { month_at(offset).first_day().start_of_day().seconds() / 3600 }

// The boilers run from `reach` hours before each of these months starts until as many after. The
// earliest are about to leave the twelve-month total.
const turns: List<Int> = [-12, -11, -1, 0, 1]
const reach = 10

// A plant with a permit, two boilers and some readings.
pub fn Twin.open(seed: u64) -> Twin {
  world = World { now: start_of(0) + 9 }
  var twin = Twin { admin: log_in("root"), world, rng: random.new(seed) }
  twin.add_permit(none)
  for at in 0..2 {
    twin.add_boiler()
    for _ in 0..4 { twin.report_readings(at) }
  }

  twin
}

// Makes one change that may move the plant's figures, and sometimes one to its usual rates.
pub fn Twin.change_records(edit self) {
  at = @rng.below(@world.boilers.size)
  match @rng.below(14) {
    0 => @add_permit(if @rng.below(5) == 0 { none } else { month_at(@rng.between(-13, 16)) })
    1 => @add_boiler()
    2 => @correct_boiler(at)
    3 | 4 => @report_readings(at)
    5 | 6 | 7 => @correct_reading(at)
    8 | 9 | 10 => @add_check(at)
    11 => @withdraw_check(at)
    12 => {
      from = @some_hour(at)
      @add_shutdown(at, from, from + @rng.between(1, 4))
    }
    else => @withdraw_shutdown(at)
  }

  match @rng.below(8) {
    0..=2 => @add_usual_rate(at)
    3 => @withdraw_usual_rate(at)
    else => {}
  }
}

// Lets an hour or two pass, or goes on to about the start of the next month.
pub fn Twin.pass_time(edit self) {
  next_month = start_of(month_at(0).months_until(model.month_of(@world.now)) + 1)
  hours = if @rng.below(2) == 0 {
    @rng.between(1, 2)
  } else {
    next_month - @world.now + @rng.between(-1, 2)
  }

  wait(1h * hours)
  @world.now += hours
  @admin = log_in("root")
}

pub fn restart() {
  power_loss()
  start([])
}

// An hour of this boiler's that has ended, and is near one of the turns.
fn Twin.some_hour(edit self, at: Int) -> Int {
  loop {
    hour = start_of(turns[@rng.below(turns.size)]) + @rng.between(-reach, reach - 1)
    if Int(@world.boilers[at].boiler.first_hour) <= hour < @world.now { return hour }
  }
}

// With so few levels, a correction often changes only whether a value was measured.
fn Twin.some_level(edit self, unit: Int) -> Level? {
  if @rng.below(8) == 0 { return none }
  Level(unit * [0, 1, 1, 1, 1, 2, 2, 3][@rng.below(8)])
}

// Idle flows, and the flows that are near them, are multiples of this.
const draft = 1_000

fn Twin.some_idle_flow(edit self) -> Level { Level(draft * @rng.below(3)) }

fn Twin.some_reading(edit self) -> Reading {
  concentration = @some_level(100)
  flow = @some_level(if @rng.below(4) == 0 { draft } else { 10_000 })
  Reading { concentration, flow, reason: none }
}

fn Twin.add_permit(edit self, from: YearMonth?) {
  permit = Permit {
    from,
    cap_kg: Kg(@rng.between(200, 1_500)),
    availability_hours: @rng.between(1, 12),
    lookback_hours: @rng.between(1, 12),
    tiers: [Tier { min_availability: 50, short_gap_hours: @rng.below(3), percentile: 80 }],
  }

  reply = @admin.post("/permits", json.encode(permit))
  if @world.needs_from() and from is none {
    expect reply.status() == 409 and reply.text_at("error") == "needs_from"
  } else {
    expect reply.status() == 201
    @world.permits.push(permit)
  }
}

fn Twin.add_boiler(edit self) {
  name = ["b1", "b", "c"].get(@world.boilers.size) else return
  first_hour = Hour(start_of([-12, -12, -11, -1, 0][@rng.below(5)]) + @rng.between(-4, 2))
  boiler = Boiler {
    first_hour,
    potential_concentration: 300,
    potential_flow: 20_000,
    idle_flow: @some_idle_flow(),
  }

  expect @admin.put("/boilers/{name}", json.encode(boiler)).status() == 201
  @world.boilers.push(BoilerLog { name, boiler })
  for index, turn in turns {
    next = turns.get(index + 1) else 13
    @add_shutdown(@world.boilers.size - 1, start_of(turn) + reach, start_of(next) - reach)
  }
}

fn Twin.path(self, at: Int) -> Text { "/boilers/{@world.boilers[at].name}" }

fn Twin.correct_boiler(edit self, at: Int) {
  var boiler = @world.boilers[at].boiler
  boiler.first_hour = Hour(Int(boiler.first_hour) - @rng.below(3))
  boiler.potential_concentration = Level(100 * @rng.between(2, 4))
  boiler.idle_flow = @some_idle_flow()
  expect @admin.put(@path(at), json.encode(boiler)).status() == 200
  @world.boilers[at].boiler = boiler
}

// Reports most of the hours around one turn that haven't been, even if they've been corrected.
fn Twin.report_readings(edit self, at: Int) {
  turn = start_of(turns[@rng.below(turns.size)])
  from = max(turn - reach, Int(@world.boilers[at].boiler.first_hour))
  var batch = List<Sent>()
  for hour in from..min(turn + reach, @world.now) {
    if @world.boilers[at].reported.has(hour) or @rng.below(8) == 0 { continue }
    reading = @some_reading()
    batch.push(Sent { hour: Hour(hour), concentration: reading.concentration, flow: reading.flow })
    @world.boilers[at].reported[hour] = Version { number: 1, by: "root", reading }
  }

  body = json.object().put("readings", batch).finish()
  expect @admin.post("{@path(at)}/readings", body).status() == 200
}

fn Twin.correct_reading(edit self, at: Int) {
  hour = @some_hour(at)
  reading = Reading { ..@some_reading(), reason: "drift" }
  expect @admin.put("{@path(at)}/readings/{Hour(hour)}", json.encode(reading)).status() == 200
  edit corrected = @world.boilers[at].corrected
  corrected[hour] = Version {
    number: (corrected.get(hour)?.number else 1) + 1,
    by: "root",
    reading,
  }
}

fn Twin.add_check(edit self, at: Int) {
  seconds = 3600 * @some_hour(at)
  record = Check {
    monitor: Channel.all[@rng.below(2)],
    at: Moment.from_seconds(seconds + 1800 * @rng.below(2)),
    outcome: if @rng.below(2) == 0 { :failed } else { :passed },
  }

  expect @admin.post("{@path(at)}/checks", json.encode(record)).status() == 201
  edit checks = @world.boilers[at].checks
  checks.push(Logged { number: checks.size + 1, record })
}

fn Twin.add_shutdown(edit self, at: Int, from: Int, until: Int) {
  record = Shutdown { from: Hour(from), until: Hour(until), reason: "service" }
  expect @admin.post("{@path(at)}/shutdowns", json.encode(record)).status() == 201
  edit shutdowns = @world.boilers[at].shutdowns
  shutdowns.push(Logged { number: shutdowns.size + 1, record })
}

// Rates overlap each other, the present, the shutdowns and the drawn runs, and some outlast them
// all.
fn Twin.add_usual_rate(edit self, at: Int) {
  from = start_of([-12, -1, 0, 1, 12, 13, 13, 24, 30][@rng.below(9)]) + @rng.between(-12, 12)
  hours = [3, 20, 800, 1_500][@rng.below(4)]
  kg_per_hour = Kg.units(@rng.between(1, 100_000).ceil_div(hours))
  record = UsualRate { from: Hour(from), until: Hour(from + hours), kg_per_hour }
  expect @admin.post("{@path(at)}/usual-rates", json.encode(record)).status() == 201
  edit rates = @world.boilers[at].usual_rates
  rates.push(Logged { number: rates.size + 1, record })
}

fn Twin.withdraw_usual_rate(edit self, at: Int) {
  path = "{@path(at)}/usual-rates"
  withdraw_one(@admin, path, edit @world.boilers[at].usual_rates, edit @rng)
}

fn Twin.withdraw_check(edit self, at: Int) {
  path = "{@path(at)}/checks"
  withdraw_one(@admin, path, edit @world.boilers[at].checks, edit @rng)
}

// The long shutdowns between the turns stay.
fn Twin.withdraw_shutdown(edit self, at: Int) {
  path = "{@path(at)}/shutdowns"
  withdraw_one(@admin, path, edit @world.boilers[at].shutdowns[turns.size..], edit @rng)
}

pub fn withdraw_one<T>(
  admin: TestClient,
  path: Str,
  edit records: [Logged<T>],
  edit rng: random.Rng,
) {
  if records.is_empty() { return }
  edit logged = records[rng.below(records.size)]
  expect admin.post("{path}/{logged.number}/withdraw", reason).status()
    == if logged.is_withdrawn { 409 } else { 200 }
  logged.is_withdrawn = true
}
