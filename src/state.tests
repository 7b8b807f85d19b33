// These tests break each rule in `State.rules` on purpose. The routes never do, so nothing else
// would notice if a rule were weakened or removed.
import format { Flat }
import sim
import tasks
import ./allowance { Window }
import ./records { Stamp }
import ./report { Difference }
import ./roles { Role }
import ./units { Kg }

const recorded = Stamp { by: "ann", at: Moment.epoch() }
const month = YearMonth { year: 2027, month: 1 }
const hour: calendar.GivenHour = 500_000

const summary = Summary {
  emitted_kg: 1,
  twelve_month_kg: 1,
  cap_kg: 9,
  is_over_cap: false,
  boilers: [],
}

const difference = Difference { change_kg: 0, changed_hours: 2, summary: Flat(summary) }

const amendment = Entry {
  record: Amendment { reason: "audit", correction: Flat(difference) },
  recorded,
}

const reading = Entry { record: Reading { concentration: 1, flow: 1, reason: none }, recorded }
const corrected = Entry { record: Reading { ..reading.record, reason: "drift" }, recorded }

const failure = Revocable {
  record: Check { monitor: :flow, at: Moment.epoch(), outcome: :failed },
  recorded,
}

const usual_rate = Revocable {
  record: UsualRate { from: hour, until: hour + 1, kg_per_hour: 1 },
  recorded,
}

// A plant with a cap of 9 kg, whose boiler starts in `hour`.
fn new_plant() -> State {
  var state = State()
  state.permits.put(1, Entry { record: first_permit, recorded })
  state.boilers.put(("b", 1), boiler_from(hour))
  state
}

const first_permit = Permit {
  from: none,
  cap_kg: 9,
  availability_hours: 1,
  lookback_hours: 1,
  tiers: [],
}

fn boiler_from(first_hour: calendar.GivenHour) -> Entry<Boiler> {
  Entry { record: Boiler { first_hour, potential_concentration: 1, potential_flow: 1 }, recorded }
}

// Whether the rules let this role make the edit, in a plant that has filed and amended a report.
fn is_allowed(role: Role, make_edit: fn(edit State)) -> Bool {
  var before = new_plant()
  before.readings.put(("b", hour, 1), reading)
  before.readings.put(("d", hour, 1), corrected)  // Only an early build could store this.
  before.checks.put(("b", 1), failure)
  before.checks.put(("b", 2), failure.withdraw("mistake", recorded))
  before.usual_rates.put(("b", 1), usual_rate)
  before.plans.put(8, finished_plan())
  before.plans.put(9, finished_plan().withdraw("mistake", recorded))
  before.reports.put(month, Entry { record: summary, recorded })
  before.amendments.put((month, 1), amendment)
  before.filed_hours.put((month, 0), Map())

  var after = copy before, tx = saved_state.fake_tx("ann", hour.start(), role.rank)
  make_edit(edit after)
  saved_state.run_rules(before, after, edit tx)
  tx.broken_rule is none
}

test "a record is never changed or erased" {
  expect not is_allowed(:admin, state => state.readings.remove(("b", hour, 1)))
  expect not is_allowed(:admin, state => state.checks.remove(("b", 1)))
  expect not is_allowed(:admin, state => {
    _ = state.checks.update(("b", 1), row => { row.record.outcome = :passed })
  })

  expect not is_allowed(:admin, state => state.usual_rates.remove(("b", 1)))
  expect not is_allowed(:admin, state => {
    _ = state.usual_rates.update(("b", 1), row => { row.record.kg_per_hour = 2 })
  })
}

test "a withdrawal is final" {
  withdrawn = failure.withdraw("mistake", recorded)
  expect is_allowed(:technician, state => state.checks.put(("b", 1), withdrawn))
  expect not is_allowed(:admin, state => state.checks.put(("b", 2), failure))
}

test "a new revision is in force in its first month, or else in this one" {
  from = calendar.add_months(hour.month(), each(-1, 0, 1))
  dated = Entry { record: Permit { ..first_permit, from }, recorded }
  expect is_allowed(:manager, state => state.permits.put(2, dated))
  expect (from > hour.month()) == is_allowed(:manager, state => {
    state.permits.put(2, dated)
    state.permits.put(3, Entry { record: first_permit, recorded })
  })
}

test "corrections follow the reported reading" {
  version = each(0, 1, 2, 3)
  key = ("c", hour, version)
  expect is_allowed(:technician, state => state.readings.put(key, reading)) == (version == 1)
  expect is_allowed(:technician, state => state.readings.put(key, corrected)) == (version >= 2)
  expect is_allowed(:technician, state => state.readings.put(("d", hour, version), reading))
    == (version == 0)
}

test "a filed report stays unchanged" {
  expect not is_allowed(:admin, state => state.reports.remove(month))
  expect not is_allowed(:admin, state => state.amendments.remove((month, 1)))
  expect not is_allowed(:admin, state => {
    _ = state.reports.update(month, row => { row.record.emitted_kg = 0 })
  })

  expect not is_allowed(:admin, state => {
    _ = state.filed_hours.update((month, 0), row => row.put("b", []))
  })
}

test "hours are filed with their report or amendment" {
  february = YearMonth { year: 2027, month: 2 }
  (has_filing, has_hours) = (each(false, true), each(false, true))
  expect (has_filing == has_hours) == is_allowed(:manager, state => {
    if has_filing {
      state.reports.put(february, Entry { record: summary, recorded })
    }

    if has_hours { state.filed_hours.put((february, 0), Map()) }
  })

  expect (has_filing == has_hours) == is_allowed(:manager, state => {
    if has_filing { state.amendments.put((month, 2), amendment) }
    if has_hours { state.filed_hours.put((month, 2), Map()) }
  })

  expect not is_allowed(:manager, state => {
    state.amendments.put((february, 1), amendment)
    state.filed_hours.put((february, 1), Map())
  })
}

test "only the right role adds a record" {
  expect is_allowed(:monitor, state => state.readings.put(("c", hour, 1), reading))
  expect not is_allowed(:monitor, state => state.readings.put(("b", hour, 2), corrected))
  expect not is_allowed(:operator, state => state.checks.put(("b", 3), failure))
  expect is_allowed(:operator, state => state.usual_rates.put(("b", 2), usual_rate))
  expect not is_allowed(:manager, state => state.usual_rates.put(("b", 2), usual_rate))
}

fn plan_leaving(remaining_kg: Kg) -> Revocable<Plan> {
  total = 9 - remaining_kg
  tightest = Window {
    month,
    emitted_kg: 0,
    planned_kg: total,
    twelve_month_kg: total,
    cap_kg: 9,
    remaining_kg,
  }

  run = Run { boiler: "b", from: hour, until: hour + 1, kg_per_hour: total }
  Revocable { record: Plan { name: "order", runs: [run], tightest }, recorded }
}

test "a plan is adopted only if it was found to fit" {
  expect is_allowed(:operator, state => state.plans.put(1, plan_leaving(0)))
  expect not is_allowed(:operator, state => state.plans.put(1, plan_leaving(-0.001)))
}

// A plan of one hour, which says that it's the only one.
fn lone_plan(start: Str, kg: Kg) -> Revocable<Plan> {
  from = Hour.read("{start}:00:00Z") else panic("that isn't an hour")
  var plan = plan_leaving(9 - kg)
  plan.record.runs = [Run { boiler: "b", from, until: from + 1, kg_per_hour: kg }]
  plan
}

fn can_add_to_5_kg_in_june_2030(plan: Revocable<Plan>) -> Bool {
  is_allowed(:operator, state => {
    state.plans.put(1, lone_plan("2030-06-01T00", 5))
    state.plans.put(2, plan)
  })
}

test "a plan's verdict leaves room for every adopted run" {
  expect can_add_to_5_kg_in_june_2030(lone_plan("2031-06-01T00", 5))
  expect not can_add_to_5_kg_in_june_2030(lone_plan("2031-05-31T23", 5))
  expect not is_allowed(:admin, state => {
    record = Permit { ..first_permit, from: YearMonth { year: 2031, month: 5 }, cap_kg: 4 }
    state.permits.put(2, Entry { record, recorded })
    state.plans.put(1, lone_plan("2030-06-01T00", 5))
  })
}

fn finished_plan() -> Revocable<Plan> { lone_plan("2020-01-01T00", 1) }

fn add_replacement(edit state: State, number: Int, replaced: Int) {
  var plan = finished_plan()
  plan.record.replaces = replaced
  state.plans.put(number, plan)
}

test "a replacement withdraws a plan that stood" {
  (withdraws, is_repeated) = (each(false, true), each(false, true))
  expect (withdraws and not is_repeated) == is_allowed(:operator, state => {
    add_replacement(edit state, 1, 8)
    if withdraws { _ = state.withdraw_plan(8, "replaced by plan 1", recorded) }
    if is_repeated { add_replacement(edit state, 2, 8) }
  })

  expect not is_allowed(:operator, state => add_replacement(edit state, 1, each(7, 9)))
}

// Whether a judgment that's made in `hour` can be adopted this many times, after the delay.
fn can_adopt(times: Int, delay: Duration) -> Bool {
  tasks.isolated(() => {
    var state = new_plant()
    run = Run { boiler: "b", from: hour + 5, until: hour + 6, kg_per_hour: 9 }
    judgment = planning.judge(state, [run], none, hour)
    if not judgment.verdict.fits { return false }
    for _ in 0..times {
      _ = state.adopt("order", judgment, Stamp { by: "ann", at: hour.start() + delay })
    }

    true
  }) catch tasks.StopReport(_) {
    false
  }
}

test "a judgment can't be used twice, or once its hour has ended" {
  expect can_adopt(1, 59m)
  sim.allow_panics(2)
  expect not can_adopt(2, 0s)
  expect not can_adopt(1, 1h)
}
