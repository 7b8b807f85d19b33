// The stored data, and the rules that every change to it follows.
import error
import time { YearMonth }
import server/saved_state { Tx }
import server/store
import ./allowance { Run }
import ./calendar { Hour }
import ./calibration { Calibration, FailedCheck }
import ./ledger { Figure, History, Ledger, Levels }
import ./operation { Stop }
import ./permit { Permit, Revisions }
import ./planning { Judgment }
import ./plant
import ./records {
  Boiler, Channel, Check, Entry, Numbered, Plan, PlanName, Reading, Reason, Revocable, Shutdown,
  Stamp,
}
import ./report { Amendment, Summary }
import ./roles { may }
import ./units { Kg }

pub type State {
  pub permits: store.Table<Int, Entry<Permit>> = store.Table(),

  // By name and version. The last version applies.
  pub boilers: store.Table<(Text, Int), Entry<Boiler>> = store.Table(),

  // By boiler, hour and version. The last version applies.
  pub readings: store.Table<(Text, Hour, Int), Entry<Reading>> = store.Table(),

  // By boiler and number.
  pub checks: store.Table<(Text, Int), Revocable<Check>> = store.Table(),
  pub shutdowns: store.Table<(Text, Int), Revocable<Shutdown>> = store.Table(),

  // Other modules add to these through `adopt`, which takes a verdict.
  pub readonly plans: store.Table<Int, Revocable<Plan>, store.InMemory, PlanIndexes> =
    store.Table(),

  pub reports: store.Table<YearMonth, Entry<Summary>> = store.Table(),
  pub amendments: store.Table<(YearMonth, Int), Entry<Amendment>> = store.Table(),

  // Each boiler's hours, by month and amendment, where 0 is the report itself.
  pub filed_hours: store.Table<(YearMonth, Int), Map<Text, List<Figure>>> = store.Table(),

  // Counts the changes, so that work which was done on an earlier state can be recognized.
  pub edition: Int = 0,
}

pub State is store.Tables

pub fn State.new() -> State { State {} }

// When each plan that hasn't been withdrawn ends.
pub data PlanIndexes { until: store.Index<Hour> }

pub PlanIndexes is store.Indexes<Int, Revocable<Plan>> {
  fn add_keys(edit self, _number: Int, row: Revocable<Plan>) {
    if held_until(row) is some(until) { @until.add(until) }
  }
}

fn held_until(plan: Revocable<Plan>) -> Hour? {
  claim every now: Hour {
    is_unfinished(plan, now) == (result is some(until) and until > now)
  }

  if plan.withdrawn is not none { return none }
  plan.record.runs.max_by(run => run.until)?.until
}

pub const database = saved_state.Database<State>.new()

pub State is saved_state.Stored {
  keeps_members = true

  fn add_to_change(before: State, edit after: State, edit _tx: Tx) {
    after.edition = before.edition + 1
  }

  fn rules(before: State, after: State, edit tx: Tx) {
    // A new table won't compile until it's listed here.
    State {
      permits,
      boilers,
      readings,
      checks,
      shutdowns,
      plans,
      reports,
      amendments,
      filed_hours,
      edition: _,
    } = after

    is_kept = permits.all_old_rows(before.permits, _ => false)
      and boilers.all_old_rows(before.boilers, _ => false)
      and readings.all_old_rows(before.readings, _ => false)
      and checks.all_changes(before.checks, (_, was, now) => is_added_or_withdrawn(was, now))
      and shutdowns.all_changes(before.shutdowns, (_, was, now) => is_added_or_withdrawn(was, now))
      and plans.all_changes(before.plans, (_, was, now) => is_added_or_withdrawn(was, now))
    kept_records = tx.keeps_rule("a record is never changed or erased", is_kept)
    proved require kept_records

    is_unchanged = reports.all_old_rows(before.reports, _ => false)
      and amendments.all_old_rows(before.amendments, _ => false)
      and filed_hours.all_old_rows(before.filed_hours, _ => false)
    kept_reports = tx.keeps_rule("a filed report stays unchanged", is_unchanged)
    proved require kept_reports

    // Hours that were filed on their own would hide a correction, since no amendment would show it.
    is_filed_whole = filed_hours.all_changes(before.filed_hours, ((month, number), _, _) => {
      if number == 0 { reports.has(month) } else { amendments.has((month, number)) }
    })
      and reports.all_changes(before.reports, (month, _, _) => filed_hours.has((month, 0)))
      and amendments.all_changes(before.amendments, ((month, number), _, _) => {
        number > 0 and reports.has(month) and filed_hours.has((month, number))
      })

    kept_filings = tx.keeps_rule("hours are filed with their report or amendment", is_filed_whole)
    proved require kept_filings

    is_authorized = permits.all_changes(before.permits, (_, _, _) => may(tx.role, :set_up))
      and boilers.all_changes(before.boilers, (_, _, _) => may(tx.role, :set_up))
      and readings.all_changes(before.readings, ((_, _, version), _, _) => {
        may(tx.role, :correct_readings) or (version == 1 and may(tx.role, :report_readings))
      })
      and checks.all_changes(before.checks, (_, _, _) => may(tx.role, :calibrate))
      and shutdowns.all_changes(before.shutdowns, (_, _, _) => may(tx.role, :operate))
      and plans.all_changes(before.plans, (_, _, _) => may(tx.role, :operate))
      and reports.all_changes(before.reports, (_, _, _) => may(tx.role, :file_reports))
      and amendments.all_changes(before.amendments, (_, _, _) => may(tx.role, :file_reports))
      and filed_hours.all_changes(before.filed_hours, (_, _, _) => may(tx.role, :file_reports))
    kept_roles = tx.keeps_rule("only the right role adds a record", is_authorized)
    proved require kept_roles

    is_within_cap =
      plans.all_new_values(before.plans, row => row.record.tightest.remaining_kg, kg => kg >= 0)
    kept_cap = tx.keeps_rule("a plan is adopted only if it was found to fit", is_within_cap)
    proved require kept_cap

    // A verdict is worked out ahead of its change, which no proof follows. So this adds the runs up
    // again as they're saved. Doing the same for the boilers' figures would take too long.
    has_every_run = plans.all_new_values(
      before.plans,
      row => row.record.tightest.remaining_kg,
      kg => {
        after.left_by_runs_alone(Hour.containing(tx.now)) is some(left) and kg <= left
      },
    )
    tx.guard_rule("a plan's verdict leaves room for every adopted run", has_every_run)
  }
}

// The least that the adopted runs leave of the cap in any twelve months that have yet to end.
fn State.left_by_runs_alone(self, now: Hour) -> Kg? {
  runs = @unfinished_runs(now)
  last = plant.last_window(runs, now.month())
  months = plant.empty_months(try @supplied_revisions(), now.month(), last, now)
  allowance.judge(months, runs).tightest.remaining_kg
}

fn is_added_or_withdrawn<T: Equal>(before: Revocable<T>?, after: Revocable<T>?) -> Bool {
  was = before else return true
  now = after else return false
  now.record == was.record and now.recorded == was.recorded and was.withdrawn is none
}

// Fails with 409 until a permit has been supplied, since nothing can be worked out without one.
pub fn State.revisions(self) -> Revisions {
  @supplied_revisions()
    else fail error.conflict("the permit hasn't been supplied", code: "no_permit")
}

pub fn State.supplied_revisions(self) -> Revisions? {
  claim if result is some(found) {
    found.permits == @permits.entries().map(((_, row)) => row.record)
  }

  if @permits.size() == 0 { return none }
  Revisions { permits: @permits.all().to_list().map(((_, row)) => row.record) }
}

pub fn State.boiler(self, name: Str) -> Boiler? {
  @boilers.all().under(name).reversed().limit(1).values().first()?.record
}

pub fn State.boiler_names(self) -> List<Text> {
  // Each registered boiler is listed once.
  claim every ((name, _), _) in @boilers.entries() { result.has(name) }
  claim every name in result {
    any (key, _) in @boilers.entries() { key.0 == name }
  }

  claim every later in 0..result.size {
    every earlier in 0..later { result[earlier] != result[later] }
  }

  var names = @boilers.all().keys().map(((name, _)) => name)
  names.dedup()
  names
}

pub fn State.ledger(self, name: Str, now: Hour) -> Ledger? {
  claim if result is some(found) { @bears_out(name, found.history, now) }

  Ledger(try @history(name, now))
}

// Whether a history runs up to `now`, and has just the boiler's shutdowns and checks that stand.
spec fn State.bears_out(self, boiler: Str, history: History, now: Hour) -> Bool {
  history.hours.size == max(Int(now) - Int(history.boiler.first_hour), 0)
    and @has_stops(boiler, history.stops)
    and @has_checks(boiler, :concentration, history.concentration_checks)
    and @has_checks(boiler, :flow, history.flow_checks)
}

// A boiler's records for the hours before `now`, or none if there's no such boiler.
pub fn State.history(self, name: Str, now: Hour) -> History? {
  claim if result is some(history) { @bears_out(name, history, now) }

  boiler = try @boiler(name)
  var hours = List.filled(max(now.since(boiler.first_hour), 0), Levels {})

  // An hour's versions come in order, so the last one is left.
  for row in @readings.all().under(name).before((name, now)) {
    Reading { concentration, flow, .. } = row.value().record
    hours[row.key().1.since(boiler.first_hour)] = Levels { concentration, flow }
  }

  History {
    boiler,
    hours,
    stops: @stops(name),
    concentration_checks: @calibration(name, :concentration),
    flow_checks: @calibration(name, :flow),
  }
}

// Whether these are just the monitor's checks that haven't been withdrawn.
spec fn State.has_checks(self, boiler: Str, monitor: Channel, found: Calibration) -> Bool {
  has_passes = every at: Moment {
    found.passes.has(at) == any number: Int {
      @has_check(boiler, number, Check { monitor, at, outcome: :passed })
    }
  }

  has_passes and every failure: FailedCheck {
    found.failures.has(failure)
      == @has_check(boiler, failure.number, Check { monitor, at: failure.at, outcome: :failed })
  }
}

spec fn State.has_check(self, boiler: Str, number: Int, check: Check) -> Bool {
  stands(@checks, boiler, number, check)
}

fn State.calibration(self, boiler: Str, monitor: Channel) -> Calibration {
  claim @has_checks(boiler, monitor, result)

  var passes = List<Moment>(), failures = List<FailedCheck>()
  checks = standing(@checks, boiler)
  for done, (number, check) in checks {
    invariant every at: Moment {
      passes.has(at)
        == any (_, other) in checks[..done] { other == Check { monitor, at, outcome: :passed } }
    }

    invariant every failure: FailedCheck {
      failures.has(failure)
        == checks[..done].has((failure.number, Check { monitor, at: failure.at, outcome: :failed }))
    }

    if check.monitor != monitor { continue }
    match check.outcome {
      :passed => passes.push(check.at)
      :failed => failures.push(FailedCheck { number, at: check.at })
    }
  }

  Calibration(passes, failures)
}

// Whether these are just the boiler's shutdowns that haven't been withdrawn.
spec fn State.has_stops(self, boiler: Str, stops: [Stop]) -> Bool {
  every stop: Stop {
    stops.has(stop) == any shutdown: Shutdown {
      stands(@shutdowns, boiler, stop.number, shutdown)
        and shutdown.from == stop.from
        and shutdown.until == stop.until
    }
  }
}

fn State.stops(self, boiler: Str) -> List<Stop> {
  claim @has_stops(boiler, result)

  standing(@shutdowns, boiler)
    .map(((number, shutdown)) => Stop { number, from: shutdown.from, until: shutdown.until })
}

// Whether the boiler has this record under this number, and it hasn't been withdrawn.
spec fn stands<T: Copy + Owned + Equal>(
  table: store.Table<(Text, Int), Revocable<T>>,
  boiler: Str,
  number: Int,
  record: T,
) -> Bool {
  opaque
  any (key, row) in table.entries() {
    key.0 == boiler and key.1 == number and row.withdrawn is none and row.record == record
  }
}

fn standing<T: Copy + Owned + Equal>(
  table: store.Table<(Text, Int), Revocable<T>>,
  boiler: Str,
) -> List<(Int, T)> {
  claim every (number, record) in result { stands(table, boiler, number, record) }
  claim every number: Int {
    every record: T {
      if stands(table, boiler, number, record) { result.has((number, record)) }
    }
  }

  rows = table.all().under(boiler).to_list()
  prove every entry in rows { entry.0.0 == boiler and table.entries().has(entry) }
  prove every entry in table.entries() {
    if entry.0.0 == boiler { rows.has(entry) }
  }

  rows.filter(((_, row)) => row.withdrawn is none).map((((_, number), row)) => (number, row.record))
}

// The only way to add a plan. It panics if anything has been saved since the judgment was made, or
// another hour has ended.
pub fn State.adopt(
  edit self,
  name: PlanName,
  judgment: Judgment,
  recorded: Stamp,
) -> Numbered<Plan> {
  require judgment.edition == @edition and judgment.now == Hour.containing(recorded.at)
  proved require planning.would_fit(judgment.state, judgment.runs, judgment.now)

  claim @plans.differs_only_at(old @plans, result.number)
  claim @plans.row(result.number) is some(saved) and saved.record.runs == judgment.runs

  number = @plans.size() + 1
  row = Revocable {
    record: Plan { name, runs: judgment.runs, tightest: judgment.verdict.tightest },
    recorded,
  }

  @plans.insert(number, row)
  @edition += 1  // A second plan in the same change has to be judged on top of this one.
  row.numbered(number)
}

pub fn State.withdraw_plan(
  edit self,
  number: Int,
  reason: Reason,
  recorded: Stamp,
) -> Numbered<Plan> {
  row = error.found(@plans.get(number)).withdraw(reason, recorded)
  @plans.put(number, row)
  row.numbered(number)
}

// The runs of every plan that hasn't been withdrawn.
pub spec fn State.adopted_runs(self) -> [Run] {
  @plans.entries().flat_map(((_, row)) => if row.withdrawn is none { row.record.runs } else { [] })
}

// The adopted runs that have hours still to come.
pub fn State.unfinished_runs(self, now: Hour) -> List<Run> {
  claim result == @adopted_runs().filter(run => run.until > now)

  numbers = in_order(@unfinished_plans(now))
  spec unfinished = @plans.entries().filter(((_, row)) => is_unfinished(row, now))
  prove numbers == unfinished.map(entry => entry.0) by {
    same_members_sorted(numbers, unfinished.map(entry => entry.0), (a, b) => a < b)
  }

  plans = numbers.map(number => @plans.get(number) else panic("an indexed plan is stored"))
  prove plans == unfinished.map(entry => entry.1)
  proof finished_plans_add_nothing(@plans.entries(), now)
  plans.flat_map(plan => plan.record.runs.filter(run => run.until > now))
}

fn State.unfinished_plans(self, now: Hour) -> List<Int> {
  claim every number in result {
    @plans.row(number) is some(row) and held_until(row) is some(until) and until > now
  }

  claim every (number, row) in @plans.entries() {
    if held_until(row) is some(until) and until > now { result.has(number) }
  }

  @plans.all_by(it => it.until).after(now).keys()
}

// An index doesn't promise to give each row only once.
fn in_order(numbers: [Int]) -> List<Int> {
  claim result.strictly_sorted((a, b) => a < b)
  claim every number in result { numbers.has(number) }
  claim every number in numbers { result.has(number) }

  var sorted = numbers.sorted()
  sorted.dedup()
  sorted
}

spec fn is_unfinished(plan: Revocable<Plan>, now: Hour) -> Bool {
  plan.withdrawn is none and any run in plan.record.runs { run.until > now }
}

proof fn finished_plans_add_nothing(plans: [(Int, Revocable<Plan>)], now: Hour) {
  claim plans
      .filter(((_, row)) => is_unfinished(row, now))
      .map(entry => entry.1)
      .flat_map(plan => plan.record.runs.filter(run => run.until > now))
    == plans
      .flat_map(((_, row)) => if row.withdrawn is none { row.record.runs } else { [] })
      .filter(run => run.until > now)
}

// A boiler's hours in a month's report, and then in each of its amendments.
pub fn State.filings(self, month: YearMonth, boiler: Str) -> List<List<Figure>> {
  @filed_hours.all().under(month).keys().map(key => {
    @filed_hours.read(key, by_boiler => copy (by_boiler.get(boiler) else []))
      else panic("a listed key has a row")
  })
}
