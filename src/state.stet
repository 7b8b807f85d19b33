// The stored data. state/rules.stet has the rules that every change to it follows.
part state/history, state/outlooks, state/plans, state/rules

import error
import time { YearMonth }
import server/saved_state { Tx }
import server/store
import ./allowance { Run }
import ./calendar { Hour }
import ./calibration { Calibration, FailedCheck }
import ./figure { Figure }
import ./history { Counted, History, Levels, Source, Stop }
import ./ledger { Ledger }
import ./operation
import ./permit { Permit, Revisions }
import ./planning { Judgment }
import ./plant
import ./records {
  Boiler, Channel, Check, Entry, Numbered, Plan, PlanName, Reading, Reason, Revocable, Shutdown,
  Stamp, UsualRate, Withdrawal,
}
import ./report { Amendment, Summary }
import ./roles { may }
import ./units { Kg, Level }
import ./usual { Outlook }

pub type State {
  pub permits: store.Table<Int, Entry<Permit>> = store.Table(),

  // By name and version. The last version applies.
  pub boilers: store.Table<(Text, Int), Entry<Boiler>> = store.Table(),

  // By boiler, hour and version, where `reported_version` is as reported and may be missing.
  pub readings: store.Table<(Text, Hour, Int), Entry<Reading>> = store.Table(),

  // By boiler and number.
  pub checks: store.Table<(Text, Int), Revocable<Check>> = store.Table(),
  pub shutdowns: store.Table<(Text, Int), Revocable<Shutdown>> = store.Table(),
  pub usual_rates: store.Table<(Text, Int), Revocable<UsualRate>> = store.Table(),

  // Other modules add to these through `adopt`, which takes a verdict.
  pub readonly plans: store.Table<Int, Revocable<Plan>, store.InMemory, PlanIndexes> =
    store.Table(),

  pub reports: store.Table<YearMonth, Entry<Summary>> = store.Table(),
  pub amendments: store.Table<(YearMonth, Int), Entry<Amendment>> = store.Table(),

  // Each boiler's hours, by month and amendment, where 0 is the report itself.
  pub filed_hours: store.Table<(YearMonth, Int), Map<Text, List<Figure>>> = store.Table(),

  // Counts the changes, so that work which was done on an earlier state can be recognized.
  pub edition: Int = 0,
}

pub State is store.Tables

pub fn State.new() -> State { State {} }

// When each plan that hasn't been withdrawn ends.
pub data PlanIndexes { until: store.Index<Hour> }

pub PlanIndexes is store.Indexes<Int, Revocable<Plan>> {
  fn add_keys(edit self, _number: Int, row: Revocable<Plan>) {
    if held_until(row) is some(until) { @until.add(until) }
  }
}

fn held_until(plan: Revocable<Plan>) -> Hour? {
  claim every now: Hour {
    is_unfinished(plan, now) == (result is some(until) and until > now)
  }

  if plan.withdrawn is not none { return none }
  plan.record.runs.max_by(run => run.until)?.until
}

pub const database = saved_state.Database<State>.new()

// Fails with 409 until a permit has been supplied, since nothing can be worked out without one.
pub fn State.revisions(self) -> Revisions {
  @supplied_revisions()
    else fail error.conflict("the permit hasn't been supplied", code: "no_permit")
}

pub fn State.supplied_revisions(self) -> Revisions? {
  claim if result is some(found) {
    found.permits == @permits.entries().map(((_, row)) => row.record)
  }

  if @permits.size() == 0 { return none }
  Revisions { permits: @permits.all().to_list().map(((_, row)) => row.record) }
}

pub fn State.boiler(self, name: Str) -> Boiler? {
  @boilers.all().under(name).reversed().limit(1).values().first()?.record
}

// The number that an hour's reported reading has, or will have. It's 1, unless an early build
// stored a correction there, which the reading has to come before.
pub fn State.reported_version(self, boiler: Str, hour: Hour) -> Int {
  if @readings.get((boiler, hour, 1))?.record.reason is none { 1 } else { 0 }
}

pub fn State.boiler_names(self) -> List<Text> {
  // Each registered boiler is listed once.
  claim every ((name, _), _) in @boilers.entries() { result.has(name) }
  claim every name in result {
    any (key, _) in @boilers.entries() { key.0 == name }
  }

  claim every later in 0..result.size {
    every earlier in 0..later { result[earlier] != result[later] }
  }

  var names = @boilers.all().keys().map(((name, _)) => name)
  names.dedup()
  names
}

// A boiler's hours in a month's report, and then in each of its amendments.
pub fn State.filings(self, month: YearMonth, boiler: Str) -> List<List<Figure>> {
  @filed_hours.all().under(month).keys().map(key => {
    @filed_hours.read(key, by_boiler => copy (by_boiler.get(boiler) else []))
      else panic("a listed key has a row")
  })
}
