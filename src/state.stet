// The stored data, and the rules that every change to it follows.
part state/history, state/outlooks, state/plans

import error
import time { YearMonth }
import server/saved_state { Tx }
import server/store
import ./allowance { Run }
import ./calendar { Hour }
import ./calibration { Calibration, FailedCheck }
import ./figure { Figure }
import ./history { Counted, History, Levels, Source, Stop }
import ./ledger { Ledger }
import ./operation
import ./permit { Permit, Revisions }
import ./planning { Judgment }
import ./plant
import ./records {
  Boiler, Channel, Check, Entry, Numbered, Plan, PlanName, Reading, Reason, Revocable, Shutdown,
  Stamp, UsualRate, Withdrawal,
}
import ./report { Amendment, Summary }
import ./roles { may }
import ./units { Kg, Level }
import ./usual { Outlook }

pub type State {
  pub permits: store.Table<Int, Entry<Permit>> = store.Table(),

  // By name and version. The last version applies.
  pub boilers: store.Table<(Text, Int), Entry<Boiler>> = store.Table(),

  // By boiler, hour and version, where `reported_version` is as reported and may be missing.
  pub readings: store.Table<(Text, Hour, Int), Entry<Reading>> = store.Table(),

  // By boiler and number.
  pub checks: store.Table<(Text, Int), Revocable<Check>> = store.Table(),
  pub shutdowns: store.Table<(Text, Int), Revocable<Shutdown>> = store.Table(),
  pub usual_rates: store.Table<(Text, Int), Revocable<UsualRate>> = store.Table(),

  // Other modules add to these through `adopt`, which takes a verdict.
  pub readonly plans: store.Table<Int, Revocable<Plan>, store.InMemory, PlanIndexes> =
    store.Table(),

  pub reports: store.Table<YearMonth, Entry<Summary>> = store.Table(),
  pub amendments: store.Table<(YearMonth, Int), Entry<Amendment>> = store.Table(),

  // Each boiler's hours, by month and amendment, where 0 is the report itself.
  pub filed_hours: store.Table<(YearMonth, Int), Map<Text, List<Figure>>> = store.Table(),

  // Counts the changes, so that work which was done on an earlier state can be recognized.
  pub edition: Int = 0,
}

pub State is store.Tables

pub fn State.new() -> State { State {} }

// When each plan that hasn't been withdrawn ends.
pub data PlanIndexes { until: store.Index<Hour> }

pub PlanIndexes is store.Indexes<Int, Revocable<Plan>> {
  fn add_keys(edit self, _number: Int, row: Revocable<Plan>) {
    if held_until(row) is some(until) { @until.add(until) }
  }
}

fn held_until(plan: Revocable<Plan>) -> Hour? {
  claim every now: Hour {
    is_unfinished(plan, now) == (result is some(until) and until > now)
  }

  if plan.withdrawn is not none { return none }
  plan.record.runs.max_by(run => run.until)?.until
}

pub const database = saved_state.Database<State>.new()

pub State is saved_state.Stored {
  keeps_members = true

  fn add_to_change(before: State, edit after: State, edit _tx: Tx) {
    after.edition = before.edition + 1
  }

  fn rules(before: State, after: State, edit tx: Tx) {
    // A new table won't compile until it's listed here.
    State {
      permits,
      boilers,
      readings,
      checks,
      shutdowns,
      usual_rates,
      plans,
      reports,
      amendments,
      filed_hours,
      edition,
    } = after

    // Otherwise a verdict or a draft that was worked out before this change would pass for current.
    kept_edition = tx.keeps_rule("every change makes a new edition", edition > before.edition)
    proved require kept_edition

    is_kept = permits.all_old_rows(before.permits, _ => false)
      and boilers.all_old_rows(before.boilers, _ => false)
      and readings.all_old_rows(before.readings, _ => false)
      and checks.all_changes(before.checks, (_, was, now) => is_added_or_withdrawn(was, now))
      and shutdowns.all_changes(before.shutdowns, (_, was, now) => is_added_or_withdrawn(was, now))
      and usual_rates.all_changes(
        before.usual_rates,
        (_, was, now) => is_added_or_withdrawn(was, now),
      )
      and plans.all_changes(before.plans, (_, was, now) => is_added_or_withdrawn(was, now))
    kept_records = tx.keeps_rule("a record is never changed or erased", is_kept)
    proved require kept_records

    // Otherwise a lower cap could be accepted and ignored.
    takes_effect = permits.all_changes(before.permits, (number, _, row) => {
      month = row?.record.from else Hour.containing(tx.now).month()
      after.supplied_revisions() is some(revisions) and revisions.in_force(month).number == number
    })

    tx.guard_rule(
      "a new revision is in force in its first month, or else in this one",
      takes_effect,
    )

    // So a correction counts, and leaves room for the monitor's reading, whichever comes first.
    is_in_order = readings.all_changes(before.readings, ((boiler, hour, version), _, row) => {
      if row?.record.reason is none {
        version == before.reported_version(boiler, hour)
      } else {
        version > 1
      }
    })

    kept_versions = tx.keeps_rule("corrections follow the reported reading", is_in_order)
    proved require kept_versions

    is_unchanged = reports.all_old_rows(before.reports, _ => false)
      and amendments.all_old_rows(before.amendments, _ => false)
      and filed_hours.all_old_rows(before.filed_hours, _ => false)
    kept_reports = tx.keeps_rule("a filed report stays unchanged", is_unchanged)
    proved require kept_reports

    // Hours that were filed on their own would hide a correction, since no amendment would show it.
    is_filed_whole = filed_hours.all_changes(before.filed_hours, ((month, number), _, _) => {
      if number == 0 { reports.has(month) } else { amendments.has((month, number)) }
    })
      and reports.all_changes(before.reports, (month, _, _) => filed_hours.has((month, 0)))
      and amendments.all_changes(before.amendments, ((month, number), _, _) => {
        number > 0 and reports.has(month) and filed_hours.has((month, number))
      })

    kept_filings = tx.keeps_rule("hours are filed with their report or amendment", is_filed_whole)
    proved require kept_filings

    is_authorized = permits.all_changes(before.permits, (_, _, _) => may(tx.role, :set_up))
      and boilers.all_changes(before.boilers, (_, _, _) => may(tx.role, :set_up))
      and readings.all_changes(before.readings, ((_, _, version), _, _) => {
        may(tx.role, :correct_readings) or (version <= 1 and may(tx.role, :report_readings))
      })
      and checks.all_changes(before.checks, (_, _, _) => may(tx.role, :calibrate))
      and shutdowns.all_changes(before.shutdowns, (_, _, _) => may(tx.role, :operate))
      and usual_rates.all_changes(before.usual_rates, (_, _, _) => may(tx.role, :operate))
      and plans.all_changes(before.plans, (_, _, _) => may(tx.role, :operate))
      and reports.all_changes(before.reports, (_, _, _) => may(tx.role, :file_reports))
      and amendments.all_changes(before.amendments, (_, _, _) => may(tx.role, :file_reports))
      and filed_hours.all_changes(before.filed_hours, (_, _, _) => may(tx.role, :file_reports))
    kept_roles = tx.keeps_rule("only the right role adds a record", is_authorized)
    proved require kept_roles

    // The reason names the new plan, so two can't share one withdrawal.
    is_replaced_whole = plans.all_changes(before.plans, (number, was, now) => {
      (none, some(added)) = (was, now) else return true
      replaced = added.record.replaces else return true
      withdrawal = Withdrawal { reason: replaced_by(number), recorded: added.recorded }
      before.plans.get(replaced) is some(earlier)
        and earlier.withdrawn is none
        and plans.get(replaced)?.withdrawn == withdrawal
    })

    kept_replacements =
      tx.keeps_rule("a replacement withdraws a plan that stood", is_replaced_whole)
    proved require kept_replacements

    is_within_cap =
      plans.all_new_values(before.plans, row => row.record.tightest.remaining_kg, kg => kg >= 0)
    kept_cap = tx.keeps_rule("a plan is adopted only if it was found to fit", is_within_cap)
    proved require kept_cap

    // A verdict is worked out ahead of its change, which no proof follows. So this adds the runs up
    // again as they're saved. Doing the same for the boilers' figures would take too long.
    has_every_run = plans.all_new_values(
      before.plans,
      row => row.record.tightest.remaining_kg,
      kg => {
        after.left_by_runs_alone(Hour.containing(tx.now)) is some(left) and kg <= left
      },
    )
    tx.guard_rule("a plan's verdict leaves room for every adopted run", has_every_run)
  }
}

fn is_added_or_withdrawn<T: Equal>(before: Revocable<T>?, after: Revocable<T>?) -> Bool {
  was = before else return true
  now = after else return false
  now.record == was.record and now.recorded == was.recorded and was.withdrawn is none
}

// Fails with 409 until a permit has been supplied, since nothing can be worked out without one.
pub fn State.revisions(self) -> Revisions {
  @supplied_revisions()
    else fail error.conflict("the permit hasn't been supplied", code: "no_permit")
}

pub fn State.supplied_revisions(self) -> Revisions? {
  claim if result is some(found) {
    found.permits == @permits.entries().map(((_, row)) => row.record)
  }

  if @permits.size() == 0 { return none }
  Revisions { permits: @permits.all().to_list().map(((_, row)) => row.record) }
}

pub fn State.boiler(self, name: Str) -> Boiler? {
  @boilers.all().under(name).reversed().limit(1).values().first()?.record
}

// The number that an hour's reported reading has, or will have. It's 1, unless an early build
// stored a correction there, which the reading has to come before.
pub fn State.reported_version(self, boiler: Str, hour: Hour) -> Int {
  if @readings.get((boiler, hour, 1))?.record.reason is none { 1 } else { 0 }
}

pub fn State.boiler_names(self) -> List<Text> {
  // Each registered boiler is listed once.
  claim every ((name, _), _) in @boilers.entries() { result.has(name) }
  claim every name in result {
    any (key, _) in @boilers.entries() { key.0 == name }
  }

  claim every later in 0..result.size {
    every earlier in 0..later { result[earlier] != result[later] }
  }

  var names = @boilers.all().keys().map(((name, _)) => name)
  names.dedup()
  names
}

// A boiler's hours in a month's report, and then in each of its amendments.
pub fn State.filings(self, month: YearMonth, boiler: Str) -> List<List<Figure>> {
  @filed_hours.all().under(month).keys().map(key => {
    @filed_hours.read(key, by_boiler => copy (by_boiler.get(boiler) else []))
      else panic("a listed key has a row")
  })
}
