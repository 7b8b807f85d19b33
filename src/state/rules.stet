// The rules that every change to the stored data follows. All of them are checked on every write.
// For one with a `proved require`, it's also proved that no route can break it.
part of state

pub State is saved_state.Stored {
  keeps_members = true

  fn add_to_change(before: State, edit after: State, edit _tx: Tx) {
    after.edition = before.edition + 1
  }

  fn rules(before: State, after: State, edit tx: Tx) {
    // Every table
    kept_edition = tx.keeps_rule("every change makes a new edition", is_new_edition(before, after))
    proved require kept_edition
    kept_records =
      tx.keeps_rule("a record is never changed or erased", keeps_records(before, after))
    proved require kept_records
    kept_roles =
      tx.keeps_rule("only the right role adds a record", is_authorized(before, after, tx.role))
    proved require kept_roles

    // Permits. This is only checked, since it holds only while the stored revisions are numbered
    // from 1 with no gaps. The route keeps them so, but a proof has to start from any rows at all.
    tx.guard_rule(
      "a new revision is in force in its first month, or else in this one",
      revisions_take_effect(before, after, tx.now),
    )

    // Readings
    kept_versions =
      tx.keeps_rule("corrections follow the reported reading", are_versions_in_order(before, after))
    proved require kept_versions

    // Filings
    kept_reports = tx.keeps_rule("a filed report stays unchanged", keeps_filings(before, after))
    proved require kept_reports
    kept_hours =
      tx.keeps_rule("hours are filed with their report or amendment", is_filed_whole(before, after))
    proved require kept_hours

    // Plans
    kept_replacements =
      tx.keeps_rule("a replacement withdraws a plan that stood", is_replaced_whole(before, after))
    proved require kept_replacements
    kept_cap = tx.keeps_rule(
      "a plan is adopted only if it was found to fit",
      were_found_to_fit(before, after),
    )
    proved require kept_cap

    // This is only checked, since a verdict is worked out ahead of its change, which no proof
    // follows.
    tx.guard_rule(
      "a plan's verdict leaves room for every adopted run",
      verdicts_count_every_run(before, after, tx.now),
    )
  }
}

// Otherwise a verdict or a draft that was worked out before this change would pass for current.
fn is_new_edition(before: State, after: State) -> Bool { after.edition > before.edition }

fn keeps_records(before: State, after: State) -> Bool {
  // A new table won't compile until it's listed here. `keeps_filings` has those that are left out.
  State {
    permits,
    boilers,
    readings,
    checks,
    shutdowns,
    usual_rates,
    plans,
    reports: _,
    amendments: _,
    filed_hours: _,
    edition: _,
  } = after

  permits.all_old_rows(before.permits, _ => false)
    and boilers.all_old_rows(before.boilers, _ => false)
    and readings.all_old_rows(before.readings, _ => false)
    and checks.all_changes(before.checks, (_, was, now) => is_added_or_withdrawn(was, now))
    and shutdowns.all_changes(before.shutdowns, (_, was, now) => is_added_or_withdrawn(was, now))
    and usual_rates.all_changes(
      before.usual_rates,
      (_, was, now) => is_added_or_withdrawn(was, now),
    )
    and plans.all_changes(before.plans, (_, was, now) => is_added_or_withdrawn(was, now))
}

fn is_added_or_withdrawn<T: Equal>(before: Revocable<T>?, after: Revocable<T>?) -> Bool {
  was = before else return true
  now = after else return false
  now.record == was.record and now.recorded == was.recorded and was.withdrawn is none
}

fn is_authorized(before: State, after: State, role: Int) -> Bool {
  // A new table won't compile until it's listed here too.
  State {
    permits,
    boilers,
    readings,
    checks,
    shutdowns,
    usual_rates,
    plans,
    reports,
    amendments,
    filed_hours,
    edition: _,
  } = after

  permits.all_changes(before.permits, (_, _, _) => may(role, :set_up))
    and boilers.all_changes(before.boilers, (_, _, _) => may(role, :set_up))
    and readings.all_changes(before.readings, ((_, _, version), _, _) => {
      may(role, :correct_readings) or (version <= 1 and may(role, :report_readings))
    })
    and checks.all_changes(before.checks, (_, _, _) => may(role, :calibrate))
    and shutdowns.all_changes(before.shutdowns, (_, _, _) => may(role, :operate))
    and usual_rates.all_changes(before.usual_rates, (_, _, _) => may(role, :operate))
    and plans.all_changes(before.plans, (_, _, _) => may(role, :operate))
    and reports.all_changes(before.reports, (_, _, _) => may(role, :file_reports))
    and amendments.all_changes(before.amendments, (_, _, _) => may(role, :file_reports))
    and filed_hours.all_changes(before.filed_hours, (_, _, _) => may(role, :file_reports))
}

// Otherwise a lower cap could be accepted and ignored.
fn revisions_take_effect(before: State, after: State, now: Moment) -> Bool {
  after.permits.all_changes(before.permits, (number, _, row) => {
    month = row?.record.from else Hour.containing(now).month()
    after.supplied_revisions() is some(revisions) and revisions.in_force(month).number == number
  })
}

// So a correction counts, and leaves room for the monitor's reading, whichever comes first.
fn are_versions_in_order(before: State, after: State) -> Bool {
  after.readings.all_changes(before.readings, ((boiler, hour, version), _, row) => {
    if row?.record.reason is none {
      version == before.reported_version(boiler, hour)
    } else {
      version > 1
    }
  })
}

fn keeps_filings(before: State, after: State) -> Bool {
  after.reports.all_old_rows(before.reports, _ => false)
    and after.amendments.all_old_rows(before.amendments, _ => false)
    and after.filed_hours.all_old_rows(before.filed_hours, _ => false)
}

// Hours that were filed on their own would hide a correction, since no amendment would show it.
fn is_filed_whole(before: State, after: State) -> Bool {
  State { reports, amendments, filed_hours, .. } = after
  filed_hours.all_changes(before.filed_hours, ((month, number), _, _) => {
    if number == 0 { reports.has(month) } else { amendments.has((month, number)) }
  })
    and reports.all_changes(before.reports, (month, _, _) => filed_hours.has((month, 0)))
    and amendments.all_changes(before.amendments, ((month, number), _, _) => {
      number > 0 and reports.has(month) and filed_hours.has((month, number))
    })
}

// The reason names the new plan, so two can't share one withdrawal.
fn is_replaced_whole(before: State, after: State) -> Bool {
  after.plans.all_changes(before.plans, (number, was, now) => {
    (none, some(added)) = (was, now) else return true
    replaced = added.record.replaces else return true
    withdrawal = Withdrawal { reason: replaced_by(number), recorded: added.recorded }
    before.plans.get(replaced) is some(earlier)
      and earlier.withdrawn is none
      and after.plans.get(replaced)?.withdrawn == withdrawal
  })
}

fn were_found_to_fit(before: State, after: State) -> Bool {
  after.plans.all_new_values(before.plans, row => row.record.tightest.remaining_kg, kg => kg >= 0)
}

// This adds the runs up again as they're saved. Doing the same for the boilers' figures would take
// too long.
fn verdicts_count_every_run(before: State, after: State, now: Moment) -> Bool {
  after.plans.all_new_values(
    before.plans,
    row => row.record.tightest.remaining_kg,
    kg => {
      after.left_by_runs_alone(Hour.containing(now)) is some(left) and kg <= left
    },
  )
}
