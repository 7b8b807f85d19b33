// Filing monthly reports, and amending them.
import error
import format { Flat }
import json { Json }
import time { YearMonth }
import server/http { Request, Response, SignedIn }
import server/verbs { Verbs }
import ../access
import ../calendar { GivenMonth, Hour }
import ../drafts { Draft }
import ../figure { Figure }
import ../records { Entry, Numbered, Stamp }
import ../report { Amendment, Difference, Summary }
import ../state { database, State }
import ./inputs { Explained }
import ./slow

pub fn add_routes(edit router: http.Router<Text>) {
  router.with(slow.options, group => {
    group.write("POST /reports/:month", file)
    group.write("POST /reports/:month/amendments", amend)
    group.read("GET /reports", list)
    group.read("GET /reports/:month", show)
  })

  router.read("GET /reports/:month/boilers/:boiler", show_hours)
}

// A correction shows as `pending_amendment` as soon as it's made, so nobody has to file it for an
// inspector to see it.
data Report is Json {
  month: YearMonth,
  filed: Summary,
  recorded: Stamp,
  amendments: List<Numbered<Amendment>> = [],
  pending_amendment: Difference? = none,
}

// A month that's over the cap is filed like any other, and its report says so.
fn file(caller: SignedIn<Text>, request: Request, month: GivenMonth) -> Response {
  slow.in_turn(caller, :file_reports, () => {
    prepared = slow.prepare(request, (state, now) => drafts.with_changes(state, month, now))
    database.write(request, caller, (state, tx) => {
      recorded = access.authorize(tx, :file_reports)
      now = Hour.containing(tx.now)
      check_ended(month, now)
      if state.reports.has(month) {
        fail error.conflict("the month's report is already filed", code: "already_filed")
      }

      (draft, changes) = prepared.if_current(state, now) else drafts.with_changes(state, month, now)
      state.reports.insert(month, Entry { record: draft.summary, recorded })
      state.filed_hours.insert((month, 0), changes)
      http.json_of(201, Report { month, filed: draft.summary, recorded })
    })
  })
}

fn amend(caller: SignedIn<Text>, request: Request, month: GivenMonth, sent: Explained) -> Response {
  slow.in_turn(caller, :file_reports, () => {
    prepared = slow.prepare(request, (state, now) => drafts.with_changes(state, month, now))
    database.write(request, caller, (state, tx) => {
      recorded = access.authorize(tx, :file_reports)
      now = Hour.containing(tx.now)
      check_filed(state, month)
      check_ended(month, now)  // The clock may have been set back.

      (draft, changes) = prepared.if_current(state, now) else drafts.with_changes(state, month, now)
      difference = report_for(state, draft).pending_amendment
        else fail error.conflict("nothing has changed since the last filing", code: "unchanged")
      number = state.amendments.count_under(month) + 1
      entry = Entry {
        record: Amendment { reason: sent.reason, correction: Flat(difference) },
        recorded,
      }

      state.amendments.insert((month, number), entry)
      state.filed_hours.insert((month, number), changes)
      http.json_of(201, entry.numbered(number))
    })
  })
}

fn check_ended(month: YearMonth, now: Hour) {
  if month >= now.month() {
    fail error.conflict("the month hasn't ended", code: "not_ended")
  }
}

fn check_filed(state: State, month: YearMonth) {
  if not state.reports.has(month) { fail error.not_found("the month's report isn't filed") }
}

fn report_for(state: State, draft: Draft) -> Report {
  Entry { record, recorded } = state.reports.get(draft.month) else panic("the month is filed")
  amendments =
    state.amendments.all().under(draft.month).map(row => row.value().numbered(row.key().1))
  last_filed = amendments.last()?.record.value.summary() else record
  pending_amendment = Difference.between(last_filed, draft.summary, draft.changed_hours)
  Report { month: draft.month, filed: record, recorded, amendments, pending_amendment }
}

fn show(_: SignedIn<Text>, request: Request, month: GivenMonth) -> Report {
  now = Hour.containing(Clock.now())
  database.read(request, state => {
    check_filed(state, month)
    report_for(state, drafts.for_months(state, [month], now)[0])
  })
}

data Wanted is http.Query { cursor: Text = "" }
data Reports is Json { reports: List<Report>, next: Text? }

// The newest come first. A page is one year's worth, since each month has to be worked out again.
fn list(_: SignedIn<Text>, request: Request, wanted: Wanted) -> Reports {
  now = Hour.containing(Clock.now())
  database.read(request, state => {
    page = state.reports.all().reversed().page(wanted.cursor, 12, (month, _) => month)
    reports = drafts.for_months(state, page.items, now).map(draft => report_for(state, draft))
    Reports { reports, next: page.next }
  })
}

// An amendment has just the hours that it changed.
data AmendedHours { number: Int, hours: List<Figure> }

data ReportHours is Json {
  filed: List<Figure>,
  amendments: List<AmendedHours>,
  pending: List<Figure>,
}

fn show_hours(_: SignedIn<Text>, request: Request, month: GivenMonth, boiler: Str) -> ReportHours {
  now = Hour.containing(Clock.now())
  database.read(request, state => {
    check_filed(state, month)
    current = error.found(state.ledger(boiler, now)).month(month, state.revisions())
    filings = state.filings(month, boiler)
    ReportHours {
      filed: filings[0],
      amendments: List.filled_by(filings.size - 1, i => AmendedHours {
        number: i + 1,
        hours: filings[i + 1],
      }),
      pending: report.changed_figures(filings, current),
    }
  })
}
