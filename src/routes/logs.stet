// A boiler's three logs: technicians' calibration checks, and operators' shutdowns and usual rates.
// Each handler names its table and its duty, and leaves the work to the functions at the end.
import error
import json { Json }
import server/http { Request, Response, SignedIn }
import server/saved_state { Tx }
import server/store
import server/verbs { Verbs }
import ../access
import ../calendar { GivenMoment }
import ../records { Channel, Check, Numbered, Outcome, Revocable, Shutdown, UsualRate }
import ../roles { Duty }
import ../state { database, State }
import ./inputs { Explained, Paging }

pub fn add_routes(edit router: http.Router<Text>) {
  router.read("GET /boilers/:boiler/checks", list_checks)
  router.write("POST /boilers/:boiler/checks", add_check)
  router.write("POST /boilers/:boiler/checks/:number/withdraw", withdraw_check)

  router.read("GET /boilers/:boiler/shutdowns", list_shutdowns)
  router.write("POST /boilers/:boiler/shutdowns", add_shutdown)
  router.write("POST /boilers/:boiler/shutdowns/:number/withdraw", withdraw_shutdown)

  router.read("GET /boilers/:boiler/usual-rates", list_rates)
  router.write("POST /boilers/:boiler/usual-rates", add_rate)
  router.write("POST /boilers/:boiler/usual-rates/:number/withdraw", withdraw_rate)
}

data Checks is Json { checks: List<Numbered<Check>>, next: Text? }

fn list_checks(_: SignedIn<Text>, request: Request, boiler: Str, paging: Paging) -> Checks {
  page = database.read(request, state => page_of(state, state.checks, boiler, paging))
  Checks { checks: page.items, next: page.next }
}

// A stored check may be from any year.
data NewCheck is Json { monitor: Channel, at: GivenMoment, outcome: Outcome }

fn add_check(caller: SignedIn<Text>, request: Request, boiler: Str, sent: NewCheck) -> Response {
  record = Check { monitor: sent.monitor, at: sent.at, outcome: sent.outcome }
  database.write(request, caller, (state, tx) => {
    row = new_row(state, tx, :calibrate, boiler, record)
    if record.at > tx.now {
      fail error.conflict("a check can't be in the future", code: "in_future")
    }

    append(edit state.checks, boiler, row)
  })
}

fn withdraw_check(
  caller: SignedIn<Text>,
  request: Request,
  boiler: Str,
  number: Int,
  sent: Explained,
) -> Response {
  database.write(request, caller, (state, tx) => {
    withdraw(edit state.checks, tx, :calibrate, boiler, number, sent)
  })
}

data Shutdowns is Json { shutdowns: List<Numbered<Shutdown>>, next: Text? }

fn list_shutdowns(_: SignedIn<Text>, request: Request, boiler: Str, paging: Paging) -> Shutdowns {
  page = database.read(request, state => page_of(state, state.shutdowns, boiler, paging))
  Shutdowns { shutdowns: page.items, next: page.next }
}

fn add_shutdown(caller: SignedIn<Text>, request: Request, boiler: Str, sent: Shutdown) -> Response {
  database.write(request, caller, (state, tx) => {
    row = new_row(state, tx, :operate, boiler, sent)
    append(edit state.shutdowns, boiler, row)
  })
}

fn withdraw_shutdown(
  caller: SignedIn<Text>,
  request: Request,
  boiler: Str,
  number: Int,
  sent: Explained,
) -> Response {
  database.write(request, caller, (state, tx) => {
    withdraw(edit state.shutdowns, tx, :operate, boiler, number, sent)
  })
}

data UsualRates is Json { usual_rates: List<Numbered<UsualRate>>, next: Text? }

fn list_rates(_: SignedIn<Text>, request: Request, boiler: Str, paging: Paging) -> UsualRates {
  page = database.read(request, state => page_of(state, state.usual_rates, boiler, paging))
  UsualRates { usual_rates: page.items, next: page.next }
}

fn add_rate(caller: SignedIn<Text>, request: Request, boiler: Str, sent: UsualRate) -> Response {
  database.write(request, caller, (state, tx) => {
    row = new_row(state, tx, :operate, boiler, sent)
    append(edit state.usual_rates, boiler, row)
  })
}

fn withdraw_rate(
  caller: SignedIn<Text>,
  request: Request,
  boiler: Str,
  number: Int,
  sent: Explained,
) -> Response {
  database.write(request, caller, (state, tx) => {
    withdraw(edit state.usual_rates, tx, :operate, boiler, number, sent)
  })
}

// By boiler and number.
type Rows<T: Copy + Owned> = store.Table<(Text, Int), Revocable<T>>

fn page_of<T: Copy + Owned>(
  state: State,
  rows: Rows<T>,
  boiler: Str,
  paging: Paging,
) -> store.Page<Numbered<T>> {
  _ = error.found(state.boiler(boiler))
  own = rows.all().under(boiler)
  own.page(paging.cursor, paging.limit, ((_, number), row) => row.numbered(number))
}

// Fails with 403 if it isn't the caller's duty, or else with 404 if there's no such boiler.
fn new_row<T: Owned>(
  state: State,
  tx: Tx,
  duty: Duty,
  boiler: Str,
  take record: T,
) -> Revocable<T> {
  recorded = access.authorize(tx, duty)
  _ = error.found(state.boiler(boiler))
  Revocable { record, recorded }
}

fn append<T: Copy + Owned + Json>(edit rows: Rows<T>, boiler: Str, row: Revocable<T>) -> Response {
  number = rows.count_under(boiler) + 1
  rows.insert((boiler, number), row)
  http.json_of(201, row.numbered(number))
}

fn withdraw<T: Copy + Owned + Json>(
  edit rows: Rows<T>,
  tx: Tx,
  duty: Duty,
  boiler: Str,
  number: Int,
  sent: Explained,
) -> Response {
  recorded = access.authorize(tx, duty)
  row = error.found(rows.get((boiler, number))).withdraw(sent.reason, recorded)
  rows.put((boiler, number), row)
  http.json_of(200, row.numbered(number))
}
