// Technicians' calibration checks.
import error
import json { Json }
import server/http { Request, Response, SignedIn }
import server/verbs { Verbs }
import ../access
import ../calendar { GivenMoment }
import ../records { Channel, Check, Numbered, Outcome, Revocable }
import ../state { database }
import ./inputs { Explained, Paging }

pub fn add_routes(edit router: http.Router<Text>) {
  router.read("GET /boilers/:boiler/checks", list)
  router.write("POST /boilers/:boiler/checks", add)
  router.write("POST /boilers/:boiler/checks/:number/withdraw", withdraw)
}

data Checks is Json { checks: List<Numbered<Check>>, next: Text? }

fn list(_: SignedIn<Text>, request: Request, boiler: Str, paging: Paging) -> Checks {
  database.read(request, state => {
    _ = error.found(state.boiler(boiler))
    rows = state.checks.all().under(boiler)
    page = rows.page(paging.cursor, paging.limit, ((_, number), row) => row.numbered(number))
    Checks { checks: page.items, next: page.next }
  })
}

// A stored check may be from any year.
data NewCheck is Json { monitor: Channel, at: GivenMoment, outcome: Outcome }

fn add(caller: SignedIn<Text>, request: Request, boiler: Str, sent: NewCheck) -> Response {
  record = Check { monitor: sent.monitor, at: sent.at, outcome: sent.outcome }
  database.write(request, caller, (state, tx) => {
    row = Revocable { record, recorded: access.authorize(tx, :calibrate) }
    _ = error.found(state.boiler(boiler))
    if record.at > tx.now {
      fail error.conflict("a check can't be in the future", code: "in_future")
    }

    number = state.checks.count_under(boiler) + 1
    state.checks.insert((boiler, number), row)
    http.json_of(201, row.numbered(number))
  })
}

fn withdraw(
  caller: SignedIn<Text>,
  request: Request,
  boiler: Str,
  number: Int,
  sent: Explained,
) -> Response {
  database.write(request, caller, (state, tx) => {
    recorded = access.authorize(tx, :calibrate)
    row = error.found(state.checks.get((boiler, number))).withdraw(sent.reason, recorded)
    state.checks.put((boiler, number), row)
    http.json_of(200, row.numbered(number))
  })
}
