// Operators' log of when each boiler is off.
import error
import json { Json }
import server/http { Request, Response, SignedIn }
import server/verbs { Verbs }
import ../access
import ../records { Numbered, Revocable, Shutdown }
import ../state { database }
import ./inputs { Explained, Paging }

pub fn add_routes(edit router: http.Router<Text>) {
  router.read("GET /boilers/:boiler/shutdowns", list)
  router.write("POST /boilers/:boiler/shutdowns", add)
  router.write("POST /boilers/:boiler/shutdowns/:number/withdraw", withdraw)
}

data Shutdowns is Json { shutdowns: List<Numbered<Shutdown>>, next: Text? }

fn list(_: SignedIn<Text>, request: Request, boiler: Str, paging: Paging) -> Shutdowns {
  database.read(request, state => {
    _ = error.found(state.boiler(boiler))
    rows = state.shutdowns.all().under(boiler)
    page = rows.page(paging.cursor, paging.limit, ((_, number), row) => row.numbered(number))
    Shutdowns { shutdowns: page.items, next: page.next }
  })
}

fn add(caller: SignedIn<Text>, request: Request, boiler: Str, record: Shutdown) -> Response {
  database.write(request, caller, (state, tx) => {
    row = Revocable { record, recorded: access.authorize(tx, :operate) }
    _ = error.found(state.boiler(boiler))
    number = state.shutdowns.count_under(boiler) + 1
    state.shutdowns.insert((boiler, number), row)
    http.json_of(201, row.numbered(number))
  })
}

fn withdraw(
  caller: SignedIn<Text>,
  request: Request,
  boiler: Str,
  number: Int,
  sent: Explained,
) -> Response {
  database.write(request, caller, (state, tx) => {
    recorded = access.authorize(tx, :operate)
    row = error.found(state.shutdowns.get((boiler, number))).withdraw(sent.reason, recorded)
    state.shutdowns.put((boiler, number), row)
    http.json_of(200, row.numbered(number))
  })
}
