// What each boiler normally gives off, which counts for the hours to come that no plan covers.
import error
import json { Json }
import server/http { Request, Response, SignedIn }
import server/verbs { Verbs }
import ../access
import ../records { Numbered, Revocable, UsualRate }
import ../state { database }
import ./inputs { Explained, Paging }

pub fn add_routes(edit router: http.Router<Text>) {
  router.read("GET /boilers/:boiler/usual-rates", list)
  router.write("POST /boilers/:boiler/usual-rates", add)
  router.write("POST /boilers/:boiler/usual-rates/:number/withdraw", withdraw)
}

data UsualRates is Json { usual_rates: List<Numbered<UsualRate>>, next: Text? }

fn list(_: SignedIn<Text>, request: Request, boiler: Str, paging: Paging) -> UsualRates {
  database.read(request, state => {
    _ = error.found(state.boiler(boiler))
    rows = state.usual_rates.all().under(boiler)
    page = rows.page(paging.cursor, paging.limit, ((_, number), row) => row.numbered(number))
    UsualRates { usual_rates: page.items, next: page.next }
  })
}

fn add(caller: SignedIn<Text>, request: Request, boiler: Str, record: UsualRate) -> Response {
  database.write(request, caller, (state, tx) => {
    row = Revocable { record, recorded: access.authorize(tx, :operate) }
    _ = error.found(state.boiler(boiler))
    number = state.usual_rates.count_under(boiler) + 1
    state.usual_rates.insert((boiler, number), row)
    http.json_of(201, row.numbered(number))
  })
}

fn withdraw(
  caller: SignedIn<Text>,
  request: Request,
  boiler: Str,
  number: Int,
  sent: Explained,
) -> Response {
  database.write(request, caller, (state, tx) => {
    recorded = access.authorize(tx, :operate)
    row = error.found(state.usual_rates.get((boiler, number))).withdraw(sent.reason, recorded)
    state.usual_rates.put((boiler, number), row)
    http.json_of(200, row.numbered(number))
  })
}
