// Filing monthly reports.
import error
import json { Json }
import time { YearMonth }
import server/http { Request, Response, SignedIn }
import server/verbs { Verbs }
import ../access
import ../calendar { GivenMonth, Hour }
import ../ledger { Figure }
import ../plant
import ../records { Entry, Stamp }
import ../report { Summary }
import ../state { database }

pub fn add_routes(edit router: http.Router<Text>) {
  router.write("POST /reports/:month", file)
  router.read("GET /reports/:month", show)
  router.read("GET /reports/:month/boilers/:boiler", show_hours)
}

data Filed is Json { month: YearMonth, filed: Summary, recorded: Stamp }

// A month that's over the cap is filed like any other, and its report says so.
fn file(caller: SignedIn<Text>, request: Request, month: GivenMonth) -> Response {
  database.write(request, caller, (state, tx) => {
    recorded = access.authorize(tx, :file_reports)
    now = Hour.containing(tx.now)
    if month >= now.month() {
      fail error.conflict("the month hasn't ended", code: "not_ended")
    }

    if state.reports.has(month) {
      fail error.conflict("the month's report is already filed", code: "already_filed")
    }

    draft = plant.draft(state, month, now)
    state.reports.insert(month, Entry { record: draft.summary, recorded })
    for each in draft.hours {
      state.filed_hours.insert((month, each.boiler, 0), each.figures)
    }

    http.json_of(201, Filed { month, filed: draft.summary, recorded })
  })
}

fn show(_: SignedIn<Text>, request: Request, month: GivenMonth) -> Filed {
  database.read(request, state => {
    Entry { record, recorded } = error.found(state.reports.get(month))
    Filed { month, filed: record, recorded }
  })
}

data FiledHours is Json { filed: List<Figure> }

fn show_hours(_: SignedIn<Text>, request: Request, month: GivenMonth, boiler: Str) -> FiledHours {
  database.read(request, state => FiledHours {
    filed: error.found(state.filed_hours.get((month, boiler, 0))),
  })
}
