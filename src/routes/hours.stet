// Each hour's figure, and where it came from.
import error
import json { Json }
import time { YearMonth }
import server/http { Request, SignedIn }
import server/verbs { Verbs }
import ../calendar { GivenMonth, Hour }
import ../figure { Figure, Totals }
import ../state { database }

pub fn add_routes(edit router: http.Router<Text>) {
  router.read("GET /boilers/:boiler/hours/:month", show_month)
}

data BoilerMonth is Json { month: YearMonth, totals: Totals, hours: List<Figure> }

fn show_month(_: SignedIn<Text>, request: Request, boiler: Str, month: GivenMonth) -> BoilerMonth {
  now = Hour.containing(Clock.now())
  database.read(request, state => {
    hours = error.found(state.ledger(boiler, now)).month(month, state.revisions())
    BoilerMonth { month, totals: Totals.of(hours), hours }
  })
}
