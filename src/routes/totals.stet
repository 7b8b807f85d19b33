// The plant's twelve-month totals, and the allowance that remains.
import error
import json { Json }
import server/http { Request, SignedIn }
import server/verbs { Verbs }
import ../allowance { Window }
import ../calendar { GivenMonth, Hour }
import ../plant
import ../state { database }
import ./slow

pub fn add_routes(edit router: http.Router<Text>) {
  router.with(slow.options, group => group.read("GET /allowance", show))
}

data Wanted is http.Query { from: GivenMonth?, through: GivenMonth? }
data Allowance is Json { months: List<Window> }

fn show(_: SignedIn<Text>, request: Request, wanted: Wanted) -> Allowance {
  now = Hour.containing(Clock.now())
  first = wanted.from else now.month()
  if (wanted.through else first) < first { fail error.bad_request("`through` is before `from`") }

  database.read(request, state => {
    runs = state.unfinished_runs(now)
    last = wanted.through else plant.last_window_of_runs_and_rates(state, runs, first)
    Allowance {
      months: allowance.windows(plant.window_months(state, runs, first, last, now), runs),
    }
  })
}
