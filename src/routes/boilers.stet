// Registering the plant's boilers.
import error
import json { Json }
import server/http { Request, Response, SignedIn }
import server/verbs { Verbs }
import ../access
import ../records { Boiler, BoilerName, Entry, Numbered }
import ../state { database }

const max_boilers = 50

pub fn add_routes(edit router: http.Router<Text>) {
  router.read("GET /boilers", list)
  router.write("PUT /boilers/:boiler", register)
}

data BoilerVersions { name: Text, versions: List<Numbered<Boiler>> }
data Boilers is Json { boilers: List<BoilerVersions> }

fn list(_: SignedIn<Text>, request: Request) -> Boilers {
  database.read(request, state => {
    boilers = state.boiler_names().map(name => {
      versions = state.boilers.all().under(name).map(row => row.value().numbered(row.key().1))
      BoilerVersions { name, versions }
    })

    Boilers { boilers }
  })
}

// Sending a boiler again corrects it, for past hours too.
fn register(
  caller: SignedIn<Text>,
  request: Request,
  boiler: BoilerName,
  record: Boiler,
) -> Response {
  database.write(request, caller, (state, tx) => {
    recorded = access.authorize(tx, :set_up)
    if state.boiler(boiler) is some(current) {
      if record.first_hour > current.first_hour {
        fail error.conflict(
          "a later first hour would drop hours that have counted",
          code: "drops_hours",
        )
      }
    } else if state.boiler_names().size >= max_boilers {
      fail error.conflict("a plant has at most {max_boilers} boilers", code: "too_many")
    }

    number = state.boilers.count_under(boiler) + 1
    entry = Entry { record, recorded }
    state.boilers.insert((boiler, number), entry)
    http.json_of(if number == 1 { 201 } else { 200 }, entry.numbered(number))
  })
}
