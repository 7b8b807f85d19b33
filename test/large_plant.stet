// Runs the built server at its limits: 50 boilers that count from the year 2000, full batches of
// readings from monitors that drop out every other hour, the longest lookback and the largest plan.
import exec
import json { Json }
import settings
import time
import web

data Reading is Json { hour: Moment, concentration: Int, flow: Int }
data Run is Json { boiler: Text, from: Moment, until: Text, kg_per_hour: Int }

const permit = `{"cap_kg":100000000000,"availability_hours":26304,"lookback_hours":26304,`
  + `"tiers":[{"min_availability":10,"short_gap_hours":0,"percentile":95}]}`

const boiler =
  `{"first_hour":"2000-01-01T00:00:00Z","potential_concentration":1000,"potential_flow":100000}`

// Starts the server, and waits until it says that it's ready.
fn start() -> exec.Child {
  program = settings.program("PROGRAM") else panic("PROGRAM isn't set")
  options = exec.Start {
    env: [
      exec.Variable { name: "ADMIN_NAME", value: "root" },
      exec.Variable { name: "ADMIN_PASSWORD", value: "a long password" },
    ],
    output: :pipe,
    error: :inherit,
    overrides: exec.any_environment(),
  }

  :started(server) = exec.start(program, options) else panic("the server didn't start")
  if Exec.stream(server, :output)?.next() is none { panic("the server didn't start") }
  server
}

data Session is Json { token: Text }
data Receipt is Json { added: Int }
data Adopted is Json { number: Int }
data Report is Json { filed: json.Tree, pending_amendment: json.Tree? }

fn main() {
  url = settings.url("URL") else panic("URL isn't set")
  var api = web.Client { site: web.site(url) }, server = start()
  token = api.post_json<Session>("/login", `{"name":"root","password":"a long password"}`).token
  api.auth = web.bearer_from_secret(copy token, url)
  _ = api.post_json<json.Tree>("/permits", permit)

  now = Clock.now().round_down(1h)
  readings = List.filled_by(10_000, i => {
    Reading {
      hour: now - 1h - 2h * i,
      concentration: 1 + i * 7_919 % 997,
      flow: 1 + i * 104_729 % 99_991,
    }
  })

  batch = json.object().put("readings", readings).finish()
  for number in 0..50 {
    _ = api.request("/boilers/b{number}", web.Request { method: "PUT", body: :json(boiler) })
    receipt = api.post_json<Receipt>("/boilers/b{number}/readings", batch)
    if receipt.added != readings.size { panic("readings were dropped") }
  }

  run = Run { boiler: "b0", from: now + 2h, until: "2099-12-31T23:00:00Z", kg_per_hour: 1 }
  plan = json.object().put("name", "all").put("runs", List.filled(1_000, run)).finish()
  if api.post_json<Adopted>("/plans", plan).number != 1 { panic("the plan wasn't adopted") }

  month = time.date(now).year_month().plus_months(-1) else panic("there's a month before this one")
  report = api.post_json<Report>("/reports/{month}", `{}`)

  // The report and the readings behind it are really on the disk.
  _ = exec.stop(server, :kill, 0s)
  server = start()
  if api.get_json<Report>("/reports/{month}") != report { panic("the report has changed") }
  if exec.stop(server, :term, 30s) is not :exited(0) { panic("the server didn't stop cleanly") }
}
