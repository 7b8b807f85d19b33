// Runs the built server at its limits: 50 boilers that count from the year 2000, full batches of
// readings from monitors that drop out every other hour, the longest lookback and the largest plan.
import error
import exec
import json { Json }
import settings
import tasks
import time
import web

data Reading is Json { hour: Moment, concentration: Int, flow: Int }
data Run is Json { boiler: Text, from: Moment, until: Text, kg_per_hour: Int }

const permit = `{"cap_kg":100000000000,"availability_hours":26304,"lookback_hours":26304,`
  + `"tiers":[{"min_availability":10,"short_gap_hours":0,"percentile":95}]}`

const boiler =
  `{"first_hour":"2000-01-01T00:00:00Z","potential_concentration":1000,"potential_flow":100000}`

// Starts the server, and waits until it says that it's ready.
fn start() -> exec.Child {
  program = settings.program("PROGRAM") else panic("PROGRAM isn't set")
  options = exec.Start {
    env: [
      exec.Variable { name: "ADMIN_NAME", value: "root" },
      exec.Variable { name: "ADMIN_PASSWORD", value: "a long password" },
    ],
    output: :pipe,
    error: :inherit,
    overrides: exec.any_environment(),
  }

  :started(server) = exec.start(program, options) else panic("the server didn't start")
  if Exec.stream(server, :output)?.next() is none { panic("the server didn't start") }
  server
}

data Session is Json { token: Text }
data Receipt is Json { added: Int }
data Adopted is Json { number: Int }
data Report is Json { filed: json.Tree, pending_amendment: json.Tree? }
data Plans is Json { plans: List<Adopted> }

fn add_boiler(api: web.Client, number: Int, readings: [Reading]) {
  _ = api.request("/boilers/b{number}", web.Request { method: "PUT", body: :json(boiler) })
  batch = json.object().put("readings", readings).finish()
  receipt = api.post_json<Receipt>("/boilers/b{number}/readings", batch)
  if receipt.added != readings.size { panic("readings were dropped") }
}

fn plan_count(api: web.Client) -> Int { api.get_json<Plans>("/plans").plans.size }

// On a slow machine, the last of several plans may be told to try again.
fn adopt(api: web.Client, plan: Str) {
  loop {
    _ = api.post_json<Adopted>("/plans", plan) catch error.Error { status: 429, .. } { continue }
    return
  }
}

// Sends ten plans at once, while a monitor reports one hour after another, going back from `hour`.
// Its waits are counted in plans, so the machine's speed doesn't matter.
fn report_amid_plans(api: web.Client, plan: Str, hour: Moment) {
  earlier = plan_count(api)
  _ = tasks.all(
    () => tasks.map_index(10, _ => adopt(api, plan)),
    () => {
      var adopted = earlier, reading = Reading { hour, concentration: 1, flow: 1 }
      while adopted < earlier + 10 {
        _ = tasks.sleep(50ms)
        batch = json.object().put("readings", [reading]).finish()
        _ = api.post_json<Receipt>("/boilers/b0/readings", batch)
        waited_for = plan_count(api) - adopted
        if waited_for > 3 { panic("a monitor waited for {waited_for} plans") }
        adopted += waited_for
        reading.hour -= 1h
      }
    },
  )
}

fn main() {
  url = settings.url("URL") else panic("URL isn't set")
  var api = web.Client { site: web.site(url), timeout: 60s }, server = start()
  token = api.post_json<Session>("/login", `{"name":"root","password":"a long password"}`).token
  api.auth = web.bearer_from_secret(copy token, url)
  _ = api.post_json<json.Tree>("/permits", permit)

  now = Clock.now().round_down(1h)
  readings = List.filled_by(10_000, i => {
    Reading {
      hour: now - 1h - 2h * i,
      concentration: 1 + i * 7_919 % 997,
      flow: 1 + i * 104_729 % 99_991,
    }
  })

  // Ten boilers make a plan slow enough to wait for, and keep this part short.
  for number in 0..10 { add_boiler(api, number, readings) }
  run = Run { boiler: "b0", from: now + 2h, until: "2099-12-31T23:00:00Z", kg_per_hour: 1 }
  small_plan = json.object().put("name", "one").put("runs", [run]).finish()
  report_amid_plans(api, small_plan, now - 30_000h)

  for number in 10..50 { add_boiler(api, number, readings) }
  plan = json.object().put("name", "all").put("runs", List.filled(1_000, run)).finish()
  if api.post_json<Adopted>("/plans", plan).number != 11 { panic("the plan wasn't adopted") }

  month = time.date(now).year_month().plus_months(-1) else panic("there's a month before this one")
  report = api.post_json<Report>("/reports/{month}", `{}`)

  // The report and the readings behind it are really on the disk.
  _ = exec.stop(server, :kill, 0s)
  server = start()
  if api.get_json<Report>("/reports/{month}") != report { panic("the report has changed") }
  if exec.stop(server, :term, 30s) is not :exited(0) { panic("the server didn't stop cleanly") }
}
