// Runs the built server at its limits: 50 boilers that count from the year 2000, full batches of
// readings from monitors that drop out every other hour, the longest lookback, five years of
// monthly usual rates and the largest plan. At the end, every reading becomes a cold stack's draft,
// and then a doubted one.
import error
import exec
import json { Json }
import settings
import tasks
import time
import web

type Kg = Decimal(3)

data Reading is Json { hour: Moment, concentration: Int, flow: Int }
data Run is Json { boiler: Text, from: Moment, until: Text, kg_per_hour: Kg }

const permit = `{"cap_kg":100000000000,"availability_hours":26304,"lookback_hours":26304,`
  + `"tiers":[{"min_availability":10,"short_gap_hours":0,"percentile":95}]}`

const boiler =
  `{"first_hour":"2000-01-01T00:00:00Z","potential_concentration":1000,"potential_flow":100000}`

// Starts the server, and waits until it says that it's ready.
fn start() -> exec.Child {
  program = settings.program("PROGRAM") else panic("PROGRAM isn't set")
  options = exec.Start {
    env: [
      exec.Variable { name: "ADMIN_NAME", value: "root" },
      exec.Variable { name: "ADMIN_PASSWORD", value: "a long password" },
    ],
    output: :pipe,
    error: :inherit,
    overrides: exec.any_environment(),
  }

  :started(server) = exec.start(program, options) else panic("the server didn't start")
  if Exec.stream(server, :output)?.next() is none { panic("the server didn't start") }
  server
}

data Session is Json { token: Text }
data Receipt is Json { added: Int }
data Adopted is Json { number: Int }
data Report is Json { filed: json.Tree, pending_amendment: json.Tree? }
data Cut is Json { runs: List<Run> }
data Verdict is Json { would_fit: Cut }
data Plans is Json { plans: List<Adopted> }
data Window is Json { twelve_month_kg: Kg }
data Allowance is Json { months: List<Window> }

fn add_boiler(api: web.Client, number: Int, readings: [Reading]) {
  _ = api.request("/boilers/b{number}", web.Request { method: "PUT", body: :json(boiler) })
  batch = json.object().put("readings", readings).finish()
  receipt = api.post_json<Receipt>("/boilers/b{number}/readings", batch)
  if receipt.added != readings.size { panic("readings were dropped") }
}

// A rate for the whole century, and one in its place for each of sixty months.
fn add_usual_rates(api: web.Client, number: Int, first: time.YearMonth) {
  path: Url = "/boilers/b{number}/usual-rates"
  century = `{"from":"2000-01-01T00:00:00Z","until":"2099-12-31T23:00:00Z","kg_per_hour":20}`
  _ = api.post_json<json.Tree>(path, century)
  for month in first.through(first.plus_months(59) else panic("five years is in range")) {
    (from, until) = (month.first_day().start_of_day(), month.last_day().start_of_day() + 24h)
    rate = json.object().put("from", from).put("until", until).put("kg_per_hour", 30)
    _ = api.post_json<json.Tree>(path, rate.finish())
  }
}

// Logs a shutdown for the whole century, with an idle flow that's above every reading's.
fn mothball(api: web.Client, number: Int) {
  cold = boiler.replace(`"potential_flow":100000`, `"potential_flow":10000000,"idle_flow":1000000`)
  _ = api.request("/boilers/b{number}", web.Request { method: "PUT", body: :json(cold) })
  century = `{"from":"2000-01-01T00:00:00Z","until":"2099-12-31T23:00:00Z","reason":"mothballed"}`
  _ = api.post_json<json.Tree>("/boilers/b{number}/shutdowns", century)
}

fn replacement(number: Int, runs: [Run]) -> Text {
  json.object().put("name", "more").put("runs", runs).put("replaces", number).finish()
}

fn plan_count(api: web.Client) -> Int { api.get_json<Plans>("/plans").plans.size }

// On a slow machine, the last of several plans may be told to try again.
fn adopt(api: web.Client, plan: Str) {
  loop {
    _ = api.post_json<Adopted>("/plans", plan) catch error.Error { status: 429, .. } { continue }
    return
  }
}

// Sends ten plans at once, while a monitor reports one hour after another, going back from `hour`.
// Its waits are counted in plans, so the machine's speed doesn't matter.
fn report_amid_plans(api: web.Client, plan: Str, hour: Moment) {
  earlier = plan_count(api)
  _ = tasks.all(
    () => tasks.map_index(10, _ => adopt(api, plan)),
    () => {
      var adopted = earlier, reading = Reading { hour, concentration: 1, flow: 1 }
      while adopted < earlier + 10 {
        _ = tasks.sleep(50ms)
        batch = json.object().put("readings", [reading]).finish()
        _ = api.post_json<Receipt>("/boilers/b0/readings", batch)
        waited_for = plan_count(api) - adopted
        if waited_for > 3 { panic("a monitor waited for {waited_for} plans") }
        adopted += waited_for
        reading.hour -= 1h
      }
    },
  )
}

fn main() {
  url = settings.url("URL") else panic("URL isn't set")
  var api = web.Client { site: web.site(url), timeout: 60s }, server = start()
  token = api.post_json<Session>("/login", `{"name":"root","password":"a long password"}`).token
  api.auth = web.bearer_from_secret(copy token, url)
  _ = api.post_json<json.Tree>("/permits", permit)

  now = Clock.now().round_down(1h)
  readings = List.filled_by(10_000, i => {
    Reading {
      hour: now - 1h - 2h * i,
      concentration: 1 + i * 7_919 % 997,
      flow: 1 + i * 104_729 % 99_991,
    }
  })

  // Ten boilers make a plan slow enough to wait for, and keep this part short.
  for number in 0..10 { add_boiler(api, number, readings) }
  run = Run { boiler: "b0", from: now + 2h, until: "2099-12-31T23:00:00Z", kg_per_hour: 1 }
  small_plan = json.object().put("name", "one").put("runs", [run]).finish()
  report_amid_plans(api, small_plan, now - 30_000h)

  for number in 10..50 { add_boiler(api, number, readings) }
  _ = tasks.map_index(50, number => add_usual_rates(api, number, time.date(now).year_month()))
  plan = json.object().put("name", "all").put("runs", List.filled(1_000, run)).finish()
  if api.post_json<Adopted>("/plans", plan).number != 11 { panic("the plan wasn't adopted") }

  too_much = replacement(11, List.filled(1_000, Run { ..run, kg_per_hour: 100_000 }))
  cut = api.post_json<Verdict>("/plans/test", too_much).would_fit
  if api.post_json<Adopted>("/plans", replacement(11, cut.runs)).number != 12 {
    panic("the cut wasn't adopted")
  }

  month = time.date(now).year_month().plus_months(-1) else panic("there's a month before this one")
  report = api.post_json<Report>("/reports/{month}", `{}`)

  // The report and the readings behind it are really on the disk.
  _ = exec.stop(server, :kill, 0s)
  server = start()
  if api.get_json<Report>("/reports/{month}") != report { panic("the report has changed") }

  for number in 0..50 { mothball(api, number) }
  past = api.get_json<Allowance>("/allowance?from={month}").months[0]
  if past.twelve_month_kg != 0 { panic("a draft ended a shutdown") }

  for number in 0..50 {
    failure = json.object().put("monitor", "flow").put("at", now).put("outcome", "failed")
    _ = api.post_json<json.Tree>("/boilers/b{number}/checks", failure.finish())
  }

  doubted = api.get_json<Allowance>("/allowance?from={month}").months[0]
  if doubted.twelve_month_kg == 0 { panic("a doubted flow kept a boiler off") }
  if exec.stop(server, :term, 30s) is not :exited(0) { panic("the server didn't stop cleanly") }
}
