// Helpers for tests that run the real server on a simulated network, disk and clock. A scene starts
// just after 09:00 on 2027-03-01.
import json
import server/scenarios { Reply, TestClient, anonymous, as_user, move_clock }
import ./allowance { Run, Window }
import ./calendar { Hour }
import ./main
import ./permit { Tier }
import ./units { Kg, Level }

pub fn with_server(files: [(Str, [u8])] = [], scene: fn()) {
  scenarios.run(
    main.main,
    settings: ["ADMIN_NAME=root", "ADMIN_PASSWORD=root password"],
    files: files,
    scene,
  )
}

pub fn log_in(name: Str) -> TestClient {
  as_user(name)
    .with_login(anonymous().post("/login", "name={name}&password={name}+password", :form))
}

pub fn account(name: Str, role: Str) -> Text {
  json.object().put("name", name).put("password", "{name} password").put("role", role).finish()
}

pub fn hire(admin: TestClient, name: Str, role: Str) -> TestClient {
  expect admin.post("/accounts", account(name, role)).status() == 201
  log_in(name)
}

// The path that disables the account with this name.
pub fn disabling(admin: TestClient, name: Str) -> Text {
  listed = json.decode<List<Listed>>(admin.get("/accounts").json_at("accounts"))
  found = listed.first_where(each => each.name == name) else panic("there's no such account")
  "/accounts/{found.id}/disable"
}

data Listed is json.Json { id: Text, name: Text }

// At its potential levels, this boiler gives off 100 kg an hour.
pub fn boiler_from(first_hour: Str, idle_flow: Level? = none) -> Text {
  boiler = json.object()
    .put("first_hour", first_hour)
    .put("potential_concentration", 1000)
    .put("potential_flow", 100_000)
  if idle_flow is some(flow) { boiler.put("idle_flow", flow).finish() } else { boiler.finish() }
}

// A permit with short lookbacks, so that a few readings reach each tier.
pub fn permit_of(cap_kg: Int, from: Str? = none) -> Text {
  tiers = [
    Tier { min_availability: 80, short_gap_hours: 2, percentile: 90 },
    Tier { min_availability: 50, short_gap_hours: 0, percentile: 100 },
  ]

  json.object()
    .put("from", from)
    .put("cap_kg", cap_kg)
    .put("availability_hours", 20)
    .put("lookback_hours", 10)
    .put("tiers", tiers)
    .finish()
}

// Sets up a plant whose one boiler, b1, counts from `first_hour`, and returns its admin.
pub fn open_plant(first_hour: Str, cap_kg: Int = 1_000_000) -> TestClient {
  admin = log_in("root")
  expect admin.post("/permits", permit_of(cap_kg)).status() == 201
  expect admin.put("/boilers/b1", boiler_from(first_hour)).status() == 201
  admin
}

// Reports one of b1's hours for each concentration. The flow is 10,000 m³/h, so 100 mg/m³ is 1 kg.
pub fn send_readings(client: TestClient, first_hour: Str, concentrations: [Int?]) -> Reply {
  var hour = hour_at(first_hour), readings = List<Sent>()
  for concentration in concentrations {
    readings.push(Sent { hour, concentration, flow: 10_000 })
    hour += 1
  }

  client.post("/boilers/b1/readings", json.object().put("readings", readings).finish())
}

data Sent is json.Json { hour: Hour, concentration: Int?, flow: Int }

pub fn send_check(client: TestClient, monitor: Str, at: Str, outcome: Str) -> Reply {
  body = json.object().put("monitor", monitor).put("at", at).put("outcome", outcome).finish()
  client.post("/boilers/b1/checks", body)
}

pub fn send_shutdown(client: TestClient, from: Str, until: Str) -> Reply {
  body = json.object().put("from", from).put("until", until).put("reason", "service").finish()
  client.post("/boilers/b1/shutdowns", body)
}

// The start of a day such as "2030-01-31".
pub fn midnight_on(day: Str) -> Text { "{day}T00:00:00Z" }

// Records a usual rate from the start of one day until the start of another.
pub fn send_rate(client: TestClient, boiler: Str, from: Str, until: Str, kg_per_hour: Kg) -> Reply {
  span = json.object().put("from", midnight_on(from)).put("until", midnight_on(until))
  client.post("/boilers/{boiler}/usual-rates", span.put("kg_per_hour", kg_per_hour).finish())
}

// A plan of one run of b1.
pub fn plan_of(from: Str, until: Str, kg_per_hour: Kg) -> Text {
  run = json.object().put("boiler", "b1").put("from", from).put("until", until)
  `{"name":"order 7","runs":[` + run.put("kg_per_hour", kg_per_hour).finish() + "]}"
}

pub const december = "/boilers/b1/hours/2026-12"

pub fn new_years_eve(hour: Int) -> Text { "2026-12-31T{hour}:00:00Z" }

pub fn readme_permit(cap_kg: Int) -> Text {
  `{"cap_kg":`
    + "{cap_kg}"
    + `,"availability_hours":8760,"lookback_hours":720,"tiers":[`
    + `{"min_availability":95,"short_gap_hours":24,"percentile":90},`
    + `{"min_availability":90,"short_gap_hours":8,"percentile":95},`
    + `{"min_availability":80,"short_gap_hours":0,"percentile":100}]}`
}

// A plant with a cap of 200,000 kg, whose boilers b1 and b2 start with 2030. Returns its admin.
pub fn open_2030() -> TestClient {
  admin = log_in("root")
  expect admin.post("/permits", readme_permit(200_000)).status() == 201
  for name in ["b1", "b2"] {
    expect admin.put("/boilers/{name}", boiler_from(midnight_on("2030-01-01"))).status() == 201
  }

  admin
}

// The same, and b1 has a usual rate of 20 for all of 2030.
pub fn open_usual_2030() -> TestClient {
  admin = open_2030()
  expect send_rate(admin, "b1", "2030-01-01", "2031-01-01", 20).status() == 201
  admin
}

// One of the months in a verdict or in `/allowance`.
pub fn month_in(reply: Reply, month: Str) -> Window {
  months = json.decode<List<Window>>(reply.json_at("months"))
  months.first_where(each => "{each.month}" == month) else panic("that month isn't shown")
}

pub fn total_for_2030(client: TestClient) -> Kg {
  month_in(client.get("/allowance?through=2030-12"), "2030-12").twelve_month_kg
}

// A run from the start of one day until the start of another.
pub fn run_of(boiler: Str, from: Str, until: Str, kg_per_hour: Kg) -> Run {
  Run { boiler, from: hour_at(midnight_on(from)), until: hour_at(midnight_on(until)), kg_per_hour }
}

pub fn hour_at(start: Str) -> Hour { Hour.read(start) else panic("that isn't an hour") }

pub fn proposal_of(runs: List<Run>, replaces: Int? = none) -> Text {
  json.encode(Proposal { name: "order 7", runs, replaces })
}

data Proposal is json.Json { name: Text, runs: List<Run>, replaces: Int? }

// A plant with README.md's permit, whose boiler measured 20 kg in its first hour, which is 20:00 on
// New Year's Eve. Returns its admin.
pub fn open_december() -> TestClient {
  admin = log_in("root")
  expect admin.post("/permits", readme_permit(50_000)).status() == 201
  expect admin.put("/boilers/b1", boiler_from(new_years_eve(20))).status() == 201
  report_at(admin, 20, 250, 80_000)
  admin
}

// Reports one of b1's hours on New Year's Eve, for the first time.
pub fn report_at(client: TestClient, hour: Int, concentration: Level?, flow: Level?) {
  reading = json.object().put("hour", new_years_eve(hour)).put("concentration", concentration)
  batch = `{"readings":[` + reading.put("flow", flow).finish() + "]}"
  expect client.post("/boilers/b1/readings", batch).body == `{"added":1,"repeated":0}`
}

pub fn correct_at(client: TestClient, hour: Int, concentration: Level?, flow: Level?) {
  levels = json.object().put("concentration", concentration).put("flow", flow)
  path = "/boilers/b1/readings/{new_years_eve(hour)}"
  expect client.put(path, levels.put("reason", "by hand").finish()).status() == 200
}

// Sends b1, whose first hour is 18:00 on New Year's Eve, with this idle flow.
pub fn set_idle_flow(client: TestClient, idle_flow: Level?) {
  expect client.put("/boilers/b1", boiler_from(new_years_eve(18), idle_flow)).status() == 200
}

// Sets the clock to 12:45 on 2027-01-08, and supplies README.md's permit. Returns the admin.
pub fn open_january(cap_kg: Int) -> TestClient {
  move_clock(scenarios.day * -52 + 3h + 45m)
  admin = log_in("root")
  expect admin.post("/permits", readme_permit(cap_kg)).status() == 201
  admin
}

// The same, with a cap of 175,000 kg. b1 counts from 2026 and is shut down for January 2027. It
// read 250 and 80,000 all year, but has no readings yet from the day `from` until the day `until`.
pub fn open_2026_without(from: Str, until: Str, idle_flow: Level = 500) -> TestClient {
  admin = open_january(175_000)
  expect admin.put("/boilers/b1", boiler_from(midnight_on("2026-01-01"), idle_flow)).status() == 201
  shut_down(admin, "2027-01-01", "2027-02-01")
  report_hours(admin, midnight_on("2026-01-01"), midnight_on(from), 250, 80_000)
  report_hours(admin, midnight_on(until), midnight_on("2027-01-01"), 250, 80_000)
  admin
}

// Logs b1 as shut down from the start of one day until the start of another.
pub fn shut_down(client: TestClient, from: Str, until: Str) {
  expect send_shutdown(client, midnight_on(from), midnight_on(until)).status() == 201
}

// Reports the same levels for each of these hours of b1's.
pub fn report_hours(
  client: TestClient,
  from: Str,
  until: Str,
  concentration: Level?,
  flow: Level?,
) {
  first = hour_at(from)
  readings = List.filled_by(hour_at(until).since(first), i => {
    SentLevels { hour: first.plus(i), concentration, flow }
  })

  batch = json.object().put("readings", readings).finish()
  expect client.post("/boilers/b1/readings", batch).int_at("added") == readings.size
}

data SentLevels is json.Json { hour: Hour, concentration: Level?, flow: Level? }

// What b1 gave off in a month such as "2026-12".
pub fn kg_in(client: TestClient, month: Str) -> Kg {
  json.decode<Kg>(client.get("/boilers/b1/hours/{month}").json_at("totals.kg"))
}
