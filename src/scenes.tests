// Helpers for tests that run the real server on a simulated network, disk and clock.
//
// Every time is a timestamp, as the API takes it. A helper that's named `send_…` returns the reply,
// and any other that makes a request expects it to succeed. Unless one takes a boiler's name, it's
// about b1.
import json
import server/scenarios { Reply, TestClient, anonymous, as_user, move_clock }
import ./allowance { Run, Window }
import ./calendar { Hour }
import ./main
import ./permit { Tier }
import ./units { Kg, Level }

// Scenes

// The scene starts just after 09:00 on 2027-03-01.
pub fn with_server(files: [(Str, [u8])] = [], scene: fn()) {
  scenarios.run(
    main.main,
    settings: ["ADMIN_NAME=root", "ADMIN_PASSWORD=root password"],
    files: files,
    scene,
  )
}

// The scene starts just after 12:45 on 2027-01-08.
pub fn with_server_on_january_8(scene: fn()) {
  with_server(() => {
    move_clock(scenarios.day * -52 + 3h + 45m)
    scene()
  })
}

// Times

pub const march_1 = "2027-03-01T00:00:00Z"

// The timestamp of an hour on 2026-12-31.
pub fn new_years_eve(hour: Int) -> Text { "2026-12-31T{hour.zero_pad(2)}:00:00Z" }

pub fn hour_at(start: Str) -> Hour { Hour.read(start) else panic("that isn't an hour") }

// Accounts

pub fn log_in(name: Str) -> TestClient {
  as_user(name)
    .with_login(anonymous().post("/login", "name={name}&password={name}+password", :form))
}

pub fn account(name: Str, role: Str) -> Text {
  json.object().put("name", name).put("password", "{name} password").put("role", role).finish()
}

pub fn hire(admin: TestClient, name: Str, role: Str) -> TestClient {
  expect admin.post("/accounts", account(name, role)).status() == 201
  log_in(name)
}

// The path that disables the account with this name.
pub fn disabling(admin: TestClient, name: Str) -> Text {
  listed = json.decode<List<Listed>>(admin.get("/accounts").json_at("accounts"))
  found = listed.first_where(each => each.name == name) else panic("there's no such account")
  "/accounts/{found.id}/disable"
}

data Listed is json.Json { id: Text, name: Text }

// Permits and boilers

// A permit with short lookbacks, so that a few readings reach each tier.
pub fn permit_of(cap_kg: Int, from: Str? = none) -> Text {
  tiers = [
    Tier { min_availability: 80, short_gap_hours: 2, percentile: 90 },
    Tier { min_availability: 50, short_gap_hours: 0, percentile: 100 },
  ]

  json.object()
    .put("from", from)
    .put("cap_kg", cap_kg)
    .put("availability_hours", 20)
    .put("lookback_hours", 10)
    .put("tiers", tiers)
    .finish()
}

fn readme_permit(cap_kg: Int) -> Text {
  `{"cap_kg":`
    + "{cap_kg}"
    + `,"availability_hours":8760,"lookback_hours":720,"tiers":[`
    + `{"min_availability":95,"short_gap_hours":24,"percentile":90},`
    + `{"min_availability":90,"short_gap_hours":8,"percentile":95},`
    + `{"min_availability":80,"short_gap_hours":0,"percentile":100}]}`
}

// At its potential levels, this boiler gives off 100 kg an hour.
pub fn boiler_from(first_hour: Str, idle_flow: Level? = none) -> Text {
  boiler = json.object()
    .put("first_hour", first_hour)
    .put("potential_concentration", 1000)
    .put("potential_flow", 100_000)
  if idle_flow is some(flow) { boiler.put("idle_flow", flow).finish() } else { boiler.finish() }
}

pub fn add_boiler(client: TestClient, boiler: Str, first_hour: Str, idle_flow: Level? = none) {
  expect client.put("/boilers/{boiler}", boiler_from(first_hour, idle_flow)).status() == 201
}

// Sends b1 again, with this idle flow and the first hour that it has now.
pub fn set_idle_flow(client: TestClient, idle_flow: Level?) {
  listed = client.get("/boilers")
  expect listed.text_at("boilers.0.name") == "b1"
  last = listed.int_at("boilers.0.versions.size") - 1
  first_hour = listed.text_at("boilers.0.versions.{last}.first_hour")
  expect client.put("/boilers/b1", boiler_from(first_hour, idle_flow)).status() == 200
}

// Readings

pub data Sent is json.Json { hour: Hour, concentration: Level?, flow: Level? }

pub fn one_hour(hour: Str, concentration: Level?, flow: Level?) -> List<Sent> {
  [Sent { hour: hour_at(hour), concentration, flow }]
}

// The same levels in each of these hours.
pub fn steady(from: Str, until: Str, concentration: Level?, flow: Level?) -> List<Sent> {
  first = hour_at(from)
  List.filled_by(hour_at(until).since(first), i => Sent {
    hour: first.plus(i),
    concentration,
    flow,
  })
}

// One hour for each concentration. The flow is 10,000 m³/h, so 100 mg/m³ is 1 kg.
pub fn hourly(from: Str, concentrations: [Int?]) -> List<Sent> {
  List.filled_by(concentrations.size, i => Sent {
    hour: hour_at(from).plus(i),
    concentration: concentrations[i].map(level => Level(level)),
    flow: 10_000,
  })
}

pub fn send_readings(client: TestClient, readings: [Sent]) -> Reply {
  client.post("/boilers/b1/readings", json.object().put("readings", readings).finish())
}

// None of these hours may have been reported before.
pub fn add_readings(client: TestClient, readings: [Sent]) {
  receipt = json.object().put("added", readings.size).put("repeated", 0).finish()
  expect send_readings(client, readings).body == receipt
}

pub fn correct_reading(client: TestClient, hour: Str, concentration: Level?, flow: Level?) {
  levels = json.object().put("concentration", concentration).put("flow", flow)
  body = levels.put("reason", "by hand").finish()
  expect client.put("/boilers/b1/readings/{hour}", body).status() == 200
}

// Checks, shutdowns and usual rates

pub fn send_check(client: TestClient, monitor: Str, at: Str, outcome: Str) -> Reply {
  body = json.object().put("monitor", monitor).put("at", at).put("outcome", outcome).finish()
  client.post("/boilers/b1/checks", body)
}

pub fn send_shutdown(client: TestClient, from: Str, until: Str) -> Reply {
  body = json.object().put("from", from).put("until", until).put("reason", "service").finish()
  client.post("/boilers/b1/shutdowns", body)
}

pub fn send_rate(client: TestClient, boiler: Str, from: Str, until: Str, kg_per_hour: Kg) -> Reply {
  body = json.object().put("from", from).put("until", until).put("kg_per_hour", kg_per_hour)
  client.post("/boilers/{boiler}/usual-rates", body.finish())
}

// Plans

pub fn run_of(boiler: Str, from: Str, until: Str, kg_per_hour: Kg) -> Run {
  Run { boiler, from: hour_at(from), until: hour_at(until), kg_per_hour }
}

pub fn proposal_of(runs: List<Run>, replaces: Int? = none) -> Text {
  json.encode(Proposal { name: "order 7", runs, replaces })
}

data Proposal is json.Json { name: Text, runs: List<Run>, replaces: Int? }

// Figures and totals

pub const december_hours = "/boilers/b1/hours/2026-12"
pub const march_hours = "/boilers/b1/hours/2027-03"

// What b1 gave off in a month such as "2026-12".
pub fn kg_in(client: TestClient, month: Str) -> Kg {
  json.decode<Kg>(client.get("/boilers/b1/hours/{month}").json_at("totals.kg"))
}

// One of the months in a verdict or in `/allowance`.
pub fn month_in(reply: Reply, month: Str) -> Window {
  months = json.decode<List<Window>>(reply.json_at("months"))
  months.first_where(each => "{each.month}" == month) else panic("that month isn't shown")
}

pub fn total_for_2030(client: TestClient) -> Kg {
  month_in(client.get("/allowance?through=2030-12"), "2030-12").twelve_month_kg
}

// Plants. Each returns its admin, and all but the first have README.md's permit.

// Its one boiler counts from `first_hour`, and has no readings.
pub fn plant_with_short_lookbacks(first_hour: Str, cap_kg: Int = 1_000_000) -> TestClient {
  admin = log_in("root")
  expect admin.post("/permits", permit_of(cap_kg)).status() == 201
  add_boiler(admin, "b1", first_hour)
  admin
}

pub fn plant_with_no_boilers(cap_kg: Int) -> TestClient {
  admin = log_in("root")
  expect admin.post("/permits", readme_permit(cap_kg)).status() == 201
  admin
}

// The cap is 50,000 kg. b1 measured 20 kg in its first hour, which is 20:00 on New Year's Eve.
pub fn plant_with_one_measured_hour() -> TestClient {
  admin = plant_with_no_boilers(50_000)
  add_boiler(admin, "b1", new_years_eve(20))
  add_readings(admin, one_hour(new_years_eve(20), 250, 80_000))
  admin
}

// The cap is 175,000 kg. b1 measured 20 kg in each hour of 2026, apart from these, which have no
// readings yet. It's shut down for January 2027, so this is for `with_server_on_january_8`.
pub fn plant_measured_in_2026_except(from: Str, until: Str, idle_flow: Level = 500) -> TestClient {
  (start, end) = ("2026-01-01T00:00:00Z", "2027-01-01T00:00:00Z")
  admin = plant_with_no_boilers(175_000)
  add_boiler(admin, "b1", start, idle_flow)
  expect send_shutdown(admin, end, "2027-02-01T00:00:00Z").status() == 201
  add_readings(admin, steady(start, from, 250, 80_000))
  add_readings(admin, steady(until, end, 250, 80_000))
  admin
}

// The cap is 200,000 kg, and its boilers are b1 and b2.
pub fn plant_starting_in_2030() -> TestClient {
  admin = plant_with_no_boilers(200_000)
  for boiler in ["b1", "b2"] { add_boiler(admin, boiler, "2030-01-01T00:00:00Z") }
  admin
}

// The same, and b1 has a usual rate of 20 for all of 2030.
pub fn plant_with_usual_rate_in_2030() -> TestClient {
  admin = plant_starting_in_2030()
  expect send_rate(admin, "b1", "2030-01-01T00:00:00Z", "2031-01-01T00:00:00Z", 20).status() == 201
  admin
}
