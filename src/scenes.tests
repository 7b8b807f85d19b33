// Helpers for tests that run the real server on a simulated network, disk and clock. A scene starts
// just after 09:00 on 2027-03-01.
import json
import server/scenarios { TestClient, anonymous, as_user }
import ./main
import ./permit { Tier }

pub fn with_server(scene: fn()) {
  scenarios.run(main.main, settings: ["ADMIN_NAME=root", "ADMIN_PASSWORD=root password"], scene)
}

pub fn log_in(name: Str) -> TestClient {
  as_user(name)
    .with_login(anonymous().post("/login", "name={name}&password={name}+password", :form))
}

pub fn account(name: Str, role: Str) -> Text {
  json.object().put("name", name).put("password", "{name} password").put("role", role).finish()
}

pub fn hire(admin: TestClient, name: Str, role: Str) -> TestClient {
  expect admin.post("/accounts", account(name, role)).status() == 201
  log_in(name)
}

// At its potential levels, this boiler gives off 100 kg an hour.
pub fn boiler_from(first_hour: Str) -> Text {
  json.object()
    .put("first_hour", first_hour)
    .put("potential_concentration", 1000)
    .put("potential_flow", 100_000)
    .finish()
}

// A permit with short lookbacks, so that a few readings reach each tier.
pub fn permit_of(cap_kg: Int, from: Str? = none) -> Text {
  tiers = [
    Tier { min_availability: 80, short_gap_hours: 2, percentile: 90 },
    Tier { min_availability: 50, short_gap_hours: 0, percentile: 100 },
  ]

  json.object()
    .put("from", from)
    .put("cap_kg", cap_kg)
    .put("availability_hours", 20)
    .put("lookback_hours", 10)
    .put("tiers", tiers)
    .finish()
}
