import server/scenarios { TestClient }
import ../scenes {
  add_boiler, add_readings, correct_reading, december_hours, hire, hourly, kg_in, march_1,
  march_hours, new_years_eve, one_hour, plant_measured_in_2026_except, plant_with_no_boilers,
  plant_with_one_measured_hour, plant_with_short_lookbacks, proposal_of, run_of, send_check,
  send_shutdown, set_idle_flow, steady, with_server, with_server_on_january_8,
}
import ../units { Kg, Level }

with scenarios

test "a shutdown's hours count for nothing, until it's withdrawn" {
  with_server(() => {
    admin = plant_with_short_lookbacks(march_1)
    operator = hire(admin, "olga", "operator")
    add_readings(admin, hourly(march_1, [100, 100, 100, 100]))
    add_readings(admin, steady("2027-03-01T04:00:00Z", "2027-03-01T05:00:00Z", 0, 0))
    add_readings(admin, hourly("2027-03-01T07:00:00Z", [none, 300]))
    expect send_shutdown(operator, "2027-03-01T04:00:00Z", "2027-03-01T07:00:00Z").status() == 201

    // The shutdown costs no availability, so the hour after it is a short gap.
    shown = operator.get(march_hours)
    expect shown.json_at("hours.4") == `{"status":"off","hour":"2027-03-01T04:00:00Z","shutdown":1}`
    expect shown.json_at("hours.7.kg") == "2.000" and shown.json_at("totals.kg") == "9.000"
    expect shown.int_at("totals.off_hours") == 3

    expect operator.post("/boilers/b1/shutdowns/1/withdraw", `{"reason":"put off"}`).status() == 200
    expect operator.get(march_hours).int_at("totals.substituted_hours") == 4
    expect operator.get("/boilers/b1/shutdowns").text_at("shutdowns.0.withdrawn.reason")
      == "put off"
  })
}

test "a shutdown can't hide emissions, or end before it starts" {
  with_server(() => {
    admin = plant_with_short_lookbacks(march_1)
    add_readings(admin, hourly("2027-03-01T02:00:00Z", [100]))
    expect send_shutdown(admin, march_1, march_1).status() == 400
    expect send_shutdown(admin, march_1, "2027-04-01T00:00:00Z").status() == 201

    shown = admin.get(march_hours)
    expect shown.int_at("totals.off_hours") == 2 and shown.int_at("totals.substituted_hours") == 6
  })
}

// A plant that's logged as shut down from 21:00, and reports these levels for that hour. At 22:00
// it has a full flow and a zero concentration, which count 80 kg.
fn shut_down_with(concentration: Level?, flow: Level?) -> TestClient {
  admin = plant_with_one_measured_hour()
  expect send_shutdown(admin, new_years_eve(21), "2040-01-01T00:00:00Z").status() == 201
  add_readings(admin, one_hour(new_years_eve(21), concentration, flow))
  add_readings(admin, one_hour(new_years_eve(22), 0, 80_000))
  admin
}

test "in a shutdown, an hour with only a flow counts, unless that's corrected to zero" {
  with_server(() => {
    admin = shut_down_with(none, 80_000)
    shown = admin.get(december_hours)
    expect shown.json_at("totals.kg") == "180.000" and shown.json_at("hours.1.kg") == "80.000"
    expect [0, 1, 2, 3].map(i => shown.text_at("hours.{i}.status"))
      == ["measured", "substituted", "substituted", "off"]
    expect shown.text_at("hours.1.concentration.substitution.cause") == "no_reading"
    expect shown.text_at("hours.1.concentration.substitution.method") == "potential"

    correct_reading(admin, new_years_eve(21), none, 0)  // Only a fan ran.
    corrected = admin.get(december_hours)
    expect corrected.text_at("hours.1.status") == "off"
    expect corrected.json_at("totals.kg") == "100.000"
  })
}

test "in a shutdown, an hour with only a concentration counts" {
  with_server(() => {
    shown = shut_down_with(250, none).get(december_hours)
    expect shown.json_at("totals.kg") == "125.000" and shown.json_at("hours.1.kg") == "25.000"
  })
}

// A plant that measured 20 kg at 18:00 and at 23:00, is logged as shut down in between, and read a
// draft at 19:00.
fn plant_with_overhaul(idle_flow: Level?) -> TestClient {
  admin = plant_with_no_boilers(50_000)
  add_boiler(admin, "b1", new_years_eve(18), idle_flow)
  expect send_shutdown(admin, new_years_eve(19), new_years_eve(23)).status() == 201
  for hour in [18, 23] {
    add_readings(admin, one_hour(new_years_eve(hour), 250, 80_000))
  }

  add_readings(admin, one_hour(new_years_eve(19), 0.4, 300))
  admin
}

test "a draft doesn't end a shutdown, for as long as the boiler has an idle flow" {
  with_server(() => {
    admin = plant_with_overhaul(none)
    expect admin.get("/boilers").json_at("boilers.0.versions.0.idle_flow") == "0.000"
    ended = admin.get(december_hours)
    expect ended.json_at("totals.kg") == "340.001"
    expect ended.int_at("totals.measured_hours") == 3
    expect ended.int_at("totals.substituted_hours") == 3

    set_idle_flow(admin, 500)
    cold = admin.get(december_hours)
    expect cold.json_at("totals.kg") == "40.000"
    for i in 1..=4 {
      expect cold.text_at("hours.{i}.status") == "off" and cold.int_at("hours.{i}.shutdown") == 1
    }

    set_idle_flow(admin, none)
    expect admin.get(december_hours).body == ended.body
  })
}

test "a draft may be exactly the idle flow" {
  with_server(() => {
    admin = plant_with_overhaul(300)
    expect admin.get(december_hours).json_at("totals.kg") == "40.000"
    set_idle_flow(admin, 299.999)
    expect admin.get(december_hours).json_at("totals.kg") == "340.001"
  })
}

test "a flow above the idle flow ends a shutdown, until it's corrected" {
  with_server(() => {
    admin = plant_with_overhaul(500)
    add_readings(admin, one_hour(new_years_eve(21), 250, 500.001))
    shown = admin.get(december_hours)
    expect [1, 2, 3, 4].map(i => shown.text_at("hours.{i}.status"))
      == ["off", "off", "measured", "substituted"]
    expect shown.json_at("hours.3.kg") == "0.126" and shown.json_at("hours.4.kg") == "100.000"
    expect shown.json_at("totals.kg") == "140.126"

    correct_reading(admin, new_years_eve(21), 250, 500)
    expect admin.get(december_hours).json_at("totals.kg") == "40.000"
  })
}

test "a draft counts outside a shutdown" {
  with_server(() => {
    admin = plant_with_overhaul(500)
    expect admin.post("/boilers/b1/shutdowns/1/withdraw", `{"reason":"put off"}`).status() == 200
    shown = admin.get(december_hours)
    expect shown.text_at("hours.1.status") == "measured" and shown.json_at("hours.1.kg") == "0.001"
    expect shown.json_at("totals.kg") == "340.001"
  })
}

test "a draft counts once a reading has ended the shutdown" {
  with_server(() => {
    admin = plant_with_overhaul(500)
    add_readings(admin, one_hour(new_years_eve(20), 250, 80_000))
    add_readings(admin, one_hour(new_years_eve(21), 0.4, 300))
    shown = admin.get(december_hours)
    expect shown.text_at("hours.3.status") == "measured" and shown.json_at("hours.3.kg") == "0.001"
    expect shown.int_at("totals.off_hours") == 1
  })
}

test "a draft with no concentration never counts as zero, and the shutdown goes on" {
  with_server(() => {
    admin = plant_with_overhaul(500)
    add_readings(admin, one_hour(new_years_eve(20), none, 300))
    shown = admin.get(december_hours)
    expect shown.text_at("hours.2.status") == "substituted"
    expect shown.json_at("hours.2.kg") == "0.300" and shown.int_at("totals.off_hours") == 3
  })
}

test "a doubted draft counts, as does a zero concentration with a full flow, and the shutdown goes on" {
  with_server(() => {
    admin = plant_with_overhaul(500)
    add_readings(admin, one_hour(new_years_eve(20), 0, 80_000))
    expect send_check(admin, "flow", new_years_eve(22), "failed").status() == 201
    shown = admin.get(december_hours)
    expect [1, 2, 3, 4].map(i => shown.text_at("hours.{i}.status"))
      == ["substituted", "substituted", "off", "off"]
  })
}

// A plant that's shut down for November, and has no readings yet from then on.
fn plant_with_cold_november() -> TestClient {
  admin = plant_measured_in_2026_except("2026-11-01T00:00:00Z", "2027-01-01T00:00:00Z")
  expect send_shutdown(admin, "2026-11-01T00:00:00Z", "2026-12-01T00:00:00Z").status() == 201
  admin
}

test "a flow that's measured in a shutdown counts for its own hour, and fills no gap" {
  with_server_on_january_8(() => {
    admin = plant_with_cold_november()
    add_readings(admin, steady("2026-11-01T00:00:00Z", "2026-12-01T00:00:00Z", none, 300))
    add_readings(admin, steady("2026-12-01T00:00:00Z", "2027-01-01T00:00:00Z", 250, none))
    expect kg_in(admin, "2026-11") == 54
    expect kg_in(admin, "2026-12") == 14_880

    shown = admin.get(december_hours)
    expect shown.json_at("hours.743.flow.level") == "80000.000"
    expect shown.int_at("hours.743.flow.substitution.method.percentile") == 95
    expect shown.json_at("hours.743.flow.substitution.availability") == "90.7"
    expect shown.text_at("hours.743.flow.substitution.lookback.last") == "2026-10-31T23:00:00Z"

    refused = admin.post("/plans", proposal_of([
      run_of("b1", "2027-01-10T00:00:00Z", "2027-01-31T00:00:00Z", 70),
    ]))
    expect refused.status() == 409 and refused.json_at("tightest.remaining_kg") == "-6254.000"
  })
}

test "nor does a concentration that's measured in a shutdown fill a gap" {
  with_server_on_january_8(() => {
    admin = plant_with_cold_november()
    add_readings(admin, steady("2026-11-01T00:00:00Z", "2026-12-01T00:00:00Z", 0.4, none))
    add_readings(admin, steady("2026-12-01T00:00:00Z", "2027-01-01T00:00:00Z", none, 80_000))
    expect kg_in(admin, "2026-11") == 23.04
    expect kg_in(admin, "2026-12") == 14_880
  })
}

test "a gap at a restart has its neighbor from before the shutdown" {
  with_server_on_january_8(() => {
    (admin, noon) = (plant_with_cold_november(), "2026-12-01T12:00:00Z")
    add_readings(admin, steady("2026-11-30T23:00:00Z", "2026-12-01T00:00:00Z", none, 300))
    add_readings(admin, steady("2026-12-01T00:00:00Z", noon, 250, none))
    add_readings(admin, steady(noon, "2027-01-01T00:00:00Z", 250, 80_000))
    expect kg_in(admin, "2026-11") == 0.075

    shown = admin.get(december_hours)
    expect shown.json_at("totals.substituted_kg") == "240.000"
    for i in 0..12 {
      basis = "hours.{i}.flow.substitution"
      expect shown.text_at("{basis}.method") == "neighbors"
      expect shown.int_at("{basis}.gap_hours") == 12
      expect shown.text_at("{basis}.before.hour") == "2026-10-31T23:00:00Z"
    }
  })
}

const overhaul_starts = "2026-12-05T00:00:00Z"
const overhaul_ends = "2026-12-19T00:00:00Z"

// A plant that's shut down for 336 hours in December, which have no readings yet.
fn plant_with_long_overhaul(idle_flow: Level = 500) -> TestClient {
  admin = plant_measured_in_2026_except(overhaul_starts, overhaul_ends, idle_flow)
  expect send_shutdown(admin, overhaul_starts, overhaul_ends).status() == 201
  admin
}

test "in a shutdown, a zero concentration doesn't hide a flow above the idle flow" {
  with_server_on_january_8(() => {
    (admin, second_hour) = (plant_with_long_overhaul(), "2026-12-05T01:00:00Z")
    add_readings(admin, steady(overhaul_starts, second_hour, 0.4, 300))
    add_readings(admin, steady(second_hour, overhaul_ends, 0, 80_000))
    shown = admin.get(december_hours)
    expect shown.json_at("totals.kg") == "14860.000"
    expect shown.text_at("hours.96.status") == "off"
    expect shown.int_at("totals.substituted_hours") == 335
    expect shown.body.count(`"cause":"zero_reading"`) == 335
  })
}

test "a zero concentration is off only at or below the idle flow, even if that's 0" {
  with_server_on_january_8(() => {
    (idle_flow, flow, kg) = each((0, 80_000, 14_880), (500, 500, 8_160), (0, 0, 8_160))
    admin = plant_with_long_overhaul(Level(idle_flow))
    add_readings(admin, steady(overhaul_starts, overhaul_ends, 0, Level(flow)))
    expect kg_in(admin, "2026-12") == Kg(kg)
  })
}

test "a shutdown goes on after a zero concentration with a high flow" {
  with_server_on_january_8(() => {
    admin = plant_with_long_overhaul()
    add_readings(admin, steady(overhaul_starts, "2026-12-05T01:00:00Z", 0, 80_000))
    expect kg_in(admin, "2026-12") == 8_180
    expect admin.get(december_hours).int_at("totals.off_hours") == 335
  })
}

// The second of these checks puts the overhaul's flows in doubt, and no others.
fn doubt_the_overhauls_flows(admin: TestClient) {
  expect send_check(admin, "flow", overhaul_starts, "passed").status() == 201
  expect send_check(admin, "flow", "2026-12-18T23:30:00Z", "failed").status() == 201
  expect send_check(admin, "flow", overhaul_ends, "passed").status() == 201
}

test "a low flow doesn't make a boiler off while a failed check doubts it" {
  with_server_on_january_8(() => {
    admin = plant_with_long_overhaul()
    add_readings(admin, steady(overhaul_starts, overhaul_ends, 250, Level(each(300, 0))))
    expect kg_in(admin, "2026-12") == 8_160
    doubt_the_overhauls_flows(admin)
    expect kg_in(admin, "2026-12") == 14_880
    expect admin.post("/boilers/b1/checks/2/withdraw", `{"reason":"mistake"}`).status() == 200
    expect kg_in(admin, "2026-12") == 8_160
  })
}

test "a doubted low flow is still off with a zero concentration" {
  with_server_on_january_8(() => {
    admin = plant_with_long_overhaul()
    add_readings(admin, steady(overhaul_starts, overhaul_ends, 0, 300))
    doubt_the_overhauls_flows(admin)
    expect kg_in(admin, "2026-12") == 8_160
  })
}
