import server/scenarios { Reply, TestClient, wait }
import ../scenes {
  add_boiler, add_readings, correct_reading, december_hours, hire, hourly, kg_in, march_1,
  march_hours, new_years_eve, one_hour, plant_measured_in_2026_except, plant_with_no_boilers,
  plant_with_one_measured_hour, plant_with_short_lookbacks, send_check, send_shutdown, steady,
  with_server, with_server_on_january_8,
}

with scenarios

test "each hour has one figure, which says where it came from" {
  with_server(() => {
    admin = plant_with_short_lookbacks(march_1)
    add_readings(admin, hourly(march_1, [100, 100, 100, 100, none, 300, 100, 0, 100]))

    shown = admin.get(march_hours)
    expect shown.int_at("hours.size") == 9
    expect shown.json_at("hours.0")
      == `{"status":"measured","hour":"2027-03-01T00:00:00Z","kg":1.000,`
        + `"concentration":{"level":100.000,"version":1,"by":"root"},`
        + `"flow":{"level":10000.000,"version":1,"by":"root"}}`
    expect shown.json_at("hours.4.concentration")
      == `{"level":200.000,"substitution":{"cause":"no_reading","permit":1,`
        + `"method":"neighbors","availability":80.0,"gap_hours":1,`
        + `"before":{"hour":"2027-03-01T03:00:00Z","level":100.000},`
        + `"after":{"hour":"2027-03-01T05:00:00Z","level":300.000},`
        + `"lookback":{"first":"2027-03-01T00:00:00Z","last":"2027-03-01T03:00:00Z",`
        + `"valid_hours":4}}}`
    expect shown.json_at("hours.4.flow") == `{"level":10000.000,"version":1,"by":"root"}`
    expect shown.text_at("hours.7.concentration.substitution.cause") == "zero_reading"
    expect shown.json_at("totals")
      == `{"kg":14.000,"measured_hours":7,"substituted_hours":2,"substituted_kg":5.000,"off_hours":0}`
  })
}

test "silence counts as it goes on, until a late reading replaces the estimate" {
  with_server(() => {
    admin = plant_with_short_lookbacks("2027-03-01T08:00:00Z")
    expect admin.get(march_hours).json_at("totals.kg") == "100.000"
    wait(1h)
    expect admin.get(march_hours).json_at("totals.kg") == "200.000"
    add_readings(admin, hourly("2027-03-01T08:00:00Z", [100, 100]))
    expect admin.get(march_hours).json_at("totals.kg") == "2.000"
    expect admin.get("/boilers/b1/hours/2027-02").int_at("hours.size") == 0
    expect admin.get("/boilers/b1/hours/2027-04").int_at("hours.size") == 0
    expect admin.get("/boilers/b2/hours/2027-03").status() == 404
  })
}

// 21:00 has only a flow, and 22:00 isn't reported. Then tom types low levels over both.
fn plant_with_typed_gaps() -> TestClient {
  admin = plant_with_one_measured_hour()
  add_readings(admin, one_hour(new_years_eve(21), none, 80_000))
  add_readings(admin, one_hour(new_years_eve(23), 250, 80_000))
  expect admin.get(december_hours).json_at("totals.kg") == "220.000"

  technician = hire(admin, "tom", "technician")
  correct_reading(technician, new_years_eve(21), 1, 70_000)
  correct_reading(technician, new_years_eve(22), 1, 1_000)
  admin
}

test "a correction counts only for a monitor that reports a level above zero, even later" {
  with_server(() => {
    admin = plant_with_typed_gaps()
    shown = admin.get(december_hours)
    expect shown.json_at("totals.kg") == "210.000"
    expect [1, 2].map(i => shown.json_at("hours.{i}.kg")) == ["70.000", "100.000"]
    expect shown.text_at("hours.1.concentration.substitution.cause") == "no_reading"
    expect admin.get("/boilers/b1/readings/2026-12-31T22:00:00Z").int_at("versions.size") == 1

    add_readings(admin, one_hour(new_years_eve(22), 0, 80_000))
    later = admin.get(december_hours)
    expect later.json_at("totals.kg") == "111.000"
    expect later.text_at("hours.2.concentration.substitution.cause") == "zero_reading"
    expect later.json_at("hours.2.flow.level") == "1000.000"
  })
}

test "a measured value says who recorded which version, and that alone amends nothing" {
  with_server(() => {
    admin = plant_with_typed_gaps()
    add_readings(admin, one_hour(new_years_eve(22), 0, 80_000))
    shown = admin.get(december_hours)
    expect shown.json_at("hours.1.flow") == `{"level":70000.000,"version":2,"by":"tom"}`
    expect shown.json_at("hours.2.flow") == `{"level":1000.000,"version":2,"by":"tom"}`

    filed = admin.post("/reports/2026-12", "")
    correct_reading(admin, new_years_eve(20), 250, 80_000)
    expect admin.get(december_hours).int_at("hours.0.flow.version") == 2
    hours = admin.get("/reports/2026-12/boilers/b1")
    expect hours.int_at("filed.0.flow.version") == 1 and hours.int_at("pending.size") == 0
    expect admin.get("/reports/2026-12").body == filed.body
  })
}

// The hour that starts 15 December, among the month's.
const fifteenth = 14 * 24

// Reports high readings for 15 December, and has tom correct each with only a reason. Returns tom.
fn strike_out_a_day(admin: TestClient) -> TestClient {
  add_readings(admin, steady("2026-12-15T00:00:00Z", "2026-12-16T00:00:00Z", 1_000, 100_000))
  expect kg_in(admin, "2026-12") == 16_800
  technician = hire(admin, "tom", "technician")
  for hour in 0..24 {
    path = "/boilers/b1/readings/2026-12-15T{hour.zero_pad(2)}:00:00Z"
    expect technician.put(path, `{"reason":"bad data"}`).status() == 200
  }

  technician
}

fn expect_struck_out(shown: Reply, index: Int, version: Int) {
  for monitor in ["concentration", "flow"] {
    substitution = "hours.{index}.{monitor}.substitution"
    expect shown.text_at("{substitution}.cause") == "corrected"
    expect shown.int_at("{substitution}.version") == version
    expect shown.text_at("{substitution}.by") == "tom"
  }
}

test "readings that are struck out say so, and by whom, even in an hour that's off" {
  with_server_on_january_8(() => {
    admin = plant_measured_in_2026_except("2026-12-15T00:00:00Z", "2026-12-16T00:00:00Z")
    technician = strike_out_a_day(admin)
    struck = admin.get(december_hours)
    expect struck.json_at("totals.kg") == "14880.000"
    for hour in 0..24 { expect_struck_out(struck, fifteenth + hour, 2) }

    zeros = `{"concentration":0,"flow":0,"reason":"bad data"}`
    expect technician.put("/boilers/b1/readings/2026-12-15T00:00:00Z", zeros).status() == 200
    expect_struck_out(admin.get(december_hours), fifteenth, 3)

    expect send_shutdown(admin, "2026-12-15T00:00:00Z", "2026-12-16T00:00:00Z").status() == 201
    off = admin.get(december_hours)
    expect off.json_at("totals.kg") == "14400.000" and off.int_at("totals.off_hours") == 24
    for hour in 0..24 {
      expect off.int_at("hours.{fifteenth + hour}.version") == if hour == 0 { 3 } else { 2 }
      expect off.text_at("hours.{fifteenth + hour}.by") == "tom"
    }

    january = admin.get("/boilers/b1/hours/2027-01")
    expect january.int_at("totals.off_hours") == 180
    expect not january.body.contains(`"version"`) and not january.body.contains(`"by"`)
  })
}

test "a correction is a gap's cause ahead of a failed check, but only for a level that it removed" {
  with_server(() => {
    admin = plant_with_one_measured_hour()
    add_readings(admin, one_hour(new_years_eve(21), none, 80_000))
    expect send_check(admin, "flow", new_years_eve(23), "failed").status() == 201
    correct_reading(admin, new_years_eve(20), 250, 70_000)
    correct_reading(admin, new_years_eve(21), 250, 0)

    shown = admin.get(december_hours)
    expect shown.text_at("hours.1.flow.substitution.cause") == "corrected"
    expect shown.text_at("hours.1.concentration.substitution.cause") == "no_reading"
    expect shown.int_at("hours.0.flow.substitution.cause.failed_check") == 1
    for value in ["hours.0.flow", "hours.1.concentration"] {
      expect not shown.json_at(value).contains("version")
    }
  })
}

// b1 measured 20 kg in each of December's hours before 20:00 on New Year's Eve, and is shut down
// for January.
fn plant_with_four_hours_to_report() -> TestClient {
  admin = plant_with_no_boilers(175_000)
  add_boiler(admin, "b1", "2026-12-01T00:00:00Z", 500)
  add_readings(admin, steady("2026-12-01T00:00:00Z", new_years_eve(20), 250, 80_000))
  expect send_shutdown(admin, new_year, "2027-02-01T00:00:00Z").status() == 201
  admin
}

const new_year = "2027-01-01T00:00:00Z"

// Where December's hours have this hour of New Year's Eve.
fn eve_at(hour: Int) -> Text { "hours.{30 * 24 + hour}" }

// The mass of each of December's last four hours, or "off".
fn last_four(shown: Reply) -> List<Text> {
  [20, 21, 22, 23].map(hour => if shown.text_at("{eve_at(hour)}.status") == "off" {
    "off"
  } else {
    shown.json_at("{eve_at(hour)}.kg")
  })
}

test "the reading that ends a shutdown fills gaps, and striking it out brings the shutdown back" {
  with_server_on_january_8(() => {
    admin = plant_with_four_hours_to_report()
    expect send_shutdown(admin, new_years_eve(20), new_year).status() == 201
    add_readings(admin, one_hour(new_years_eve(21), 250, 40_000))
    add_readings(admin, one_hour(new_years_eve(23), 250, 80_000))
    ended = admin.get(december_hours)
    expect last_four(ended) == ["off", "10.000", "15.000", "20.000"]
    expect ended.json_at("{eve_at(22)}.flow.level") == "60000.000"
    expect ended.text_at("{eve_at(22)}.flow.substitution.method") == "neighbors"

    path = "/boilers/b1/readings/{new_years_eve(21)}"
    expect admin.put(path, `{"reason":"bad data"}`).status() == 200
    struck = admin.get(december_hours)
    expect last_four(struck) == ["off", "off", "off", "20.000"]
    expect struck.int_at("{eve_at(21)}.version") == 2
    for hour in [20, 22] { expect not struck.json_at(eve_at(hour)).contains("version") }
  })
}

test "a cold flow fills gaps until a shutdown is logged over it" {
  with_server_on_january_8(() => {
    admin = plant_with_four_hours_to_report()
    add_readings(admin, one_hour(new_years_eve(20), none, 300))
    add_readings(admin, one_hour(new_years_eve(21), 250, none))
    add_readings(admin, steady(new_years_eve(22), new_year, 250, 80_000))
    shown = admin.get(december_hours)
    expect last_four(shown) == ["0.075", "10.038", "20.000", "20.000"]
    expect shown.json_at("{eve_at(21)}.flow.level") == "40150.000"

    expect send_shutdown(admin, new_years_eve(20), new_years_eve(21)).status() == 201
    expect last_four(admin.get(december_hours)) == ["0.075", "20.000", "20.000", "20.000"]
  })
}

test "a correction that gives one level makes the other a gap" {
  with_server_on_january_8(() => {
    admin = plant_with_four_hours_to_report()
    add_readings(admin, steady(new_years_eve(20), new_year, 250, 80_000))
    path = "/boilers/b1/readings/{new_years_eve(21)}"
    expect admin.put(path, `{"concentration":300,"reason":"drift"}`).status() == 200

    (shown, hour) = (admin.get(december_hours), eve_at(21))
    expect shown.text_at("{hour}.status") == "substituted"
    expect shown.json_at("{hour}.kg") == "24.000"
    expect shown.json_at("{hour}.concentration") == `{"level":300.000,"version":2,"by":"root"}`
    expect shown.json_at("{hour}.flow.level") == "80000.000"
    expect shown.text_at("{hour}.flow.substitution.cause") == "corrected"
    expect shown.int_at("{hour}.flow.substitution.version") == 2
  })
}
