import server/scenarios { TestClient }
import ../scenes {
  add_boiler, add_readings, boiler_from, hire, month_in, plant_with_no_boilers,
  plant_with_short_lookbacks, plant_with_usual_rate_in_2030, proposal_of, run_of, send_check,
  send_rate, send_shutdown, steady, total_for_2030, with_server, with_server_on_january_8,
}
import ../units { Kg, Level }

with scenarios

const reason = `{"reason":"mistake"}`

test "each boiler's usual rates are numbered and listed, and stay on file once withdrawn" {
  with_server(() => {
    admin = plant_with_short_lookbacks("2027-03-01T09:00:00Z")
    _ = admin.put("/boilers/b2", boiler_from("2027-03-01T09:00:00Z"))
    operator = hire(admin, "olga", "operator")
    numbers = ["b1", "b2", "b1"].map(boiler => {
      send_rate(operator, boiler, "2020-01-01T00:00:00Z", "2031-01-01T00:00:00Z", 20)
        .int_at("number")
    })

    expect numbers == [1, 1, 2]

    expect operator.post("/boilers/b1/usual-rates/1/withdraw", reason).status() == 200
    expect operator.post("/boilers/b1/usual-rates/1/withdraw", reason).text_at("error")
      == "already_withdrawn"
    expect operator.post("/boilers/b1/usual-rates/3/withdraw", reason).status() == 404

    listed = admin.get("/boilers/b1/usual-rates")
    expect listed.int_at("usual_rates.size") == 2
    expect listed.text_at("usual_rates.0.withdrawn.reason") == "mistake"
    expect listed.json_at("usual_rates.1.kg_per_hour") == "20.000"
    expect listed.text_at("usual_rates.1.recorded.by") == "olga"
  })
}

test "a usual rate has a run's form and range, and a boiler that's registered" {
  with_server(() => {
    admin = plant_with_short_lookbacks("2027-03-01T09:00:00Z")
    statuses = [Kg(0), 0.001, 100_000_000, 100_000_000.001].map(kg => {
      send_rate(admin, "b1", "2030-01-01T00:00:00Z", "2031-01-01T00:00:00Z", kg).status()
    })

    expect statuses == [400, 201, 201, 400]
    expect send_rate(admin, "b1", "2030-01-01T00:00:00Z", "2030-01-01T00:00:00Z", 20).status()
      == 400
    expect send_rate(admin, "b2", "2030-01-01T00:00:00Z", "2031-01-01T00:00:00Z", 20).status()
      == 404
    expect admin.get("/boilers/b2/usual-rates").status() == 404
  })
}

test "a plan is judged on top of the usual running, and takes the place of its own hours" {
  with_server(() => {
    admin = plant_with_usual_rate_in_2030()
    shown = admin.get("/allowance")
    expect shown.text_at("months.{shown.int_at("months.size") - 1}.month") == "2031-11"
    expect month_in(shown, "2030-01").usual_kg == 14_880 and total_for_2030(admin) == 175_200

    refused = admin.post("/plans", proposal_of([
      run_of("b1", "2030-10-01T00:00:00Z", "2030-11-01T00:00:00Z", 100),
    ]))
    expect refused.status() == 409 and refused.json_at("tightest.remaining_kg") == "-34720.000"
    october = month_in(refused, "2030-10")
    expect october.planned_kg == 74_400 and october.usual_kg == 0
  })
}

test "a boiler's runs add up, and count in place of its usual rate even if they're less" {
  with_server(() => {
    runs = [("b1", Kg(5)), ("b1", Kg(7)), ("b2", Kg(3))].map(((boiler, kg)) => {
      run_of(boiler, "2030-03-01T00:00:00Z", "2030-03-02T00:00:00Z", kg)
    })

    verdict = plant_with_usual_rate_in_2030().post("/plans/test", proposal_of(runs))
    march = month_in(verdict, "2030-03")
    expect verdict.json_at("fits") == "true" and not verdict.contains("would_fit")
    expect march.planned_kg == 360 and march.usual_kg == 14_400
    expect month_in(verdict, "2030-12").twelve_month_kg == 175_080
  })
}

test "a usual rate doesn't count in a shutdown, where a run does, or before the first hour" {
  with_server(() => {
    admin = plant_with_usual_rate_in_2030()
    _ = send_shutdown(admin, "2030-06-01T00:00:00Z", "2030-07-01T00:00:00Z")
    expect total_for_2030(admin) == 160_800
    expect admin.post("/plans", proposal_of([
      run_of("b1", "2030-06-10T00:00:00Z", "2030-06-11T00:00:00Z", 5),
    ])).status() == 201
    expect total_for_2030(admin) == 160_920
    _ = admin.post("/boilers/b1/shutdowns/1/withdraw", reason)
    expect total_for_2030(admin) == 174_840

    _ = send_rate(admin, "b2", "2029-12-01T00:00:00Z", "2030-01-02T00:00:00Z", 1)
    expect month_in(admin.get("/allowance"), "2029-12").usual_kg == 0
    expect total_for_2030(admin) == 174_864
  })
}

test "the last usual rate applies, and neither it nor a withdrawal is refused over the cap" {
  with_server(() => {
    admin = plant_with_usual_rate_in_2030()
    _ = send_rate(admin, "b1", "2030-12-01T00:00:00Z", "2031-01-01T00:00:00Z", 30)
    expect total_for_2030(admin) == 182_640
    expect send_rate(admin, "b1", "2030-01-01T00:00:00Z", "2031-01-01T00:00:00Z", 25).status()
      == 201
    expect total_for_2030(admin) == 219_000

    refused = admin.post("/plans", proposal_of([
      run_of("b1", "2030-07-01T00:00:00Z", "2030-07-01T01:00:00Z", 1),
    ]))
    expect refused.text_at("error") == "over_cap" and not refused.contains("would_fit")
    expect admin.post("/plans", proposal_of([
      run_of("b1", "2030-07-01T00:00:00Z", "2030-09-01T00:00:00Z", 10),
    ])).status() == 201
    expect total_for_2030(admin) == 196_680

    expect admin.post("/plans/1/withdraw", reason).status() == 200
    expect total_for_2030(admin) == 219_000
    expect admin.post("/boilers/b1/usual-rates/3/withdraw", reason).status() == 200
    expect total_for_2030(admin) == 182_640
  })
}

test "a reading that ends a shutdown brings back the usual rate" {
  with_server(() => {
    admin = plant_with_no_boilers(200_000)
    _ = admin.put("/boilers/b1", boiler_from("2027-03-01T07:00:00Z"))
    _ = send_shutdown(admin, "2027-03-01T07:00:00Z", "2027-04-01T00:00:00Z")
    _ = send_rate(admin, "b1", "2027-03-01T00:00:00Z", "2027-04-01T00:00:00Z", 20)
    off = month_in(admin.get("/allowance"), "2027-03")
    expect off.emitted_kg == 0 and off.usual_kg == 0

    reading = `{"hour":"2027-03-01T08:00:00Z","concentration":250,"flow":80000}`
    _ = admin.post("/boilers/b1/readings", `{"readings":[` + reading + "]}")
    march = month_in(admin.get("/allowance"), "2027-03")
    expect march.emitted_kg == 20 and march.usual_kg == 14_700 and march.twelve_month_kg == 14_720
  })
}

test "a usual rate that passes the cap long after a plan refuses it, until it's withdrawn" {
  with_server(() => {
    admin = plant_with_usual_rate_in_2030()
    _ = send_rate(admin, "b2", "2098-01-01T00:00:00Z", "2099-01-01T00:00:00Z", 25)
    plan = proposal_of([run_of("b1", "2030-03-01T00:00:00Z", "2030-03-02T00:00:00Z", 1)])
    expect admin.post("/plans", plan).text_at("tightest.month") == "2098-12"

    _ = admin.post("/boilers/b2/usual-rates/1/withdraw", reason)
    expect not admin.get("/allowance").contains("2031-12")
    expect admin.post("/plans", plan).status() == 201
  })
}

test "a draft brings back the usual rate only if it's above the idle flow" {
  with_server(() => {
    (admin, first_hour) = (plant_with_no_boilers(50_000), "2027-03-01T07:00:00Z")
    _ = admin.put("/boilers/b1", boiler_from(first_hour, 500))
    _ = send_shutdown(admin, first_hour, "2027-04-01T00:00:00Z")
    _ = send_rate(admin, "b1", "2027-03-01T00:00:00Z", "2027-04-01T00:00:00Z", 20)
    reading = `{"hour":"2027-03-01T08:00:00Z","concentration":0.4,"flow":300}`
    _ = admin.post("/boilers/b1/readings", `{"readings":[` + reading + "]}")
    cold = month_in(admin.get("/allowance"), "2027-03")
    expect cold.emitted_kg == 0 and cold.usual_kg == 0

    _ = admin.put("/boilers/b1", boiler_from(first_hour))
    ended = month_in(admin.get("/allowance"), "2027-03")
    expect ended.emitted_kg == 0.001 and ended.usual_kg == 14_700
  })
}

const january_8 = "2027-01-08T12:00:00Z"

// b1 ran through November, is shut down from then until 2028, and has a usual rate of 20 until May.
// Each of January's hours so far has these levels. b2 starts with February.
fn plant_with_restart(concentration: Level?, flow: Level?) -> TestClient {
  admin = plant_with_no_boilers(100_000)
  add_boiler(admin, "b1", "2026-11-01T00:00:00Z", 500)
  add_boiler(admin, "b2", "2027-02-01T00:00:00Z")
  expect send_shutdown(admin, "2026-12-01T00:00:00Z", "2028-01-01T00:00:00Z").status() == 201
  expect send_rate(admin, "b1", "2026-11-01T00:00:00Z", "2027-05-01T00:00:00Z", 20).status() == 201
  add_readings(admin, steady("2026-11-01T00:00:00Z", "2026-12-01T00:00:00Z", 250, 80_000))
  add_readings(admin, steady("2027-01-01T00:00:00Z", january_8, concentration, flow))
  admin
}

fn february_plan() -> Text {
  proposal_of([run_of("b2", "2027-02-01T00:00:00Z", "2027-03-01T00:00:00Z", 100)])
}

fn left_by_february_plan(admin: TestClient) -> Text {
  admin.post("/plans/test", february_plan()).json_at("tightest.remaining_kg")
}

test "a restart with one monitor dead brings back the usual rate, until a new shutdown" {
  with_server_on_january_8(() => {
    admin = if each(true, false) {
      plant_with_restart(none, 80_000)
    } else {
      plant_with_restart(250, none)
    }

    january = month_in(admin.get("/allowance"), "2027-01")
    expect january.emitted_kg == 3_600 and january.usual_kg == 11_280
    expect admin.post("/plans", february_plan()).status() == 409
    expect left_by_february_plan(admin) == "-39200.000"

    expect send_shutdown(admin, january_8, "2028-01-01T00:00:00Z").status() == 201
    expect left_by_february_plan(admin) == "14800.000"
  })
}

test "a draft with no concentration brings back the usual rate only once its flow is doubted" {
  with_server_on_january_8(() => {
    admin = plant_with_restart(none, 300)
    expect left_by_february_plan(admin) == "18386.500"
    expect send_check(admin, "flow", january_8, "failed").status() == 201
    expect month_in(admin.get("/allowance"), "2027-01").usual_kg == 11_280
  })
}
