import tasks
import server/scenarios { TestClient, power_loss, start, wait }
import ../scenes { boiler_from, hire, open_plant, send_check, send_readings, with_server }

with scenarios

const february = "/reports/2027-02"

// A plant that measured 1 kg in each of February's last six hours, and in March's first.
fn plant_with_february(cap_kg: Int = 1_000) -> TestClient {
  admin = open_plant("2027-02-28T18:00:00Z", cap_kg)
  _ = send_readings(admin, "2027-02-28T18:00:00Z", [100, 100, 100, 100, 100, 100, 100])
  admin
}

fn correct(client: TestClient, hour: Int, concentration: Int) {
  body =
    json.object().put("concentration", concentration).put("flow", 10_000).put("reason", "drift")
  expect client.put("/boilers/b1/readings/2027-02-28T{hour}:00:00Z", body.finish()).status() == 200
}

test "a filed report and its hours outlast a correction and a power loss" {
  with_server(() => {
    admin = plant_with_february()
    filed = hire(admin, "meg", "manager").post(february, "")
    expect filed.json_at("filed.emitted_kg") == "6.000"
    hours = admin.get("{february}/boilers/b1").json_at("filed")
    expect hours == admin.get("/boilers/b1/hours/2027-02").json_at("hours")

    correct(admin, 20, 500)
    power_loss()
    start([])
    expect admin.get(february).json_at("filed") == filed.json_at("filed")
    expect admin.get("{february}/boilers/b1").json_at("filed") == hours
  })
}

test "a report says whether the cap was passed" {
  with_server(() => {
    cap_kg = each(5, 6)
    filed = plant_with_february(cap_kg).post(february, "")
    expect filed.json_at("filed.is_over_cap") == "{cap_kg == 5}"
  })
}

test "a month is filed after it ends, and only once even if two try together" {
  with_server(() => {
    admin = plant_with_february()
    expect admin.post("/reports/2027-03", "").text_at("error") == "not_ended"
    expect admin.get(february).status() == 404
    statuses = simulate(only: [], () => tasks.map_index(2, _ => admin.post(february, "").status()))
    expect statuses.sorted() == [201, 409]
  })
}

const reason = `{"reason":"audit"}`

test "a correction shows at once, and each amendment holds what changed since the last filing" {
  with_server(() => {
    admin = plant_with_february()
    expect admin.post("{february}/amendments", reason).status() == 404
    filed = admin.post(february, "")
    expect admin.get(february).body == filed.body
    expect admin.post("{february}/amendments", reason).text_at("error") == "unchanged"

    correct(admin, 20, 500)
    expect admin.get(february).json_at("pending_amendment.change_kg") == "4.000"
    expect admin.get("{february}/boilers/b1").json_at("pending.0.kg") == "5.000"
    expect admin.post("{february}/amendments", reason).json_at("emitted_kg") == "10.000"
    correct(admin, 20, 100)
    expect admin.post("{february}/amendments", reason).json_at("change_kg") == "-4.000"

    power_loss()
    start([])
    (shown, hours) = (admin.get(february), admin.get("{february}/boilers/b1"))
    expect shown.json_at("filed") == filed.json_at("filed")
    expect shown.int_at("amendments.size") == 2 and not shown.contains("pending_amendment")
    expect hours.int_at("filed.size") == 6 and hours.int_at("pending.size") == 0
    expect hours.int_at("amendments.0.hours.size") == 1
    expect [0, 1].map(i => hours.json_at("amendments.{i}.hours.0.kg")) == ["5.000", "1.000"]
  })
}

test "corrections that cancel out still show" {
  with_server(() => {
    admin = plant_with_february()
    _ = admin.post(february, "")
    correct(admin, 20, 150)
    correct(admin, 21, 50)
    shown = admin.get(february)
    expect shown.json_at("pending_amendment.change_kg") == "0.000"
    expect shown.int_at("pending_amendment.changed_hours") == 2
  })
}

test "a check that fails in March amends February" {
  with_server(() => {
    admin = plant_with_february()
    _ = admin.post(february, "")
    _ = send_check(admin, "flow", "2027-02-28T22:00:00Z", "passed")
    _ = send_check(admin, "flow", "2027-03-01T08:00:00Z", "failed")
    expect admin.post("{february}/amendments", reason).int_at("changed_hours") == 2

    // The gap goes on growing, but February's estimates don't move.
    wait(2h)
    expect not admin.get(february).contains("pending_amendment")
  })
}

test "a change to one month amends the twelve-month totals of those after it" {
  with_server(() => {
    admin = plant_with_february()
    for month in ["2026-12", "2027-01", "2027-02"] { _ = admin.post("/reports/{month}", "") }
    _ = admin.put("/boilers/b2", boiler_from("2027-02-01T00:00:00Z"))
    expect admin.post("{february}/amendments", reason).int_at("changed_hours") == 28 * 24
    _ = admin.put("/boilers/b2", boiler_from("2027-01-31T23:00:00Z"))

    listed = admin.get("/reports")
    expect listed.int_at("reports.0.pending_amendment.changed_hours") == 0
    expect listed.json_at("reports.0.pending_amendment.twelve_month_kg") == "67306.000"
    expect listed.json_at("reports.1.pending_amendment.change_kg") == "100.000"
    expect not listed.json_at("reports.2").contains("pending_amendment")
  })
}
