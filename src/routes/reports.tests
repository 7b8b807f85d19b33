import tasks
import server/scenarios { TestClient, power_loss, start }
import ../scenes { hire, open_plant, send_readings, with_server }

with scenarios

const february = "/reports/2027-02"

// A plant that measured 1 kg in each of February's last six hours, and in March's first.
fn plant_with_february(cap_kg: Int = 1_000) -> TestClient {
  admin = open_plant("2027-02-28T18:00:00Z", cap_kg)
  _ = send_readings(admin, "2027-02-28T18:00:00Z", [100, 100, 100, 100, 100, 100, 100])
  admin
}

fn correct(client: TestClient, hour: Int, concentration: Int) {
  body =
    json.object().put("concentration", concentration).put("flow", 10_000).put("reason", "drift")
  expect client.put("/boilers/b1/readings/2027-02-28T{hour}:00:00Z", body.finish()).status() == 200
}

test "a filed report and its hours outlast a correction and a power loss" {
  with_server(() => {
    admin = plant_with_february()
    filed = hire(admin, "meg", "manager").post(february, "")
    expect filed.json_at("filed.emitted_kg") == "6.000"
    hours = admin.get("{february}/boilers/b1").json_at("filed")
    expect hours == admin.get("/boilers/b1/hours/2027-02").json_at("hours")

    correct(admin, 20, 500)
    power_loss()
    start([])
    expect admin.get(february).json_at("filed") == filed.json_at("filed")
    expect admin.get("{february}/boilers/b1").json_at("filed") == hours
  })
}

test "a report says whether the cap was passed" {
  with_server(() => {
    cap_kg = each(5, 6)
    filed = plant_with_february(cap_kg).post(february, "")
    expect filed.json_at("filed.is_over_cap") == "{cap_kg == 5}"
  })
}

test "a month is filed after it ends, and only once even if two try together" {
  with_server(() => {
    admin = plant_with_february()
    expect admin.post("/reports/2027-03", "").text_at("error") == "not_ended"
    expect admin.get(february).status() == 404
    statuses = simulate(only: [], () => tasks.map_index(2, _ => admin.post(february, "").status()))
    expect statuses.sorted() == [201, 409]
  })
}
