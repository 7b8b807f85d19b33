import server/scenarios { TestClient }
import ../scenes {
  correct_at, december, hire, new_years_eve, open_december, open_plant, report_at, send_readings,
  send_shutdown, with_server,
}

with scenarios

const midnight = "2027-03-01T00:00:00Z"
const march = "/boilers/b1/hours/2027-03"

test "a shutdown's hours count for nothing, until it's withdrawn" {
  with_server(() => {
    admin = open_plant(midnight)
    operator = hire(admin, "olga", "operator")
    _ = send_readings(admin, midnight, [100, 100, 100, 100, 0])
    _ = send_readings(admin, "2027-03-01T07:00:00Z", [none, 300])
    expect send_shutdown(operator, "2027-03-01T04:00:00Z", "2027-03-01T07:00:00Z").status() == 201

    // The shutdown costs no availability, so the hour after it is a short gap.
    shown = operator.get(march)
    expect shown.json_at("hours.4") == `{"status":"off","hour":"2027-03-01T04:00:00Z","shutdown":1}`
    expect shown.json_at("hours.7.kg") == "2.000" and shown.json_at("totals.kg") == "9.000"
    expect shown.int_at("totals.off_hours") == 3

    expect operator.post("/boilers/b1/shutdowns/1/withdraw", `{"reason":"put off"}`).status() == 200
    expect operator.get(march).int_at("totals.substituted_hours") == 4
    expect operator.get("/boilers/b1/shutdowns").text_at("shutdowns.0.withdrawn.reason")
      == "put off"
  })
}

test "a shutdown can't hide emissions, or end before it starts" {
  with_server(() => {
    admin = open_plant(midnight)
    _ = send_readings(admin, "2027-03-01T02:00:00Z", [100])
    expect send_shutdown(admin, midnight, midnight).status() == 400
    expect send_shutdown(admin, midnight, "2027-04-01T00:00:00Z").status() == 201

    shown = admin.get(march)
    expect shown.int_at("totals.off_hours") == 2 and shown.int_at("totals.substituted_hours") == 6
  })
}

// A plant that's logged as shut down from 21:00, and reports these levels for that hour.
fn shut_down_with(concentration: Int?, flow: Int?) -> TestClient {
  admin = open_december()
  expect send_shutdown(admin, new_years_eve(21), "2040-01-01T00:00:00Z").status() == 201
  report_at(admin, 21, concentration, flow)
  report_at(admin, 22, 0, 80_000)
  admin
}

test "in a shutdown, an hour with only a flow counts, unless that's corrected to zero" {
  with_server(() => {
    admin = shut_down_with(none, 80_000)
    shown = admin.get(december)
    expect shown.json_at("totals.kg") == "100.000" and shown.json_at("hours.1.kg") == "80.000"
    expect [0, 1, 2, 3].map(i => shown.text_at("hours.{i}.status"))
      == ["measured", "substituted", "off", "off"]
    expect shown.text_at("hours.1.concentration.substitution.cause") == "no_reading"
    expect shown.text_at("hours.1.concentration.substitution.method") == "potential"

    correct_at(admin, 21, none, 0)  // Only a fan ran.
    corrected = admin.get(december)
    expect corrected.text_at("hours.1.status") == "off"
    expect corrected.json_at("totals.kg") == "20.000"
  })
}

test "in a shutdown, an hour with only a concentration counts" {
  with_server(() => {
    shown = shut_down_with(250, none).get(december)
    expect shown.json_at("totals.kg") == "45.000" and shown.json_at("hours.1.kg") == "25.000"
  })
}
