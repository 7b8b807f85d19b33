import server/scenarios
import ../scenes { hire, open_plant, send_readings, send_shutdown, with_server }

with scenarios

const midnight = "2027-03-01T00:00:00Z"
const march = "/boilers/b1/hours/2027-03"

test "a shutdown's hours count for nothing, until it's withdrawn" {
  with_server(() => {
    admin = open_plant(midnight)
    operator = hire(admin, "olga", "operator")
    _ = send_readings(admin, midnight, [100, 100, 100, 100, 0, none, none, none, 300])
    expect send_shutdown(operator, "2027-03-01T04:00:00Z", "2027-03-01T07:00:00Z").status() == 201

    // The shutdown costs no availability, so the hour after it is a short gap.
    shown = operator.get(march)
    expect shown.json_at("hours.4") == `{"status":"off","hour":"2027-03-01T04:00:00Z","shutdown":1}`
    expect shown.json_at("hours.7.kg") == "2.000" and shown.json_at("totals.kg") == "9.000"
    expect shown.int_at("totals.off_hours") == 3

    expect operator.post("/boilers/b1/shutdowns/1/withdraw", `{"reason":"put off"}`).status() == 200
    expect operator.get(march).int_at("totals.substituted_hours") == 4
    expect operator.get("/boilers/b1/shutdowns").text_at("shutdowns.0.withdrawn.reason")
      == "put off"
  })
}

test "a shutdown can't hide emissions, or end before it starts" {
  with_server(() => {
    admin = open_plant(midnight)
    _ = send_readings(admin, midnight, [none, none, 100])
    expect send_shutdown(admin, midnight, midnight).status() == 400
    expect send_shutdown(admin, midnight, "2027-04-01T00:00:00Z").status() == 201

    shown = admin.get(march)
    expect shown.int_at("totals.off_hours") == 2 and shown.int_at("totals.substituted_hours") == 6
  })
}
