import server/scenarios
import ../scenes {
  add_readings, hire, hourly, march_1, march_hours, plant_with_short_lookbacks, send_check,
  with_server,
}

with scenarios

test "a failed check invalidates that monitor's earlier readings, unless it's withdrawn" {
  with_server(() => {
    technician = hire(plant_with_short_lookbacks(march_1), "tom", "technician")
    add_readings(technician, hourly(march_1, [100, 100, 100, 100, 100, 100, 10, 10, 100]))
    _ = send_check(technician, "concentration", "2027-03-01T06:00:00Z", "passed")
    _ = send_check(technician, "flow", "2027-03-01T07:00:00Z", "passed")
    _ = send_check(technician, "concentration", "2027-03-01T07:40:00Z", "passed")
    expect technician.get(march_hours).json_at("totals.kg") == "7.200"

    expect send_check(technician, "concentration", "2027-03-01T07:15:00Z", "failed")
        .int_at("number")
      == 4
    shown = technician.get(march_hours)
    expect shown.json_at("totals.kg") == "9.000" and shown.int_at("totals.substituted_hours") == 2
    expect shown.int_at("hours.6.concentration.substitution.cause.failed_check") == 4
    expect shown.json_at("hours.6.flow") == `{"level":10000.000,"version":1,"by":"tom"}`

    reason = `{"reason":"that was boiler 2"}`
    expect technician.post("/boilers/b1/checks/4/withdraw", reason).status() == 200
    expect technician.post("/boilers/b1/checks/4/withdraw", reason).status() == 409
    expect technician.get(march_hours).json_at("totals.kg") == "7.200"
    expect technician.get("/boilers/b1/checks").text_at("checks.3.withdrawn.recorded.by") == "tom"
  })
}

test "a pass can't be recorded ahead of time" {
  with_server(() => {
    reply =
      send_check(plant_with_short_lookbacks(march_1), "flow", "2027-03-01T10:00:00Z", "passed")
    expect reply.text_at("error") == "in_future"
  })
}

test "a check with a mistyped year is refused" {
  with_server(() => {
    at = each("0027-03-01T07:15:00Z", "0000-01-01T00:00:00+23:59")
    reply = send_check(plant_with_short_lookbacks(march_1), "flow", at, "failed")
    expect reply.status() == 400 and reply.text_at("field") == "at"
  })
}
