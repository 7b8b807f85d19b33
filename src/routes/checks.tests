import server/scenarios
import ../scenes { hire, open_plant, send_check, send_readings, with_server }

with scenarios

const midnight = "2027-03-01T00:00:00Z"
const march = "/boilers/b1/hours/2027-03"

test "a failed check invalidates that monitor's earlier readings, unless it's withdrawn" {
  with_server(() => {
    technician = hire(open_plant(midnight), "tom", "technician")
    _ = send_readings(technician, midnight, [100, 100, 100, 100, 100, 100, 10, 10, 100])
    _ = send_check(technician, "concentration", "2027-03-01T06:00:00Z", "passed")
    _ = send_check(technician, "flow", "2027-03-01T07:00:00Z", "passed")
    _ = send_check(technician, "concentration", "2027-03-01T07:40:00Z", "passed")
    expect technician.get(march).json_at("totals.kg") == "7.200"

    expect send_check(technician, "concentration", "2027-03-01T07:15:00Z", "failed")
        .int_at("number")
      == 4
    shown = technician.get(march)
    expect shown.json_at("totals.kg") == "9.000" and shown.int_at("totals.substituted_hours") == 2
    expect shown.int_at("hours.6.concentration.substitution.cause.failed_check") == 4
    expect shown.json_at("hours.6.flow") == `{"level":10000.000,"version":1,"by":"tom"}`

    reason = `{"reason":"that was boiler 2"}`
    expect technician.post("/boilers/b1/checks/4/withdraw", reason).status() == 200
    expect technician.post("/boilers/b1/checks/4/withdraw", reason).status() == 409
    expect technician.get(march).json_at("totals.kg") == "7.200"
    expect technician.get("/boilers/b1/checks").text_at("checks.3.withdrawn.recorded.by") == "tom"
  })
}

test "a pass can't be recorded ahead of time" {
  with_server(() => {
    reply = send_check(open_plant(midnight), "flow", "2027-03-01T10:00:00Z", "passed")
    expect reply.text_at("error") == "in_future"
  })
}

test "a check with a mistyped year is refused" {
  with_server(() => {
    at = each("0027-03-01T07:15:00Z", "0000-01-01T00:00:00+23:59")
    reply = send_check(open_plant(midnight), "flow", at, "failed")
    expect reply.status() == 400 and reply.text_at("field") == "at"
  })
}
