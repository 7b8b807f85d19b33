import server/scenarios { wait }
import ../scenes { open_plant, send_readings, with_server }

with scenarios

const midnight = "2027-03-01T00:00:00Z"
const march = "/boilers/b1/hours/2027-03"

test "each hour has one figure, which says where it came from" {
  with_server(() => {
    admin = open_plant(midnight)
    _ = send_readings(admin, midnight, [100, 100, 100, 100, none, 300, 100, 0, 100])

    shown = admin.get(march)
    expect shown.int_at("hours.size") == 9
    expect shown.json_at("hours.0")
      == `{"status":"measured","hour":"2027-03-01T00:00:00Z","kg":1.000,`
        + `"concentration":{"level":100.000},"flow":{"level":10000.000}}`
    expect shown.json_at("hours.4.concentration")
      == `{"level":200.000,"substitution":{"cause":"no_reading","permit":1,`
        + `"method":"neighbors","availability":80.0,"gap_hours":1,`
        + `"before":{"hour":"2027-03-01T03:00:00Z","level":100.000},`
        + `"after":{"hour":"2027-03-01T05:00:00Z","level":300.000},`
        + `"lookback":{"first":"2027-03-01T00:00:00Z","last":"2027-03-01T03:00:00Z",`
        + `"valid_hours":4}}}`
    expect shown.json_at("hours.4.flow") == `{"level":10000.000}`
    expect shown.text_at("hours.7.concentration.substitution.cause") == "zero_reading"
    expect shown.json_at("totals")
      == `{"kg":14.000,"measured_hours":7,"substituted_hours":2,"substituted_kg":5.000,"off_hours":0}`
  })
}

test "silence counts as it goes on, until a late reading replaces the estimate" {
  with_server(() => {
    admin = open_plant("2027-03-01T08:00:00Z")
    expect admin.get(march).json_at("totals.kg") == "100.000"
    wait(1h)
    expect admin.get(march).json_at("totals.kg") == "200.000"
    _ = send_readings(admin, "2027-03-01T08:00:00Z", [100, 100])
    expect admin.get(march).json_at("totals.kg") == "2.000"
    expect admin.get("/boilers/b1/hours/2027-02").int_at("hours.size") == 0
    expect admin.get("/boilers/b1/hours/2027-04").int_at("hours.size") == 0
    expect admin.get("/boilers/b2/hours/2027-03").status() == 404
  })
}
