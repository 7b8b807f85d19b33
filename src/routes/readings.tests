import tasks
import server/scenarios
import ../scenes {
  hire, hourly, march_1, march_hours, one_hour, plant_with_short_lookbacks, send_readings,
  with_server,
}

with scenarios

test "a monitor can repeat a reading, and only a technician can correct it" {
  with_server(() => {
    admin = plant_with_short_lookbacks(march_1)
    (monitor, technician) = (hire(admin, "logger", "monitor"), hire(admin, "tom", "technician"))
    expect send_readings(monitor, hourly(march_1, [100, 200])).body == `{"added":2,"repeated":0}`
    expect send_readings(monitor, hourly(march_1, [90])).text_at("error") == "already_reported"

    path = "/boilers/b1/readings/{march_1}"
    correction = `{"concentration":90.5,"flow":10000,"reason":"wrong range"}`
    expect monitor.put(path, correction).status() == 403
    expect technician.put(path, `{"concentration":90.5,"flow":10000}`).text_at("field") == "reason"
    expect technician.put(path, correction).int_at("number") == 2
    expect send_readings(monitor, hourly(march_1, [100, 200, 300])).body
      == `{"added":1,"repeated":2}`

    kept = monitor.get(path)
    expect kept.int_at("versions.size") == 2
    expect kept.json_at("versions.0.concentration") == "100.000"
    expect kept.json_at("versions.1.concentration") == "90.500"
    expect kept.text_at("versions.1.recorded.by") == "tom"
  })
}

test "one bad reading refuses its whole batch" {
  with_server(() => {
    admin = plant_with_short_lookbacks(march_1)
    expect send_readings(admin, hourly("2027-02-28T23:00:00Z", [1, 1])).text_at("error")
      == "too_early"
    expect send_readings(admin, hourly("2027-03-01T08:00:00Z", [1, 1])).text_at("error")
      == "not_ended"
    negative = `{"readings":[{"hour":"2027-03-01T07:00:00Z","concentration":1,"flow":10000},`
      + `{"hour":"2027-03-01T08:00:00Z","concentration":-1,"flow":10000}]}`
    expect admin.post("/boilers/b1/readings", negative).status() == 400
    expect send_readings(admin, hourly("2027-03-01T07:00:00Z", [2, 2])).int_at("added") == 2
  })
}

test "of two different readings sent at once for one hour, only one is kept" {
  with_server(() => {
    admin = plant_with_short_lookbacks(march_1)
    statuses = simulate(
      only: [],
      () => tasks.map_index(2, i => send_readings(admin, hourly(march_1, [100 + i])).status()),
    )
    expect statuses.sorted() == [200, 409]
  })
}

test "whatever fails, an acknowledged batch is kept, and no batch is kept in part" {
  with_server(() => {
    admin = plant_with_short_lookbacks(march_1)
    reply = simulate(() => send_readings(admin, hourly(march_1, [1, 2, 3])))
    kept = send_readings(admin, hourly(march_1, [1, 2, 3])).int_at("repeated")
    expect kept == 3 or (kept == 0 and reply.end is not :status(200))
  })
}

test "a monitor's backlog is kept, even if a technician has filled in one of its hours" {
  with_server(() => {
    admin = plant_with_short_lookbacks(march_1)
    path = "/boilers/b1/readings/2027-03-01T01:00:00Z"
    expect admin.put(path, `{"concentration":50,"flow":10000,"reason":"by hand"}`).status() == 200
    expect send_readings(hire(admin, "logger", "monitor"), hourly(march_1, [100, 200, 300])).body
      == `{"added":3,"repeated":0}`

    // The correction counts, and an inspector can see what the monitor read.
    hours = admin.get(march_hours)
    expect [0, 1, 2].map(i => hours.json_at("hours.{i}.kg")) == ["1.000", "0.500", "3.000"]
    expect admin.get(path).json_at("versions.0.concentration") == "200.000"
  })
}

test "a level that's null is the same as one that's left out" {
  with_server(() => {
    admin = plant_with_short_lookbacks(march_1)
    nulls = `{"readings":[{"hour":"2027-03-01T00:00:00Z","concentration":null,"flow":null}]}`
    expect admin.post("/boilers/b1/readings", nulls).int_at("added") == 1
    expect send_readings(admin, one_hour(march_1, none, none)).int_at("repeated") == 1
  })
}
