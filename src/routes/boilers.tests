import server/scenarios { kill, start }
import ../scenes { boiler_from, hire, log_in, with_server }

with scenarios

test "a boiler can be corrected, but not so that it drops hours" {
  with_server(() => {
    manager = hire(log_in("root"), "meg", "manager")
    expect manager.put("/boilers/b1", boiler_from("2027-02-01T00:00:00Z")).status() == 201
    expect manager.put("/boilers/b1", boiler_from("2027-01-01T00:00:00Z")).status() == 200
    expect manager.put("/boilers/b1", boiler_from("2027-01-01T01:00:00Z")).text_at("error")
      == "drops_hours"
    expect manager.put("/boilers/b2", boiler_from("0207-01-01T00:00:00Z")).status() == 400

    kill()
    start([])
    listed = manager.get("/boilers")
    expect listed.int_at("boilers.size") == 1 and listed.int_at("boilers.0.versions.size") == 2
    expect listed.text_at("boilers.0.versions.1.first_hour") == "2027-01-01T00:00:00Z"
    expect listed.text_at("boilers.0.versions.1.recorded.by") == "meg"
  })
}

test "a plant with 50 boilers can correct one, but not add another" {
  with_server(() => {
    (admin, boiler) = (log_in("root"), boiler_from("2027-02-01T00:00:00Z"))
    for number in 1..=50 {
      expect admin.put("/boilers/b{number}", boiler).status() == 201
    }

    expect admin.put("/boilers/b51", boiler).text_at("error") == "too_many"
    expect admin.put("/boilers/b50", boiler).status() == 200
  })
}

test "each version of a boiler shows its idle flow, which is 0 if it's left out" {
  with_server(() => {
    (admin, first_hour) = (log_in("root"), "2027-02-01T00:00:00Z")
    expect admin.put("/boilers/b1", boiler_from(first_hour)).json_at("idle_flow") == "0.000"
    expect admin.put("/boilers/b1", boiler_from(first_hour, 500.125)).json_at("idle_flow")
      == "500.125"
    expect admin.put("/boilers/b1", boiler_from(first_hour)).json_at("idle_flow") == "0.000"

    kill()
    start([])
    listed = admin.get("/boilers")
    expect [0, 1, 2].map(i => listed.json_at("boilers.0.versions.{i}.idle_flow"))
      == ["0.000", "500.125", "0.000"]
  })
}

fn with_flows(potential: Str, idle: Str) -> Text {
  `{"first_hour":"2027-02-01T00:00:00Z","potential_concentration":1000,`
    + "\"potential_flow\":{potential},\"idle_flow\":{idle}}"
}

test "an idle flow may be from 0 to a tenth of the potential flow that's sent with it" {
  with_server(() => {
    admin = log_in("root")
    for (potential, idle) in [("0.001", "0"), ("10000000", "1000000"), ("100000", "10000")] {
      expect admin.put("/boilers/b1", with_flows(potential, idle)).json_at("idle_flow")
        == "{idle}.000"
    }

    for idle in ["10000.001", "-1", "0.0001", "10000000", "1e30", "null"] {
      expect admin.put("/boilers/b1", with_flows("100000", idle)).status() == 400
    }

    expect admin.put("/boilers/b1", with_flows("99999.999", "10000")).status() == 400
    expect admin.get("/boilers").int_at("boilers.0.versions.size") == 3
  })
}
