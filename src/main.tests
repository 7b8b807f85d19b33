// These tests run the real server on a simulated network, disk and clock.
import server/scenarios { anonymous, as_user, kill, start }

fn boiler_from(first_hour: Str) -> Text {
  `{"potential_concentration":1000,"potential_flow":100000,"first_hour":"` + first_hour + `"}`
}

test "a boiler can be corrected, but not so that it drops hours" with scenarios {
  scenarios.run(main, () => {
    admin =
      as_user("ann").with_login(anonymous().post("/join", "name=ann&password=ann+password", :form))
    expect admin.put("/boilers/b1", boiler_from("2027-02-01T00:00:00Z")).status() == 201
    expect admin.put("/boilers/b1", boiler_from("2027-01-01T00:00:00Z")).status() == 200
    expect admin.put("/boilers/b1", boiler_from("2027-01-01T01:00:00Z")).text_at("error")
      == "drops_hours"
    expect admin.put("/boilers/b2", boiler_from("0207-01-01T00:00:00Z")).status() == 400

    kill()
    start([])
    listed = admin.get("/boilers")
    expect listed.int_at("boilers.size") == 1 and listed.int_at("boilers.0.versions.size") == 2
    expect listed.text_at("boilers.0.versions.1.first_hour") == "2027-01-01T00:00:00Z"
  })
}
