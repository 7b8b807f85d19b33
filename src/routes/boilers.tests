import server/scenarios { kill, start }
import ../scenes { boiler_from, hire, log_in, with_server }

with scenarios

test "a boiler can be corrected, but not so that it drops hours" {
  with_server(() => {
    manager = hire(log_in("root"), "meg", "manager")
    expect manager.put("/boilers/b1", boiler_from("2027-02-01T00:00:00Z")).status() == 201
    expect manager.put("/boilers/b1", boiler_from("2027-01-01T00:00:00Z")).status() == 200
    expect manager.put("/boilers/b1", boiler_from("2027-01-01T01:00:00Z")).text_at("error")
      == "drops_hours"
    expect manager.put("/boilers/b2", boiler_from("0207-01-01T00:00:00Z")).status() == 400

    kill()
    start([])
    listed = manager.get("/boilers")
    expect listed.int_at("boilers.size") == 1 and listed.int_at("boilers.0.versions.size") == 2
    expect listed.text_at("boilers.0.versions.1.first_hour") == "2027-01-01T00:00:00Z"
    expect listed.text_at("boilers.0.versions.1.recorded.by") == "meg"
  })
}

test "a plant with 50 boilers can correct one, but not add another" {
  with_server(() => {
    (admin, boiler) = (log_in("root"), boiler_from("2027-02-01T00:00:00Z"))
    for number in 1..=50 {
      expect admin.put("/boilers/b{number}", boiler).status() == 201
    }

    expect admin.put("/boilers/b51", boiler).text_at("error") == "too_many"
    expect admin.put("/boilers/b50", boiler).status() == 200
  })
}
