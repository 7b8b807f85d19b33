// Tests that cover every route, including any that's added later.
import server/access_test { Customer }
import server/request_search
import server/scenarios { TestClient, anonymous }
import ./scenes {
  boiler_from, disabling, hire, log_in, permit_of, plant_with_short_lookbacks, proposal_of, run_of,
  with_server,
}

const first_hour = "2027-02-28T22:00:00Z"

// A request that changes the plant's records, and the roles besides the admin that may send it.
data Write { roles: Text, method: Text = "POST", path: Text, body: Text = `{"reason":"audit"}` }

// These all succeed if they're sent in order.
fn every_write() -> List<Write> {
  reading = `{"readings":[{"hour":"2027-02-28T22:00:00Z","concentration":5,"flow":5}]}`
  check = `{"monitor":"flow","at":"2027-02-28T23:30:00Z","outcome":"failed"}`
  shutdown = `{"from":"2027-02-28T23:00:00Z","until":"2027-03-01T02:00:00Z","reason":"service"}`
  rate = `{"from":"2027-02-01T00:00:00Z","until":"2027-04-01T00:00:00Z","kg_per_hour":1}`
  plan = proposal_of([run_of("b1", "2027-06-01T00:00:00Z", "2027-06-02T00:00:00Z", 1)])
  [
    Write { roles: "manager", path: "/permits", body: permit_of(5_000, "2027-01") },
    Write { roles: "manager", method: "PUT", path: "/boilers/b2", body: boiler_from(first_hour) },
    Write { roles: "monitor technician", path: "/boilers/b1/readings", body: reading },
    Write { roles: "technician", method: "PUT", path: "/boilers/b1/readings/{first_hour}" },
    Write { roles: "technician", path: "/boilers/b1/checks", body: check },
    Write { roles: "operator", path: "/boilers/b1/shutdowns", body: shutdown },
    Write { roles: "operator", path: "/boilers/b1/usual-rates", body: rate },
    Write { roles: "operator", path: "/plans", body: plan },
    Write { roles: "manager", path: "/reports/2027-02", body: "" },
    Write { roles: "technician", path: "/boilers/b1/checks/1/withdraw" },
    Write { roles: "operator", path: "/boilers/b1/shutdowns/1/withdraw" },
    Write { roles: "operator", path: "/boilers/b1/usual-rates/1/withdraw" },
    Write { roles: "operator", path: "/plans/1/withdraw" },
    Write { roles: "manager", path: "/reports/2027-02/amendments" },
  ]
}

test "each role can make its own writes and no others" with scenarios {
  with_server(() => {
    role = each("inspector", "monitor", "technician", "operator", "manager")
    admin = plant_with_short_lookbacks(first_hour)
    person = hire(admin, "pat", role)
    for Write { roles, method, path, body } in every_write() {
      status = person.call(method, path, body).status()
      if roles.contains(role) {
        expect status is 200 | 201
      } else {
        expect status == 403
        expect admin.call(method, path, body).status() is 200 | 201
      }
    }

    expect person.get("/reports/2027-02/boilers/b1").status() == 200
  })
}

test "anyone can be disabled, whatever their role, and can then do nothing" with scenarios {
  with_server(() => {
    admin = plant_with_short_lookbacks(first_hour)
    person = hire(admin, "pat", each(Role.all).name)
    expect admin.post(disabling(admin, "pat"), "").status() == 204

    for Write { method, path, body, .. } in every_write() {
      expect person.call(method, path, body).status() == 401
    }

    expect person.get("/boilers").status() == 401
    expect anonymous().post("/login", `{"name":"pat","password":"pat password"}`).status() == 403
  })
}

test "no write takes a time outside the years 2000 to 2099" with scenarios {
  with_server(() => {
    year = each("0000", "0027", "1999", "2100", "9999")
    admin = plant_with_short_lookbacks(first_hour)
    for Write { method, path, body, .. } in every_write() {
      if path.contains("2027") {
        expect admin.call(method, path.replace("2027", year), body).status() == 404
      }

      if body.contains("2027") {
        expect admin.call(method, path, body.replace("2027", year)).status() == 400
      }

      expect admin.call(method, path, body).status() is 200 | 201
    }
  })
}

fn with_plant(scene: fn()) {
  with_server(() => {
    _ = plant_with_short_lookbacks(first_hour)
    scene()
  })
}

fn send_every_write(admin: TestClient) {
  for write in every_write() { _ = admin.call(write.method, write.path, write.body) }
}

fn set_up_staff(name: Str) -> Customer {
  admin = hire(log_in("root"), name, "admin")
  Customer { people: [admin, hire(admin, "{name}-inspector", "inspector")] }
}

fn with_busy_plant(scene: fn()) {
  with_plant(() => {
    send_every_write(log_in("root"))
    scene()
  })
}

// Everyone at the plant shares its records, so this looks for what a stranger can reach.
test "no route shows the plant's records to a stranger" with scenarios {
  set_time_limit(5m)
  access_test.run(with_busy_plant, set_up_staff, [:shared("/*")])
}

// The search varies the requests that its set-up sends.
fn set_up_busy_staff(name: Str) -> Customer {
  staff = set_up_staff(name)
  send_every_write(staff.people[0])
  staff
}

test "no sequence of requests breaks a rule" (seed: request_search.Seed) with scenarios {
  set_time_limit(5m)
  request_search.run(with_plant, seed, set_up_busy_staff)
}
