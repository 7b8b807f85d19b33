import tasks
import server/scenarios { set_disk_fault, wait }
import ../scenes {
  correct_reading, new_years_eve, plant_with_one_measured_hour, proposal_of, run_of, send_shutdown,
  with_server,
}

test "a write that waits 20 s for its turn gets 429, saves nothing and can be sent again"
    with scenarios {
  with_server(() => {
    plan = proposal_of([run_of("b1", "2030-06-01T00:00:00Z", "2030-06-01T01:00:00Z", 1)])
    (path, body) = each(
      ("/reports/2026-12", ""),
      ("/reports/2027-01/amendments", `{"reason":"audit"}`),
      ("/plans", plan[..]),
    )
    admin = plant_with_one_measured_hour().with_timeout(2m)
    _ = send_shutdown(admin, new_years_eve(21), "2040-01-01T00:00:00Z")
    expect admin.post("/reports/2027-01", "").status() == 201
    correct_reading(admin, new_years_eve(20), 500, 80_000)
    reports = admin.get("/reports").body

    // A slow disk makes the plan keep its turn.
    retrying = admin.with_header("idempotency-key", "try-1")
    set_disk_fault(:slow(25s))
    (adopted, refused) = tasks.all(
      () => admin.post("/plans", plan),
      () => {
        wait(1s)
        retrying.post(path, body)
      },
    )

    set_disk_fault(:ok)
    expect adopted.status() == 201
    expect refused.status() == 429 and refused.text_at("error") == "busy"
    expect admin.get("/reports").body == reports and admin.get("/plans").int_at("plans.size") == 1
    expect retrying.post(path, body).status() == 201
    expect admin.get("/reports").body != reports or admin.get("/plans").int_at("plans.size") == 2
  })
}
