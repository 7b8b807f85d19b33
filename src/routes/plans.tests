import tasks
import server/scenarios { TestClient, wait }
import ../scenes { hire, open_plant, permit_of, plan_of, send_check, send_readings, with_server }
import ../units { Kg }

with scenarios

// A plant that has used 1 kg of its 101.
fn plant_with_100_kg_left() -> TestClient {
  admin = open_plant("2027-03-01T08:00:00Z", cap_kg: 101)
  _ = send_readings(admin, "2027-03-01T08:00:00Z", [100])
  admin
}

fn one_hour_in(month: Str, kg: Kg) -> Text {
  plan_of("{month}-15T00:00:00Z", "{month}-15T01:00:00Z", kg)
}

test "a plan may reach the cap, but not pass it by a gram" {
  with_server(() => {
    operator = hire(plant_with_100_kg_left(), "olga", "operator")
    expect operator.post("/plans/test", one_hour_in("2027-06", 100)).json_at("fits") == "true"
    expect operator.post("/plans/test", one_hour_in("2027-06", 100.001)).json_at("fits") == "false"

    refused = operator.post("/plans", one_hour_in("2027-06", 100.001))
    expect refused.status() == 409
    expect refused.text_at("message")
      == "the twelve months to 2027-06 would pass the cap by 0.001 kg"
    expect operator.get("/plans").int_at("plans.size") == 0

    expect operator.post("/plans", one_hour_in("2027-06", 100)).status() == 201
    expect operator.get("/allowance").json_at("months.3.remaining_kg") == "0.000"
  })
}

test "an adopted plan holds its allowance for eleven months each way, until it's withdrawn" {
  with_server(() => {
    admin = plant_with_100_kg_left()
    expect admin.post("/plans", one_hour_in("2090-06", 100)).status() == 201
    fits = ["2089-06", "2089-07", "2091-05", "2091-06"].map(
      month => admin.post("/plans/test", one_hour_in(month, 2)).json_at("fits")
    )
    expect fits == ["true", "false", "false", "true"]

    expect admin.post("/plans/1/withdraw", `{"reason":"order lost"}`).status() == 200
    expect admin.post("/plans", one_hour_in("2089-07", 2)).status() == 201
  })
}

test "a plan is held to a lower cap that starts after its last run" {
  with_server(() => {
    admin = plant_with_100_kg_left()
    _ = admin.post("/permits", permit_of(10, "2028-05"))
    expect admin.post("/plans", one_hour_in("2027-06", 50)).text_at("tightest.month") == "2028-05"
    expect admin.post("/plans", plan_of("2027-05-31T23:00:00Z", "2027-06-01T00:00:00Z", 50))
        .status()
      == 201
  })
}

test "as a planned hour passes, its figure takes its place" {
  with_server(() => {
    admin = plant_with_100_kg_left()
    plan = plan_of("2027-03-01T09:00:00Z", "2027-03-01T12:00:00Z", 10)
    expect admin.post("/plans", plan).json_at("tightest.twelve_month_kg") == "31.000"

    wait(1h)
    _ = send_readings(admin, "2027-03-01T09:00:00Z", [400])
    expect admin.get("/allowance").json_at("months.0.twelve_month_kg") == "25.000"
    expect admin.post("/plans", plan).text_at("error") == "too_early"
    expect admin.post("/plans", plan.replace("b1", "b2")).text_at("error") == "no_boiler"
  })
}

test "estimates use up the allowance as readings do" {
  with_server(() => {
    admin = plant_with_100_kg_left()
    _ = send_check(admin, "flow", "2027-03-01T08:30:00Z", "failed")
    expect admin.post("/plans", one_hour_in("2027-06", 100)).json_at("tightest.remaining_kg")
      == "-9.000"
  })
}

test "plans that are sent at once can't share the same allowance" {
  with_server(() => {
    admin = plant_with_100_kg_left()
    statuses = simulate(
      only: [],
      () => tasks.map_index(3, _ => admin.post("/plans", one_hour_in("2027-06", 40)).status()),
    )
    expect statuses.sorted() == [201, 201, 409]
  })
}

test "whatever fails, a plan that's sent again with its idempotency key is adopted once" {
  with_server(() => {
    admin = plant_with_100_kg_left()
    retrying = admin.with_header("idempotency-key", "order-7")
    _ = simulate(() => retrying.post("/plans", one_hour_in("2027-06", 100)))
    expect retrying.post("/plans", one_hour_in("2027-06", 100)).status() == 201
    expect admin.get("/plans").int_at("plans.size") == 1
  })
}
