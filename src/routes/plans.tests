import tasks
import server/scenarios { Reply, TestClient, wait }
import ../allowance { Cut, Run, Window }
import ../model { Logged }
import ../twins { Twin, month_at, restart, start_of, withdraw_one }
import ../scenes {
  add_readings, hire, hour_at, hourly, log_in, permit_of, plant_starting_in_2030,
  plant_with_short_lookbacks, plant_with_usual_rate_in_2030, proposal_of, run_of, send_check,
  total_for_2030, with_server,
}
import ../units { Kg }

with scenarios

// A plant that has used 1 kg of its 101.
fn plant_with_100_kg_left() -> TestClient {
  admin = plant_with_short_lookbacks("2027-03-01T08:00:00Z", cap_kg: 101)
  add_readings(admin, hourly("2027-03-01T08:00:00Z", [100]))
  admin
}

fn one_hour_in(month: Str, kg: Kg) -> Text {
  proposal_of([run_of("b1", "{month}-15T00:00:00Z", "{month}-15T01:00:00Z", kg)])
}

test "a plan may reach the cap, but not pass it by a gram" {
  with_server(() => {
    operator = hire(plant_with_100_kg_left(), "olga", "operator")
    expect operator.post("/plans/test", one_hour_in("2027-06", 100)).json_at("fits") == "true"
    expect operator.post("/plans/test", one_hour_in("2027-06", 100.001)).json_at("fits") == "false"

    refused = operator.post("/plans", one_hour_in("2027-06", 100.001))
    expect refused.status() == 409
    expect refused.text_at("message")
      == "the twelve months to 2027-06 would pass the cap by 0.001 kg"
    expect operator.get("/plans").int_at("plans.size") == 0

    expect operator.post("/plans", one_hour_in("2027-06", 100)).status() == 201
    expect operator.get("/allowance").json_at("months.3.remaining_kg") == "0.000"
  })
}

test "an adopted plan holds its allowance for eleven months each way, until it's withdrawn" {
  with_server(() => {
    admin = plant_with_100_kg_left()
    expect admin.post("/plans", one_hour_in("2090-06", 100)).status() == 201
    fits = ["2089-06", "2089-07", "2091-05", "2091-06"].map(
      month => admin.post("/plans/test", one_hour_in(month, 2)).json_at("fits")
    )
    expect fits == ["true", "false", "false", "true"]

    expect admin.post("/plans/1/withdraw", `{"reason":"order lost"}`).status() == 200
    expect admin.post("/plans", one_hour_in("2089-07", 2)).status() == 201
  })
}

test "a plan is held to a lower cap that starts after its last run" {
  with_server(() => {
    admin = plant_with_100_kg_left()
    _ = admin.post("/permits", permit_of(10, "2028-05"))
    expect admin.post("/plans", one_hour_in("2027-06", 50)).text_at("tightest.month") == "2028-05"
    expect admin.post("/plans", proposal_of([
      run_of("b1", "2027-05-31T23:00:00Z", "2027-06-01T00:00:00Z", 50),
    ])).status() == 201
  })
}

test "as a planned hour passes, its figure takes its place" {
  with_server(() => {
    admin = plant_with_100_kg_left()
    plan = proposal_of([run_of("b1", "2027-03-01T09:00:00Z", "2027-03-01T12:00:00Z", 10)])
    expect admin.post("/plans", plan).json_at("tightest.twelve_month_kg") == "31.000"

    wait(1h)
    add_readings(admin, hourly("2027-03-01T09:00:00Z", [400]))
    expect admin.get("/allowance").json_at("months.0.twelve_month_kg") == "25.000"
    expect admin.post("/plans", plan).text_at("error") == "too_early"
    expect admin.post("/plans", plan.replace("b1", "b2")).text_at("error") == "no_boiler"
  })
}

test "estimates use up the allowance as readings do" {
  with_server(() => {
    admin = plant_with_100_kg_left()
    _ = send_check(admin, "flow", "2027-03-01T08:30:00Z", "failed")
    expect admin.post("/plans", one_hour_in("2027-06", 100)).json_at("tightest.remaining_kg")
      == "-9.000"
  })
}

test "plans that are sent at once can't share the same allowance" {
  with_server(() => {
    admin = plant_with_100_kg_left()
    statuses = simulate(
      only: [],
      () => tasks.map_index(3, _ => admin.post("/plans", one_hour_in("2027-06", 40)).status()),
    )
    expect statuses.sorted() == [201, 201, 409]
  })
}

test "whatever fails, a plan that's sent again with its idempotency key is adopted once" {
  with_server(() => {
    admin = plant_with_100_kg_left()
    retrying = admin.with_header("idempotency-key", "order-7")
    _ = simulate(() => retrying.post("/plans", one_hour_in("2027-06", 100)))
    expect retrying.post("/plans", one_hour_in("2027-06", 100)).status() == 201
    expect admin.get("/plans").int_at("plans.size") == 1
  })
}

fn all_of_2030_at(kg: Kg, replaces: Int? = none) -> Text {
  proposal_of([run_of("b1", "2030-01-01T00:00:00Z", "2031-01-01T00:00:00Z", kg)], replaces)
}

test "a replacement is judged without the old plan, which stands unless it's adopted" {
  with_server(() => {
    operator = hire(plant_starting_in_2030(), "olga", "operator")
    expect not operator.post("/plans", all_of_2030_at(20)).contains("replaces")
    refused = operator.post("/plans", all_of_2030_at(25, replaces: 1))
    expect refused.status() == 409 and refused.json_at("tightest.remaining_kg") == "-19000.000"
    expect operator.post("/plans/test", all_of_2030_at(21, replaces: 1)).json_at("fits") == "true"
    expect not operator.get("/plans").contains("withdrawn") and total_for_2030(operator) == 175_200

    adopted =
      hire(log_in("root"), "otto", "operator").post("/plans", all_of_2030_at(21, replaces: 1))
    expect adopted.status() == 201
      and adopted.int_at("number") == 2
      and adopted.int_at("replaces") == 1
    expect total_for_2030(operator) == 183_960
    listed = operator.get("/plans")
    expect listed.text_at("plans.0.withdrawn.reason") == "replaced by plan 2"
    expect listed.text_at("plans.0.withdrawn.recorded.by") == "otto"
    expect listed.int_at("plans.1.replaces") == 1

    for path in ["/plans", "/plans/test"] {
      for (number, code) in [
        (1, "already_withdrawn"),
        (9, "no_plan"),
        (3, "no_plan"),
        (0, "no_plan"),
      ] {
        reply = operator.post(path, all_of_2030_at(1, replaces: number))
        expect reply.status() == 409 and reply.text_at("error") == code
      }
    }
  })
}

test "a replacement that would pass the cap is refused, even if it's an improvement" {
  with_server(() => {
    admin = plant_starting_in_2030()
    _ = admin.post("/plans", all_of_2030_at(20))
    _ = admin.post("/permits", permit_of(100_000))
    expect admin.post("/plans", all_of_2030_at(15, replaces: 1)).text_at("error") == "over_cap"
    expect total_for_2030(admin) == 175_200
  })
}

test "of eight replacements that are sent at once, one is adopted" {
  with_server(() => {
    admin = plant_starting_in_2030()
    _ = admin.post("/plans", all_of_2030_at(20))
    _ = admin.post("/plans", all_of_2030_at(21, replaces: 1))
    replies = simulate(
      only: [],
      () => tasks.map_index(8, _ => admin.post("/plans", all_of_2030_at(1, replaces: 2))),
    )
    expect replies.count(reply => reply.status() == 201) == 1
    expect replies.count(
      reply => reply.status() == 409 and reply.text_at("error") == "already_withdrawn"
    ) == 7
    expect total_for_2030(admin) == 8_760
  })
}

test "whatever fails, a replacement happens whole or not at all" {
  with_server(() => {
    admin = plant_starting_in_2030()
    _ = admin.post("/plans", all_of_2030_at(10))
    reply = simulate(() => admin.post("/plans", all_of_2030_at(5, replaces: 1)))
    restart()
    listed = admin.get("/plans")
    outcome = (listed.int_at("plans.size"), listed.contains("withdrawn"), total_for_2030(admin))
    expect outcome == (2, true, 43_800)
      or (outcome == (1, false, 87_600) and reply.end is not :status(201))
  })
}

fn offered(reply: Reply) -> Cut {
  json.decode<Verdict>(reply.body).would_fit else panic("no cut was offered")
}

test "a refusal says how much of the plan would fit, and that's adopted" {
  with_server(() => {
    admin = plant_with_usual_rate_in_2030()
    october = run_of("b1", "2030-10-01T00:00:00Z", "2030-11-01T00:00:00Z", 100)
    reply = admin.post(each("/plans", "/plans/test"), proposal_of([october]))
    expect reply.json_at("would_fit")
      == `{"percent":53.3,"runs":[{"boiler":"b1","from":"2030-10-01T00:00:00Z",`
        + `"until":"2030-11-01T00:00:00Z","kg_per_hour":53.300}]}`
    expect admin.post("/plans", proposal_of([Run { ..october, kg_per_hour: 53.4 }])).status() == 409
    expect admin.post("/plans", proposal_of(offered(reply).runs)).json_at("tightest.remaining_kg")
      == "24.800"
  })
}

test "what would fit of a replacement is found without the old plan" {
  with_server(() => {
    admin = plant_starting_in_2030()
    _ = admin.post("/plans", all_of_2030_at(20))
    cut = offered(admin.post("/plans", all_of_2030_at(25, replaces: 1)))
    expect cut == Cut {
      percent: 91.3,
      runs: [run_of("b1", "2030-01-01T00:00:00Z", "2031-01-01T00:00:00Z", 22.825)],
    }

    expect admin.post("/plans", proposal_of(cut.runs, replaces: 1)).status() == 201
  })
}

// A run of b2 for one of the first hours of May 2030.
fn hour_of_may(index: Int, kg_per_hour: Kg) -> Run {
  from = hour_at("2030-05-01T00:00:00Z").plus(index)
  Run { boiler: "b2", from, until: from + 1, kg_per_hour }
}

test "a cut run is rounded up to the gram" {
  with_server(() => {
    refused = plant_with_usual_rate_in_2030()
      .post("/plans", proposal_of([hour_of_may(0, 30_000), hour_of_may(1, 0.001)]))
    expect refused.status() == 409
    expect offered(refused)
      == Cut { percent: 82.6, runs: [hour_of_may(0, 24_780), hour_of_may(1, 0.001)] }
  })
}

test "a cut is from 0.1 to 99.9 percent" {
  with_server(() => {
    admin = plant_with_usual_rate_in_2030()
    percents = [Kg(24_800), 24_800.001, 24_800_000, 24_800_000.001].map(kg => {
      reply = admin.post("/plans/test", proposal_of([hour_of_may(0, kg)]))
      json.decode<Verdict>(reply.body).would_fit?.percent
    })

    expect percents == [none, 99.9, 0.1, none]
  })
}

// The model's totals from this month to long after any drawn run has ended.
fn coming_windows(twin: Twin, proposed: [Run]) -> List<Window> {
  twin.world.windows(model.month_of(twin.world.now).through(month_at(90)), proposed)
}

// A run that starts or ends near the start of a month, or starts at once.
fn random_run(edit twin: Twin, hours: Int) -> Run {
  this_month = month_at(0).months_until(model.month_of(twin.world.now))
  turn = start_of(this_month + [0, 0, 1, 1, 2, 10, 11, 12, 13, 23, 24][twin.rng.below(11)])
  from = max(turn + twin.rng.between(-3, 1), twin.world.now)
  boiler = twin.world.boilers[twin.rng.below(twin.world.boilers.size)].name
  kg_per_hour = Kg.units(twin.rng.between(1, 200_000).ceil_div(hours))
  Run { boiler, from: Hour(from), until: Hour(from + hours), kg_per_hour }
}

// Half of these end with an hour that takes just what's left of the allowance, or a gram more.
fn random_runs(edit twin: Twin) -> List<Run> {
  var runs = List<Run>()
  for _ in 0..=twin.rng.below(3) {
    hours = [1, 2, 3, 4, 2_000][twin.rng.below(5)]
    runs.push(random_run(edit twin, hours))
  }

  if twin.rng.below(2) == 0 { return runs }
  last = random_run(edit twin, 1)
  month = model.month_of(Int(last.from))
  touched = coming_windows(twin, runs).filter(each => 0 <= month.months_until(each.month) < 12)
  left = touched.map(window => window.remaining_kg.units).min() else panic("a run is in a window")
  if left > 0 {
    runs.push(Run { ..last, kg_per_hour: Kg.units(left + twin.rng.below(2)) })
  }

  runs
}

// The service may leave out only the last windows, and only if nothing at all is in them.
fn check_windows(shown: [Window], expected: [Window]) {
  expect shown == expected[..shown.size]
  expect expected[shown.size..].all(window => window.twelve_month_kg == 0)
}

fn model_fits(twin: Twin, runs: [Run]) -> Bool {
  coming_windows(twin, runs).all(window => window.twelve_month_kg <= window.cap_kg)
}

// The model agrees that the cut fits and the next tenth of a percent doesn't. With no cut, not even
// the first tenth does.
fn check_cut(twin: Twin, refused: [Run], cut: Cut?) {
  tenths = cut?.percent.units else 0
  expect not model_fits(twin, model.share_of(refused, tenths + 1))
  if cut is some(found) {
    expect found.runs == model.share_of(refused, tenths) and model_fits(twin, found.runs)
  }
}

// A third of these replace a plan, if one stands.
fn propose(edit twin: Twin) {
  standing = twin.world.plans.filter(plan => not plan.is_withdrawn).map(plan => plan.number)
  replaces = if twin.rng.below(3) == 0 { twin.rng.choice(standing) } else { none }
  if replaces is some(number) { twin.world.plans[number - 1].is_withdrawn = true }

  runs = random_runs(edit twin)
  windows = coming_windows(twin, runs)
  fits = windows.all(window => window.twelve_month_kg <= window.cap_kg)

  body = json.encode(Proposal { name: "order", runs, replaces })
  verdict = json.decode<Verdict>(twin.admin.post("/plans/test", body).body)
  expect verdict.fits == fits
  check_windows(verdict.months, windows)
  if fits { expect verdict.would_fit is none } else { check_cut(twin, runs, verdict.would_fit) }

  reply = twin.admin.post("/plans", body)
  expect reply.status() == if fits { 201 } else { 409 }
  expect json.decode<Window>(reply.json_at("tightest")) == windows.min_by(each => each.remaining_kg)
  number = twin.world.plans.size + 1
  if fits {
    twin.world.plans.push(Logged { number, record: runs })
  } else if verdict.would_fit is some(cut) and twin.rng.below(4) == 0 {
    expect twin.admin.post("/plans", proposal_of(cut.runs, replaces)).status() == 201
    twin.world.plans.push(Logged { number, record: cut.runs })
  } else if replaces is some(kept) {
    twin.world.plans[kept - 1].is_withdrawn = false
  }
}

test "a plan is adopted exactly when the model has every twelve months within the cap" (seed: u64) {
  set_time_limit(5m)
  with_server(() => {
    var twin = Twin.open(seed)
    for _ in 0..30 {
      match twin.rng.below(20) {
        0 => restart()
        1..=3 => twin.pass_time()
        4 | 5 => withdraw_one(twin.admin, "/plans", edit twin.world.plans, edit twin.rng)
        6..=12 => propose(edit twin)
        else => twin.change_records()
      }
    }

    shown = json.decode<List<Window>>(twin.admin.get("/allowance").json_at("months"))
    check_windows(shown, coming_windows(twin, []))
    expect twin.admin.get("/plans").int_at("plans.size") == twin.world.plans.size
  })
}

test "10,000 runs can be planned, and more only once some have finished or are replaced" {
  set_time_limit(2m)
  with_server(() => {
    admin = plant_with_short_lookbacks("2027-03-01T09:00:00Z")
    from = Hour(start_of(0) + 9)
    run = Run { boiler: "b1", from, until: from + 1, kg_per_hour: 1 }
    largest = json.encode(Proposal { name: "order", runs: List.filled(1_000, run) })
    for _ in 0..10 { expect admin.post("/plans", largest).status() == 201 }
    expect admin.post("/plans", one_hour_in("2027-06", 1)).text_at("error") == "too_many"
    expect admin.post("/plans", proposal_of(List.filled(1_000, run), replaces: 1)).status() == 201

    wait(1h)
    expect admin.post("/plans", one_hour_in("2027-06", 1)).status() == 201
  })
}
