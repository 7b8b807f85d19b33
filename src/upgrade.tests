// Opens data that earlier builds really wrote. Each folder in upgrade/ is one's DATA, without the
// space that the store had reserved, and with any long file gzipped. Each has an admin named meg,
// and unless it says otherwise, a plant like `plant_with_one_measured_hour`'s.
import codec
import gzip
import sha256
import server/scenarios { TestClient }
import ./scenes {
  add_readings, correct_reading, december_hours, hire, log_in, month_in, new_years_eve, one_hour,
  proposal_of, run_of, send_rate, set_idle_flow, with_server,
}

with scenarios

// Runs the scene on this data, as a new admin.
fn with_data(stored: [(Str, [u8])], scene: fn(TestClient)) {
  paths = stored.map(((name, _)) => "data/{name.trim_suffix(".gz")}")
  contents = stored.map(((name, bytes)) => if name.ends_with(".gz") {
    gzip.decompress(bytes)
  } else {
    copy bytes
  })

  var files = List<(Str, [u8])>()
  for index, path in paths { files.push((path, contents[index])) }
  with_server(files: files, () => scene(log_in("root")))
}

// The SHA-256 of December's filed hours, to compare with what the earlier build replied.
fn digest_of_filed_hours(client: TestClient) -> Text {
  codec.hex(sha256.sha256(client.get("/reports/2026-12/boilers/b1").json_at("filed")))
}

// Commit 808da7d filed December at 20 kg, with a shutdown from 21:00 on. That hour has only a flow,
// and 22:00 has a zero concentration.
const hidden_restart: [(Str, [u8])] = embed "upgrade/hidden_restart/"

test "an earlier build's report reads as it did, and what it missed is a pending amendment" {
  with_data(hidden_restart, admin => {
    shown = admin.get("/reports/2026-12")
    expect shown.json_at("filed")
      == `{"emitted_kg":20.000,"twelve_month_kg":20.000,"cap_kg":50000.000,"is_over_cap":false,`
        + `"boilers":[{"boiler":"b1","kg":20.000,"measured_hours":1,"substituted_hours":0,`
        + `"substituted_kg":0.000,"off_hours":3}]}`
    expect shown.json_at("recorded") == `{"by":"meg","at":"2027-01-08T05:50:45.323Z"}`
    expect shown.json_at("pending_amendment.change_kg") == "160.000"
    expect shown.int_at("pending_amendment.changed_hours") == 2

    hours = admin.get("/reports/2026-12/boilers/b1")
    expect hours.json_at("filed")
      == `[{"status":"measured","hour":"2026-12-31T20:00:00Z","kg":20.000,`
        + `"concentration":{"level":250.000},"flow":{"level":80000.000}},`
        + `{"status":"off","hour":"2026-12-31T21:00:00Z","shutdown":1},`
        + `{"status":"off","hour":"2026-12-31T22:00:00Z","shutdown":1},`
        + `{"status":"off","hour":"2026-12-31T23:00:00Z","shutdown":1}]`
    expect hours.int_at("pending.size") == 2 and hours.json_at("pending.0.kg") == "80.000"
    expect hours.text_at("pending.1.concentration.substitution.cause") == "zero_reading"
    expect hours.json_at("pending.1.flow.level") == "80000.000"
    expect admin.post("/reports/2026-12/amendments", `{"reason":"restart"}`).json_at("emitted_kg")
      == "180.000"
  })
}

// Commit e9121a1 stored a correction of 21:00, to 1 and 1,000, as that hour's version 1.
const typed_first: [(Str, [u8])] = embed "upgrade/typed_first/"

test "a correction that's stored as version 1 isn't a reported reading" {
  with_data(typed_first, admin => {
    gap = admin.get(december_hours)
    expect gap.json_at("hours.1.kg") == "100.000"
    expect gap.text_at("hours.1.flow.substitution.cause") == "no_reading"
    correct_reading(admin, new_years_eve(21), 2, 2_000)
    expect admin.get(december_hours).body == gap.body
  })
}

test "a monitor can report an hour whose version 1 is a correction, which then counts" {
  with_data(typed_first, admin => {
    monitor = hire(admin, "logger", "monitor")
    add_readings(monitor, one_hour(new_years_eve(21), each(1, 250), 1_000))
    expect admin.get(december_hours).json_at("hours.1.concentration")
      == `{"level":1.000,"version":1,"by":"meg"}`
    expect admin.get("/boilers/b1/readings/2026-12-31T21:00:00Z").int_at("versions.size") == 2

    different = `{"readings":[{"hour":"2026-12-31T21:00:00Z","concentration":9,"flow":9}]}`
    expect monitor.post("/boilers/b1/readings", different).text_at("error") == "already_reported"
    correct_reading(admin, new_years_eve(21), 2, 2_000)
    expect admin.get(december_hours).int_at("hours.1.flow.version") == 2
  })
}

// Commit f491b30 filed December's four hours at 20 kg each, and adopted b1 at 20 for all of 2030
// under a cap of 200,000.
const planned: [(Str, [u8])] = embed "upgrade/planned/"

test "an earlier build's plan shows no usual running, and can be replaced" {
  with_data(planned, admin => {
    expect admin.get("/plans").json_at("plans.0.tightest")
      == `{"month":"2030-12","emitted_kg":0.000,"planned_kg":14880.000,"usual_kg":0.000,`
        + `"twelve_month_kg":175200.000,"cap_kg":200000.000,"remaining_kg":24800.000}`
    replacement =
      proposal_of([run_of("b1", "2030-01-01T00:00:00Z", "2031-01-01T00:00:00Z", 21)], replaces: 1)
    expect admin.post("/plans", replacement).int_at("number") == 2
    expect admin.get("/plans").text_at("plans.0.withdrawn.reason") == "replaced by plan 2"
  })
}

test "a usual rate that covers a filed month leaves its hours and its report as they were" {
  with_data(planned, admin => {
    paths = ["/reports/2026-12", "/reports/2026-12/boilers/b1", december_hours]
    earlier = paths.map(path => admin.get(path).body)
    (from, until) = ("2026-12-01T00:00:00Z", "2027-04-01T00:00:00Z")
    for role in ["technician", "manager"] {
      expect send_rate(hire(admin, role, role), "b1", from, until, 50).status() == 403
    }

    expect send_rate(admin, "b1", from, until, 50).status() == 201
    expect month_in(admin.get("/allowance"), "2027-03").usual_kg == 36_750
    expect paths.map(path => admin.get(path).body) == earlier
    report = admin.get("/reports/2026-12")
    expect report.json_at("filed.emitted_kg") == "80.000"
      and not report.contains("pending_amendment")
  })
}

// Commit cea49e1 filed December at 340.001 kg. Its boiler counts from 18:00, and a draft at 19:00
// ended a shutdown that was logged from then until 23:00.
const cold_draft: [(Str, [u8])] = embed "upgrade/cold_draft/"

test "an earlier build's boiler has an idle flow of 0, and raising it calls for an amendment" {
  with_data(cold_draft, admin => {
    expect admin.get("/boilers").json_at("boilers.0.versions.0.idle_flow") == "0.000"
    earlier = admin.get("/reports/2026-12")
    expect earlier.json_at("filed.emitted_kg") == "340.001"
    expect not earlier.contains("pending_amendment")
    filed_hours = admin.get("/reports/2026-12/boilers/b1").json_at("filed")
    expect admin.get(december_hours).json_at("hours") == filed_hours

    set_idle_flow(admin, 500)
    later = admin.get("/reports/2026-12")
    expect later.json_at("filed") == earlier.json_at("filed")
    expect admin.get("/reports/2026-12/boilers/b1").json_at("filed") == filed_hours
    expect later.json_at("pending_amendment.change_kg") == "-300.001"
    expect later.int_at("pending_amendment.changed_hours") == 4
  })
}

// Commit 875b7ce filed December for a plant like `plant_measured_in_2026_except`'s. November is a
// shutdown that reports only a flow of 300, and December reports only a concentration of 250.
const cold_fill: [(Str, [u8])] = embed "upgrade/cold_fill/"

test "a month that was filed at a cold stack's flow reads as it did, and calls for an amendment" {
  with_data(cold_fill, admin => {
    shown = admin.get("/reports/2026-12")
    expect shown.json_at("filed")
      == `{"emitted_kg":55.800,"twelve_month_kg":146029.800,"cap_kg":175000.000,`
        + `"is_over_cap":false,"boilers":[{"boiler":"b1","kg":55.800,"measured_hours":0,`
        + `"substituted_hours":744,"substituted_kg":55.800,"off_hours":0}]}`
    expect digest_of_filed_hours(admin)
      == "27df7fc1138bbc8ecd016be59de4f5bcf2e100b28aab58f1cef3ebe6ef503aed"
    expect shown.json_at("pending_amendment.change_kg") == "14824.200"
    expect shown.int_at("pending_amendment.changed_hours") == 744
  })
}

// Commit 875b7ce filed December for a plant like `plant_measured_in_2026_except`'s, after tom had
// corrected each hour of the 15th with only a reason.
const struck_out: [(Str, [u8])] = embed "upgrade/struck_out/"

test "hours that were filed as an outage stay so, and their true cause calls for no amendment" {
  with_data(struck_out, admin => {
    hours = admin.get("/reports/2026-12/boilers/b1")
    expect hours.body.count(`"cause":"no_reading"`) == 48 and hours.int_at("pending.size") == 0
    expect digest_of_filed_hours(admin)
      == "cf4367eb17342fc98ad79c48b2bf3c3a82fb27bf14f759dbf711e20b2e213fe7"
    expect not admin.get("/reports/2026-12").contains("pending_amendment")
    expect admin.get(december_hours).body.count(`"cause":"corrected"`) == 48
  })
}
