import server/scenarios
import ../scenes {
  log_in, month_in, permit_of, plant_with_no_boilers, plant_with_one_measured_hour, proposal_of,
  run_of, with_server, with_server_on_january_8,
}

test "a permit is revised by adding to it, and one with bad rules is refused" with scenarios {
  with_server(() => {
    admin = log_in("root")
    expect admin.post("/permits", permit_of(900, "2027-06")).text_at("error") == "first_permit"
    expect admin.post("/permits", permit_of(1000)).status() == 201
    expect admin.post("/permits", permit_of(900, "2027-06")).int_at("number") == 2

    milder = permit_of(1000).replace(`"percentile":100`, `"percentile":50`)
    expect admin.post("/permits", milder).text_at("field") == "tiers"
    expect admin.post("/permits", permit_of(0)).text_at("field") == "cap_kg"

    listed = admin.get("/permits")
    expect listed.int_at("permits.size") == 2 and listed.json_at("permits.0.cap_kg") == "1000.000"
  })
}

test "a cap outlasts those that are recorded after it but start sooner" with scenarios {
  // By then, the silent boiler hasn't yet used up the cap.
  with_server_on_january_8(() => {
    admin = plant_with_one_measured_hour()
    for permit in [permit_of(30_000, "2030-01"), permit_of(40_000, "2029-01"), permit_of(45_000)] {
      expect admin.post("/permits", permit).status() == 201
    }

    shown = admin.get("/allowance?from=2028-12&through=2030-01")
    expect [0, 12, 13].map(i => shown.json_at("months.{i}.cap_kg"))
      == ["45000.000", "40000.000", "30000.000"]

    plan = proposal_of([run_of("b1", "2030-06-01T00:00:00Z", "2030-06-01T01:00:00Z", 35_000)])
    expect admin.post("/plans", plan).text_at("error") == "over_cap"
    expect admin.post("/permits", permit_of(35_000, "2030-01")).status() == 201
    expect admin.post("/plans", plan).status() == 201
  })
}

test "a revision needs a `from` once another's has come" with scenarios {
  with_server_on_january_8(() => {
    admin = plant_with_no_boilers(175_000)
    for permit in [
      permit_of(150_000, "2027-02"),
      permit_of(160_000),
      permit_of(140_000, "2027-01"),
    ] {
      expect admin.post("/permits", permit).status() == 201
    }

    refused = admin.post("/permits", permit_of(50_000))
    expect refused.status() == 409 and refused.text_at("error") == "needs_from"
    expect admin.get("/permits").int_at("permits.size") == 4

    expect admin.post("/permits", permit_of(50_000, "2027-01")).status() == 201
    expect month_in(admin.get("/allowance"), "2027-01").cap_kg == 50_000
  })
}

test "a revision that's dated before the one in force changes only the earlier months"
    with scenarios {
  with_server_on_january_8(() => {
    admin = plant_with_no_boilers(175_000)
    for permit in [permit_of(150_000, "2027-01"), permit_of(50_000, "2026-06")] {
      expect admin.post("/permits", permit).status() == 201
    }

    shown = admin.get("/allowance?from=2026-05&through=2027-01")
    expect month_in(shown, "2026-05").cap_kg == 175_000
    for month in 6..=12 {
      expect month_in(shown, "2026-{month.zero_pad(2)}").cap_kg == 50_000
    }

    expect month_in(shown, "2027-01").cap_kg == 150_000
  })
}

test "a permit may have 1,000 revisions, and `needs_from` comes before that limit" with scenarios {
  set_time_limit(2m)
  with_server_on_january_8(() => {
    admin = plant_with_no_boilers(175_000)
    for _ in 0..999 {
      expect admin.post("/permits", permit_of(175_000, "2026-01")).status() == 201
    }

    dated = admin.post("/permits", permit_of(175_000, "2027-01"))
    expect dated.status() == 409 and dated.text_at("error") == "too_many"
    undated = admin.post("/permits", permit_of(175_000))
    expect undated.status() == 409 and undated.text_at("error") == "needs_from"
  })
}
