import server/scenarios
import ../scenes { boiler_from, log_in, permit_of, plant_with_short_lookbacks, with_server }

with scenarios

test "every boiler's month counts for twelve months, against the cap in force at their end" {
  with_server(() => {
    // Both boilers are silent, so each of their hours counts as 100 kg.
    admin = plant_with_short_lookbacks("2027-02-28T00:00:00Z", cap_kg: 5_000)
    _ = admin.put("/boilers/b2", boiler_from("2027-03-01T08:00:00Z"))
    _ = admin.post("/permits", permit_of(3_000, "2028-01"))

    coming = admin.get("/allowance")
    expect coming.int_at("months.size") == 12 and coming.text_at("months.0.month") == "2027-03"
    expect coming.json_at("months.0.emitted_kg") == "1000.000"
    expect coming.json_at("months.0.twelve_month_kg") == "3400.000"

    later = admin.get("/allowance?from=2027-12&through=2028-03")
    remaining = [0, 1, 2, 3].map(i => later.json_at("months.{i}.remaining_kg"))
    expect remaining == ["1600.000", "-400.000", "2000.000", "3000.000"]
    expect admin.get("/allowance?from=2027-12&through=2027-11").status() == 400
  })
}

test "there's no allowance without a permit" {
  with_server(() => {
    expect log_in("root").get("/allowance").text_at("error") == "no_permit"
  })
}
