import server/scenarios
import ../scenes { log_in, permit_of, with_server }

test "a permit is revised by adding to it, and one with bad rules is refused" with scenarios {
  with_server(() => {
    admin = log_in("root")
    expect admin.post("/permits", permit_of(900, "2027-06")).text_at("error") == "first_permit"
    expect admin.post("/permits", permit_of(1000)).status() == 201
    expect admin.post("/permits", permit_of(900, "2027-06")).int_at("number") == 2

    milder = permit_of(1000).replace(`"percentile":100`, `"percentile":50`)
    expect admin.post("/permits", milder).text_at("field") == "tiers"
    expect admin.post("/permits", permit_of(0)).text_at("field") == "cap_kg"

    listed = admin.get("/permits")
    expect listed.int_at("permits.size") == 2 and listed.json_at("permits.0.cap_kg") == "1000.000"
  })
}
