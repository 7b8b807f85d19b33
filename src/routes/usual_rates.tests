import server/scenarios
import ../scenes { boiler_from, hire, open_plant, send_rate, with_server }
import ../units { Kg }

with scenarios

const reason = `{"reason":"mistake"}`

test "each boiler's usual rates are numbered and listed, and stay on file once withdrawn" {
  with_server(() => {
    admin = open_plant("2027-03-01T09:00:00Z")
    _ = admin.put("/boilers/b2", boiler_from("2027-03-01T09:00:00Z"))
    operator = hire(admin, "olga", "operator")
    numbers = ["b1", "b2", "b1"].map(boiler => {
      send_rate(operator, boiler, "2020-01-01", "2031-01-01", 20).int_at("number")
    })

    expect numbers == [1, 1, 2]

    expect operator.post("/boilers/b1/usual-rates/1/withdraw", reason).status() == 200
    expect operator.post("/boilers/b1/usual-rates/1/withdraw", reason).text_at("error")
      == "already_withdrawn"
    expect operator.post("/boilers/b1/usual-rates/3/withdraw", reason).status() == 404

    listed = admin.get("/boilers/b1/usual-rates")
    expect listed.int_at("usual_rates.size") == 2
    expect listed.text_at("usual_rates.0.withdrawn.reason") == "mistake"
    expect listed.json_at("usual_rates.1.kg_per_hour") == "20.000"
    expect listed.text_at("usual_rates.1.recorded.by") == "olga"
  })
}

test "a usual rate has a run's form and range, and a boiler that's registered" {
  with_server(() => {
    admin = open_plant("2027-03-01T09:00:00Z")
    statuses = [Kg(0), 0.001, 100_000_000, 100_000_000.001].map(kg => {
      send_rate(admin, "b1", "2030-01-01", "2031-01-01", kg).status()
    })

    expect statuses == [400, 201, 201, 400]
    expect send_rate(admin, "b1", "2030-01-01", "2030-01-01", 20).status() == 400
    expect send_rate(admin, "b2", "2030-01-01", "2031-01-01", 20).status() == 404
    expect admin.get("/boilers/b2/usual-rates").status() == 404
  })
}
