// What a boiler's checks, shutdowns and usual rates have in common.
import server/scenarios { Reply, TestClient }
import ../scenes { add_boiler, hire, plant_with_no_boilers, with_server_on_january_8 }

with scenarios

// The last part of a log's path, the field that its list is in, and a record that it accepts.
data Sample { path: Text, field: Text, record: Text }

const samples: List<Sample> = [
  Sample {
    path: "checks",
    field: "checks",
    record: `{"monitor":"flow","at":"2027-01-08T08:00:00Z","outcome":"passed"}`,
  },
  Sample {
    path: "shutdowns",
    field: "shutdowns",
    record: `{"from":"2027-02-01T00:00:00Z","until":"2027-02-02T00:00:00Z","reason":"service"}`,
  },
  Sample {
    path: "usual-rates",
    field: "usual_rates",
    record: `{"from":"2027-02-01T00:00:00Z","until":"2027-02-02T00:00:00Z","kg_per_hour":20}`,
  },
]

const reason = `{"reason":"mistake"}`

fn plant_with_two_boilers() -> TestClient {
  admin = plant_with_no_boilers(175_000)
  for boiler in ["b1", "b2"] { add_boiler(admin, boiler, "2027-02-01T00:00:00Z") }
  admin
}

// Each listed record's number, and whether it's marked as withdrawn.
fn listed(page: Reply, field: Str) -> List<(Int, Bool)> {
  List.filled_by(page.int_at("{field}.size"), i => {
    (page.int_at("{field}.{i}.number"), page.json_at("{field}.{i}").contains(`"withdrawn"`))
  })
}

test "a boiler's log is listed a page at a time, with what's withdrawn" {
  with_server_on_january_8(() => {
    admin = plant_with_two_boilers()
    for Sample { path, record, .. } in samples {
      for boiler in ["b1", "b1", "b1", "b2"] {
        expect admin.post("/boilers/{boiler}/{path}", record).status() == 201
      }

      expect admin.post("/boilers/b1/{path}/2/withdraw", reason).status() == 200
    }

    for Sample { path, field, .. } in samples {
      first = admin.get("/boilers/b1/{path}?limit=2")
      expect listed(first, field) == [(1, false), (2, true)]
      last = admin.get("/boilers/b1/{path}?limit=2&cursor={first.text_at("next")}")
      expect listed(last, field) == [(3, false)] and not last.body.contains(`"next"`)
      expect [200, 0, 201].map(limit => admin.get("/boilers/b1/{path}?limit={limit}").status())
        == [200, 400, 400]
    }
  })
}

// The statuses for listing, adding to and withdrawing from the log at this path.
fn statuses(client: TestClient, path: Str, record: Str) -> List<Int> {
  [
    client.get(path).status(),
    client.post(path, record).status(),
    client.post("{path}/1/withdraw", reason).status(),
  ]
}

test "an unknown boiler gets 404, after the caller's role and before a check's time" {
  with_server_on_january_8(() => {
    admin = plant_with_two_boilers()
    inspector = hire(admin, "ida", "inspector")
    for Sample { path, record, .. } in samples {
      for sent in [record[..], record.replace("2027", "2030")[..]] {
        expect statuses(admin, "/boilers/b9/{path}", sent) == [404, 404, 404]
        expect statuses(inspector, "/boilers/b9/{path}", sent) == [404, 403, 403]
      }
    }
  })
}
