import tasks
import server/scenarios { TestClient, power_loss, start, wait }
import ../figure { Emission }
import ../model { BoilerMonth, World }
import ../scenes {
  add_boiler, add_readings, boiler_from, correct_reading, hire, hourly, plant_with_no_boilers,
  plant_with_short_lookbacks, send_check, with_server, with_server_on_january_8,
}
import ../twins { Twin, month_at, restart }
import ../units { Kg, Level }

with scenarios

const february = "/reports/2027-02"

// A plant that measured 1 kg in each of February's last six hours, and in March's first.
fn plant_with_february(cap_kg: Int = 1_000) -> TestClient {
  admin = plant_with_short_lookbacks(february_28(18), cap_kg)
  add_readings(admin, hourly(february_28(18), [100, 100, 100, 100, 100, 100, 100]))
  admin
}

fn february_28(hour: Int) -> Text { "2027-02-28T{hour}:00:00Z" }

test "a filed report and its hours outlast a correction and a power loss" {
  with_server(() => {
    admin = plant_with_february()
    filed = hire(admin, "meg", "manager").post(february, "")
    expect filed.json_at("filed.emitted_kg") == "6.000"
    hours = admin.get("{february}/boilers/b1").json_at("filed")
    expect hours == admin.get("/boilers/b1/hours/2027-02").json_at("hours")

    correct_reading(admin, february_28(20), 500, 10_000)
    power_loss()
    start([])
    expect admin.get(february).json_at("filed") == filed.json_at("filed")
    expect admin.get("{february}/boilers/b1").json_at("filed") == hours
  })
}

test "a report says whether the cap was passed" {
  with_server(() => {
    cap_kg = each(5, 6)
    filed = plant_with_february(cap_kg).post(february, "")
    expect filed.json_at("filed.is_over_cap") == "{cap_kg == 5}"
  })
}

test "a month is filed after it ends, and only once even if two try together" {
  with_server(() => {
    admin = plant_with_february()
    expect admin.post("/reports/2027-03", "").text_at("error") == "not_ended"
    expect admin.get(february).status() == 404
    statuses = simulate(only: [], () => tasks.map_index(2, _ => admin.post(february, "").status()))
    expect statuses.sorted() == [201, 409]
  })
}

test "reports are listed twelve at a time, newest first" {
  with_server_on_january_8(() => {
    admin = plant_with_no_boilers(175_000)
    add_boiler(admin, "b1", "2027-02-01T00:00:00Z")
    months = YearMonth { year: 2025, month: 12 }.through(YearMonth { year: 2026, month: 12 })
    for month in months { expect admin.post("/reports/{month}", "").status() == 201 }

    first = json.decode<Reports>(admin.get("/reports").body)
    expect first.reports.map(shown => shown.month) == months[1..].reversed()
    cursor = first.next else panic("there's another page")
    last = json.decode<Reports>(admin.get("/reports?cursor={cursor}").body)
    expect last.reports.map(shown => shown.month) == [months[0]] and last.next is none

    again = admin.post("/reports/2026-12", "")
    expect again.status() == 409 and again.text_at("error") == "already_filed"
  })
}

const reason = `{"reason":"audit"}`

test "a correction shows at once, and each amendment holds what changed since the last filing" {
  with_server(() => {
    admin = plant_with_february()
    expect admin.post("{february}/amendments", reason).status() == 404
    filed = admin.post(february, "")
    expect admin.get(february).body == filed.body
    expect admin.post("{february}/amendments", reason).text_at("error") == "unchanged"

    correct_reading(admin, february_28(20), 500, 10_000)
    expect admin.get(february).json_at("pending_amendment.change_kg") == "4.000"
    expect admin.get("{february}/boilers/b1").json_at("pending.0.kg") == "5.000"
    expect admin.post("{february}/amendments", reason).json_at("emitted_kg") == "10.000"
    correct_reading(admin, february_28(20), 100, 10_000)
    expect admin.post("{february}/amendments", reason).json_at("change_kg") == "-4.000"

    power_loss()
    start([])
    (shown, hours) = (admin.get(february), admin.get("{february}/boilers/b1"))
    expect shown.json_at("filed") == filed.json_at("filed")
    expect shown.int_at("amendments.size") == 2 and not shown.contains("pending_amendment")
    expect hours.int_at("filed.size") == 6 and hours.int_at("pending.size") == 0
    expect hours.int_at("amendments.0.hours.size") == 1
    expect [0, 1].map(i => hours.json_at("amendments.{i}.hours.0.kg")) == ["5.000", "1.000"]
  })
}

test "corrections that cancel out still show" {
  with_server(() => {
    admin = plant_with_february()
    _ = admin.post(february, "")
    correct_reading(admin, february_28(20), 150, 10_000)
    correct_reading(admin, february_28(21), 50, 10_000)
    shown = admin.get(february)
    expect shown.json_at("pending_amendment.change_kg") == "0.000"
    expect shown.int_at("pending_amendment.changed_hours") == 2
  })
}

test "a check that fails in March amends February" {
  with_server(() => {
    admin = plant_with_february()
    _ = admin.post(february, "")
    _ = send_check(admin, "flow", february_28(22), "passed")
    _ = send_check(admin, "flow", "2027-03-01T08:00:00Z", "failed")
    expect admin.post("{february}/amendments", reason).int_at("changed_hours") == 2

    // The gap goes on growing, but February's estimates don't move.
    wait(2h)
    expect not admin.get(february).contains("pending_amendment")
  })
}

test "a change to one month amends the twelve-month totals of those after it" {
  with_server(() => {
    admin = plant_with_february()
    for month in ["2026-12", "2027-01", "2027-02"] { _ = admin.post("/reports/{month}", "") }
    _ = admin.put("/boilers/b2", boiler_from("2027-02-01T00:00:00Z"))
    expect admin.post("{february}/amendments", reason).int_at("changed_hours") == 28 * 24
    _ = admin.put("/boilers/b2", boiler_from("2027-01-31T23:00:00Z"))

    listed = admin.get("/reports")
    expect listed.int_at("reports.0.pending_amendment.changed_hours") == 0
    expect listed.json_at("reports.0.pending_amendment.twelve_month_kg") == "67306.000"
    expect listed.json_at("reports.1.pending_amendment.change_kg") == "100.000"
    expect not listed.json_at("reports.2").contains("pending_amendment")
  })
}

test "corrections and amendments that are sent at once each count just once" {
  with_server(() => {
    admin = plant_with_february()
    _ = admin.post(february, "")
    correct_reading(admin, february_28(18), 200, 10_000)
    _ = simulate(only: [], () => tasks.map_index(3, i => {
      if i > 0 { correct_reading(admin, february_28(18 + i), 200, 10_000) }
      reply = admin.post("{february}/amendments", reason)
      expect reply.status() == 201 or reply.text_at("error") == "unchanged"
    }))

    // Each of the three corrections adds 1 kg to an hour of its own.
    shown = json.decode<Report>(admin.get(february).body)
    hours = json.decode<ReportHours>(admin.get("{february}/boilers/b1").body)
    expect shown.pending_amendment is none
    expect hours.amendments.sum(amended => amended.hours.size) == 3
    expect shown.amendments.map(each => each.record.value.correction.value.change_kg)
      == hours.amendments.map(amended => Kg(amended.hours.size))
  })
}

// A month as the model had it when it was filed or amended, or as it has it today.
data Snapshot { summary: Summary, hours: Map<Text, List<Figure>> }

fn snapshot(world: World, figures: [BoilerMonth], month: YearMonth) -> Snapshot {
  hours = Map.of(figures.filter(each => each.month == month), each => (each.boiler, each.figures))
  Snapshot { summary: world.summary(figures, month), hours }
}

fn Snapshot.hours_of(self, boiler: Str) -> List<Figure> { @hours.get(boiler) else [] }

// What an hour counts for: its mass, each level and whether it was measured. It's none if it's off.
data Counted { kg: Kg, levels: [Level; 2], is_measured: [Bool; 2] }

fn laid_over(take hours: Map<Hour, Counted?>, figures: [Figure]) -> Map<Hour, Counted?> {
  for figure in figures {
    match figure {
      :off(off) => hours[off.hour] = none
      :measured(emission) | :substituted(emission) => {
        Emission { hour, kg, concentration, flow } = emission
        is_measured = [concentration.substitution is none, flow.substitution is none]
        hours[hour] = Counted { kg, levels: [concentration.level, flow.level], is_measured }
      }
    }
  }

  hours
}

fn difference_between(earlier: Snapshot, later: Snapshot) -> Difference? {
  var changed_hours = 0
  for boiler, figures in later.hours {
    was = laid_over(Map(), earlier.hours_of(boiler))
    changed_hours += laid_over(Map(), figures).count((hour, now) => was.get(hour) != some(now))
  }

  if changed_hours == 0 and later.summary == earlier.summary { return none }
  change_kg = later.summary.emitted_kg - earlier.summary.emitted_kg
  Difference { change_kg, changed_hours, summary: Flat(later.summary) }
}

// `snapshots` has the month as it was filed, as it was at each amendment, and as it is today.
fn check_totals(shown: Report, snapshots: [Snapshot]) {
  expect shown.filed == snapshots[0].summary
  differences = shown.amendments.map(each => some(each.record.value.correction.value))
    + [shown.pending_amendment]
  expect differences
    == List.filled_by(snapshots.size - 1, i => difference_between(snapshots[i], snapshots[i + 1]))
}

fn check_hours(shown: ReportHours, boiler: Str, snapshots: [Snapshot]) {
  layers = [shown.filed] + shown.amendments.map(each => each.hours) + [shown.pending]
  expect layers.size == snapshots.size
  for index, amended in shown.amendments { expect amended.number == index + 1 }

  var standing = Map<Hour, Counted?>()
  for index, layer in layers {
    // A layer has only hours that changed, each with the sources that it had at the time.
    figures = snapshots[index].hours_of(boiler)
    changes = laid_over(Map(), layer)
    expect changes.all((hour, counted) => standing.get(hour) != some(counted))
    expect layer == figures.filter(figure => changes.has(figure.hour()))

    standing = laid_over(standing, layer)
    expect standing == laid_over(Map(), figures)
  }
}

// Files the month, or amends it if it's filed. `filings` has a snapshot for each that was accepted.
fn file_or_amend(twin: Twin, month: YearMonth, edit filings: Map<YearMonth, List<Snapshot>>) {
  today = snapshot(twin.world, twin.world.boiler_months(), month)
  if filings.get(month)?.last() is some(last) {
    reply = twin.admin.post("/reports/{month}/amendments", reason)
    if difference_between(last, today) is none {
      expect reply.text_at("error") == "unchanged"
      return
    }

    expect reply.status() == 201
  } else if month < model.month_of(twin.world.now) {
    expect twin.admin.post("/reports/{month}", "").status() == 201
  } else {
    expect twin.admin.post("/reports/{month}", "").text_at("error") == "not_ended"
    return
  }

  filings.get_or_insert(month, []).push(today)
}

test "a report, with its amendments laid over it, gives today's figures and totals" (seed: u64) {
  set_time_limit(5m)
  with_server(() => {
    var twin = Twin.open(seed), filings = Map<YearMonth, List<Snapshot>>()
    months = [-1, [-13, -12, -2, 0][twin.rng.below(4)]].map(offset => month_at(offset))
    for _ in 0..30 {
      match twin.rng.below(20) {
        0 => restart()
        1 | 2 => twin.pass_time()
        3..=8 => {
          month = months[twin.rng.below(2)]
          file_or_amend(twin, month, edit filings)
        }
        else => twin.change_records()
      }

      figures = twin.world.boiler_months()
      listed = json.decode<Reports>(twin.admin.get("/reports").body).reports
      expect listed.map(shown => shown.month) == filings.keys().sorted().reversed()
      for shown in listed {
        check_totals(shown, filings[shown.month] + [snapshot(twin.world, figures, shown.month)])
      }
    }

    for month, filed in filings {
      snapshots = filed + [snapshot(twin.world, twin.world.boiler_months(), month)]
      check_totals(json.decode<Report>(twin.admin.get("/reports/{month}").body), snapshots)
      for log in twin.world.boilers {
        shown = twin.admin.get("/reports/{month}/boilers/{log.name}")
        check_hours(json.decode<ReportHours>(shown.body), log.name, snapshots)
        today = twin.admin.get("/boilers/{log.name}/hours/{month}").json_at("hours")
        expect json.decode<List<Figure>>(today) == snapshots[filed.size].hours_of(log.name)
      }
    }
  })
}
