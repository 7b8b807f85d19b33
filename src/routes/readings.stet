// The monitors' hourly readings, and technicians' corrections to them.
import error
import json { Json }
import server/http { Request, Response, SignedIn }
import server/verbs { Verbs }
import ../access
import ../calendar { GivenHour, Hour }
import ../records { Boiler, Entry, Numbered, Reading, Reason }
import ../state { database }
import ../units { Level }

pub fn add_routes(edit router: http.Router<Text>) {
  router.read("GET /boilers/:boiler/readings/:hour", list_versions)
  router.write("PUT /boilers/:boiler/readings/:hour", correct)
  router.with(http.Options { max_body: 2 << 20 }, group => {
    group.write("POST /boilers/:boiler/readings", report)
  })
}

fn check_hour(boiler: Boiler, hour: Hour, now: Moment) {
  if hour < boiler.first_hour {
    fail error.conflict("{hour.start()} is before the boiler's first hour", code: "too_early")
  }

  if hour >= Hour.containing(now) {
    fail error.conflict("the hour from {hour.start()} hasn't ended", code: "not_ended")
  }
}

data HourlyReading { hour: GivenHour, concentration: Level?, flow: Level? }
type HourlyReadings = List<HourlyReading> where it.size <= 10_000
data Batch is Json { readings: HourlyReadings }
data Receipt is Json { added: Int, repeated: Int }

// A monitor may send a reading again, even after it's been corrected, but can't change it.
fn report(caller: SignedIn<Text>, request: Request, boiler: Str, batch: Batch) -> Response {
  database.write(request, caller, (state, tx) => {
    recorded = access.authorize(tx, :report_readings)
    found = error.found(state.boiler(boiler))
    var added = 0
    before = copy state  // The rule on versions goes by the state that the change began with.
    for HourlyReading { hour, concentration, flow } in batch.readings {
      check_hour(found, hour, tx.now)
      version = before.reported_version(boiler, hour)
      if state.readings.get((boiler, hour, version)) is some(first) {
        if first.record.concentration != concentration or first.record.flow != flow {
          fail error.conflict(
            "{hour.start()} already has a different reading",
            code: "already_reported",
          )
        }
      } else {
        record = Reading { concentration, flow, reason: none }
        state.readings.insert((boiler, hour, version), Entry { record, recorded })
        added += 1
      }
    }

    http.json_of(200, Receipt { added, repeated: batch.readings.size - added })
  })
}

data Correction is Json { concentration: Level?, flow: Level?, reason: Reason }

fn correct(
  caller: SignedIn<Text>,
  request: Request,
  boiler: Str,
  hour: GivenHour,
  sent: Correction,
) -> Response {
  database.write(request, caller, (state, tx) => {
    record = Reading { concentration: sent.concentration, flow: sent.flow, reason: sent.reason }
    entry = Entry { record, recorded: access.authorize(tx, :correct_readings) }
    check_hour(error.found(state.boiler(boiler)), hour, tx.now)

    // Version 1 is left for the monitor's reading, which may be yet to come.
    last = state.readings.all().under((boiler, hour)).reversed().limit(1).keys().first()
    number = max(last.map(key => key.2) else 0, 1) + 1
    state.readings.insert((boiler, hour, number), entry)
    http.json_of(200, entry.numbered(number))
  })
}

data Versions is Json { versions: List<Numbered<Reading>> }

fn list_versions(_: SignedIn<Text>, request: Request, boiler: Str, hour: GivenHour) -> Versions {
  database.read(request, state => {
    _ = error.found(state.boiler(boiler))
    rows = state.readings.all().under((boiler, hour))
    Versions { versions: rows.map(row => row.value().numbered(row.key().2)) }
  })
}
