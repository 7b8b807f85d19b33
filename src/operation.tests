// Draws the hours, with a shutdown's number for each that's off. In `readings`, * shows emissions.
fn drawn(readings: Str, spans: [(Hour, Hour)]) -> Text {
  var stops = List<Stop>()
  for (from, until) in spans { stops.push(Stop { number: stops.size + 1, from, until }) }
  found = statuses(0, readings.bytes.map(c => c == '*'), stops)
  found.map(status => if status is :off(number) { "{number}" } else { "r" }).join("")
}

test "a silent boiler is running unless a shutdown is logged" {
  expect drawn("......", []) == "rrrrrr"
  expect drawn("......", [(4, 99), (-5, 2)]) == "22rr11"
}

test "shutdowns may overlap" { expect drawn("......", [(0, 4), (1, 2), (3, 5)]) == "11133r" }

test "emissions end a shutdown early, but not one that starts later" {
  expect drawn("..*...", [(0, 6), (1, 5), (4, 5)]) == "11rr3r"
}
