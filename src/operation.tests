// Draws the hours, with a shutdown's number for each that's off, and s for each that runs though
// its shutdown goes on. In `readings`, * shows emissions, and ? may have run.
fn drawn(readings: Str, spans: [(Hour, Hour)]) -> Text {
  var stops = List<Stop>()
  for (from, until) in spans { stops.push(Stop { number: stops.size + 1, from, until }) }
  shown = readings.bytes.map(c => match c {
    '*' => Signal.emitting
    '?' => Signal.may_have_run
    else => Signal.idle
  })

  found = statuses_from(0, shown, stops)
  marks = found.map(status => match status {
    :off(number) => "{number}"
    :running_in_shutdown => "s"
    :running => "r"
  })

  marks.join("")
}

test "a silent boiler is running unless a shutdown is logged" {
  expect drawn("......", []) == "rrrrrr"
  expect drawn("......", [(4, 99), (-5, 2)]) == "22rr11"
}

test "shutdowns may overlap" { expect drawn("......", [(0, 4), (1, 2), (3, 5)]) == "11133r" }

test "emissions end a shutdown early, but not one that starts later" {
  expect drawn("..*...", [(0, 6), (1, 5), (4, 5)]) == "11rr3r"
}

test "an hour that may have run counts, and doesn't end its shutdown" {
  expect drawn("?.?.*.", [(0, 6)]) == "s1s1rr"
}
