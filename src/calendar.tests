test "an hour is read with any offset, and written in UTC" {
  expect Hour.read("2027-03-01T10:00:00+01:00")?.text() == "2027-03-01T09:00:00Z"
}

test "a time inside an hour isn't an hour" {
  expect Hour.read(each("2027-03-01T09:30:00Z", "2027-03-01T09:00:00.001Z", "2027-03-01", ""))
    is none
}

test "a request may name the years 2000 to 2099" {
  expect is_given("2000-01-01T00:00:00Z") and is_given("2099-12-31T23:00:00Z")
  expect not is_given("1999-12-31T23:00:00Z") and not is_given("2100-01-01T00:00:00Z")
}

fn is_given(text: Str) -> Bool {
  Hour.read(text) is some(hour) and GivenHour.of(hour) is not none
}

test "each month begins at the hour that the one before it ends" {
  var until = Hour.read("1999-01-01T00:00:00Z")
  for month in YearMonth { year: 1999, month: 1 }.through(YearMonth { year: 2101, month: 12 }) {
    span = Span.of_month(month)
    expect span.from == until
    until = span.until
  }
}
