// Clock hours and calendar months, all in UTC.
import time { YearMonth }

// An hour in the years 0 to 9999, counted from the start of 1970. It's written as the time at which
// it starts, such as 2027-03-01T09:00:00Z.
pub type Hour = distinct Int where -17_268_672 <= Int(it) <= 70_389_527

pub Hour is Shown {
  fn text(self) -> Text { "{time.Timestamp.of(@start())}" }
}

pub Hour is FromText {
  misfit = "must be the start of an hour, such as 2027-03-01T09:00:00Z"

  fn read(text: Str) -> Hour? {
    moment = try time.parse(text)
    hour = try Hour.of(moment.seconds().floor_div(3600))
    if hour.start() == moment { hour } else { none }
  }
}

// What a request may name. A century keeps a mistyped year from making millions of hours to fill.
pub type GivenHour = Hour where 262_968 <= Int(it) < 1_139_568, "must be in the years 2000 to 2099"
pub type GivenMonth = YearMonth where 2000 <= it.year <= 2099, "must be in the years 2000 to 2099"

pub type GivenMoment = Moment
  where 262_968 * 3600 <= it.seconds() < 1_139_568 * 3600, "must be in the years 2000 to 2099"

pub fn Hour.start(self) -> Moment { Moment.from_seconds(Int(self) * 3600) }

pub fn Hour.end(self) -> Moment { @start() + 1h }

pub fn Hour.containing(moment: Moment) -> Hour { Hour(moment.seconds().floor_div(3600)) }

pub fn Hour.month(self) -> YearMonth { time.date(@start()).year_month() }

pub fn Hour.plus(self, hours: Int) -> Hour { Hour(Int(self) + hours) }

pub fn Hour.since(self, earlier: Hour) -> Int { Int(self) - Int(earlier) }

// The hours from `from` up to, but not including, `until`.
pub data Span { from: Hour, until: Hour }

pub spec fn start_of(month: YearMonth) -> Int { 24 * time.epoch_day(month.first_day()) }

pub spec fn end_of(month: YearMonth) -> Int { 24 * (time.epoch_day(month.last_day()) + 1) }

// Each hour is in its own month's span and in no other, so none is lost or counted twice.
pub proof fn months_divide_the_hours(hour: Hour, month: YearMonth) {
  claim (Int(hour) < start_of(month)) == (hour.month() < month)
  claim (Int(hour) >= end_of(month)) == (hour.month() > month)
}

pub fn Span.of_month(month: YearMonth) -> Span {
  claim Int(result.from) == start_of(month) and Int(result.until) == end_of(month)

  from = Hour.containing(month.first_day().start_of_day())
  Span { from, until: from.plus(24 * month.last_day().day) }
}

pub fn add_months(month: YearMonth, count: Int) -> YearMonth {
  claim month.months_until(result) == count

  month.plus_months(count) else panic("the service's months are far from the years 0 and 9999")
}
