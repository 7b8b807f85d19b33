// Twelve-month totals, what they leave of the cap, and whether planned runs fit in that.
import json { Json }
import time { YearMonth }
import ./calendar { GivenHour, Hour, Span }
import ./permit { Cap }
import ./units { HourlyKg, Kg, Percent }

// A boiler is to run from `from` up to, but not including, `until`.
pub data Run { boiler: Text, from: GivenHour, until: GivenHour, kg_per_hour: HourlyKg }
  where from < until, "must end after it starts"

fn Run.kg_during(self, span: Span) -> Kg {
  @kg_per_hour * max(min(Int(@until), Int(span.until)) - max(Int(@from), Int(span.from)), 0)
}

// However the calendar or the present divides a run, none of it is lost or counted twice.
pub proof fn a_divided_run_adds_up(run: Run, from: Hour, middle: Hour, until: Hour) {
  require from <= middle <= until

  spec whole = run.kg_during(Span { from, until })
  claim run.kg_during(Span { from, until: middle }) + run.kg_during(Span { from: middle, until })
    == whole
  claim if from <= run.from and run.until <= until {
    whole.units == run.kg_per_hour.units * (Int(run.until) - Int(run.from))
  }
}

// `emitted_kg` is the whole plant's total for the hours that have ended, and `hours_left` is the
// rest. `usual_kg` is what the usual rates give for those, where no run takes their place.
pub data Month { month: YearMonth, emitted_kg: Kg, usual_kg: Kg, hours_left: Span, cap_kg: Cap }

fn Month.planned_kg(self, runs: [Run]) -> Kg {
  claim result.units == grams_between(runs, Int(@hours_left.from), Int(@hours_left.until))

  runs.sum(run => run.kg_during(@hours_left))
}

pub spec fn grams_between(runs: [Run], from: Int, until: Int) -> Int {
  runs.sum(run => run.grams_between(from, until))
}

spec fn Run.grams_between(self, from: Int, until: Int) -> Int {
  (start, end) = (max(Int(@from), from), min(Int(@until), until))
  if start < end { @kg_per_hour.units * (end - start) } else { 0 }
}

pub spec fn Month.grams(self, runs: [Run]) -> Int {
  @emitted_kg.units
    + @usual_kg.units
    + grams_between(runs, Int(@hours_left.from), Int(@hours_left.until))
}

// A month, and the twelve that end with it. `remaining_kg` is negative if they pass the cap.
pub data Window {
  month: YearMonth,
  emitted_kg: Kg,
  planned_kg: Kg,
  usual_kg: Kg = 0,  // The default is for plans that were stored before there were usual rates.
  twelve_month_kg: Kg,
  cap_kg: Cap,
  remaining_kg: Kg,
}

pub Window is Json

// The grams that the twelve months ending at `months[last]` leave of their cap.
pub spec fn grams_left(months: [Month], runs: [Run], last: Int) -> Int {
  require 11 <= last < months.size

  twelve = months[last - 11..last + 1]
  months[last].cap_kg.units - twelve.sum(each => each.grams(runs))
}

// Whether every twelve of the months stay within their cap.
pub spec fn have_room(months: [Month], runs: [Run]) -> Bool {
  every last in 11..months.size { grams_left(months, runs, last) >= 0 }
}

// Whether these are the same runs in the same order, and none has a lower rate in `higher`.
spec fn are_raised(lower: [Run], higher: [Run]) -> Bool {
  lower.size == higher.size and every at, run in lower {
    run.from == higher[at].from
      and run.until == higher[at].until
      and run.kg_per_hour <= higher[at].kg_per_hour
  }
}

pub proof fn higher_rates_need_more_room(
  months: [Month],
  adopted: [Run],
  lower: [Run],
  higher: [Run],
) {
  require are_raised(lower, higher)

  claim if have_room(months, adopted + higher) { have_room(months, adopted + lower) }

  prove every each in months { each.grams(adopted + lower) <= each.grams(adopted + higher) } by {
    higher_rates_give_more(lower, higher, Int(each.hours_left.from), Int(each.hours_left.until))
  }
}

proof fn higher_rates_give_more(lower: [Run], higher: [Run], from: Int, until: Int) {
  require are_raised(lower, higher)

  claim grams_between(lower, from, until) <= grams_between(higher, from, until)

  if lower.size > 0 {
    higher_rates_give_more(lower[..lower.size - 1], higher[..lower.size - 1], from, until)
  }
}

// The window that ends with each of the consecutive `months`, from the twelfth on.
pub fn windows(months: [Month], runs: [Run]) -> List<Window> {
  require months.size >= 12

  claim result.size == months.size - 11
  claim every last in 11..months.size {
    result[last - 11].remaining_kg.units == grams_left(months, runs, last)
  }

  totals = months.map(each => each.emitted_kg + each.usual_kg + each.planned_kg(runs))

  // Without this step, the proof needs a long search.
  prove every at, each in months { totals[at].units == each.grams(runs) }
  var found = List<Window>()
  for last in 11..months.size {
    Month { month, emitted_kg, usual_kg, cap_kg, .. } = months[last]
    planned_kg = totals[last] - emitted_kg - usual_kg
    twelve_month_kg = totals[last - 11..last + 1].sum()
    remaining_kg = cap_kg - twelve_month_kg
    found.push(Window {
      month,
      emitted_kg,
      planned_kg,
      usual_kg,
      twelve_month_kg,
      cap_kg,
      remaining_kg,
    })
  }

  found
}

// A plan's runs, each cut to `percent` of its rate.
pub data Cut { percent: Percent, runs: List<Run> }

// `tightest` is the window with the least left, or the first of them.
pub data Verdict { fits: Bool, tightest: Window, months: List<Window>, would_fit: Cut? = none }
  where fits == (tightest.remaining_kg >= 0)

pub Verdict is Json

pub fn judge(months: [Month], runs: [Run]) -> Verdict {
  require months.size >= 12

  claim result.fits == have_room(months, runs) and result.would_fit is none

  found = windows(months, runs)
  tightest = found.min_by(window => window.remaining_kg) else panic("twelve months make a window")
  Verdict { fits: tightest.remaining_kg >= 0, tightest, months: found }
}
