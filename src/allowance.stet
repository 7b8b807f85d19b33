// Twelve-month totals, and what they leave of the cap.
import json { Json }
import time { YearMonth }
import ./permit { Cap }
import ./units { Kg }

// What the whole plant has given off in a month so far, and the cap that's in force then.
pub data Month { month: YearMonth, emitted_kg: Kg, cap_kg: Cap }

// A month, and the twelve that end with it. `remaining_kg` is negative if they pass the cap.
pub data Window {
  month: YearMonth,
  emitted_kg: Kg,
  twelve_month_kg: Kg,
  cap_kg: Cap,
  remaining_kg: Kg,
}

pub Window is Json

// The window that ends with each of the consecutive `months`, from the twelfth on.
pub fn windows(months: [Month]) -> List<Window> {
  require months.size >= 12

  var found = List<Window>()
  for last in 11..months.size {
    Month { month, emitted_kg, cap_kg } = months[last]
    twelve_month_kg = months[last - 11..last + 1].sum(each => each.emitted_kg)
    found.push(Window {
      month,
      emitted_kg,
      twelve_month_kg,
      cap_kg,
      remaining_kg: cap_kg - twelve_month_kg,
    })
  }

  found
}
