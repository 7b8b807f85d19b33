// What a monthly report says.
import format { Flat }
import json { Json }
import ./allowance { Window }
import ./ledger { Totals }
import ./permit { Cap }
import ./units { Kg }

pub data BoilerTotals { boiler: Text, totals: Flat<Totals> }

pub data Summary {
  emitted_kg: Kg,
  twelve_month_kg: Kg,
  cap_kg: Cap,
  is_over_cap: Bool,
  boilers: List<BoilerTotals>,
}

pub Summary is Json

pub fn Summary.of(window: Window, take boilers: List<BoilerTotals>) -> Summary {
  Window { emitted_kg, twelve_month_kg, cap_kg, .. } = window
  Summary { emitted_kg, twelve_month_kg, cap_kg, is_over_cap: twelve_month_kg > cap_kg, boilers }
}
