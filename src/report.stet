// What a monthly report says, and what counts as a correction to it.
import format { Flat }
import json { Json }
import ./allowance { Window }
import ./calendar { Hour }
import ./ledger { Figure, Totals }
import ./permit { Cap }
import ./records { Reason }
import ./units { Kg, Positive }

pub data BoilerTotals { boiler: Text, totals: Flat<Totals> }

pub data Summary {
  emitted_kg: Kg,
  twelve_month_kg: Kg,
  cap_kg: Cap,
  is_over_cap: Bool,
  boilers: List<BoilerTotals>,
}

pub Summary is Json

pub fn Summary.of(window: Window, take boilers: List<BoilerTotals>) -> Summary {
  Window { emitted_kg, twelve_month_kg, cap_kg, .. } = window
  Summary { emitted_kg, twelve_month_kg, cap_kg, is_over_cap: twelve_month_kg > cap_kg, boilers }
}

// How a month differs from its last filing. The summary is the whole month's, as corrected.
pub data Correction { change_kg: Kg, changed_hours: Int, summary: Flat<Summary> }
pub Correction is Json

// Returns none if there's nothing to amend. Hours can change even though their totals don't.
pub fn Correction.between(filed: Summary, current: Summary, changed_hours: Int) -> Correction? {
  if current == filed and changed_hours == 0 { return none }
  Correction {
    change_kg: current.emitted_kg - filed.emitted_kg,
    changed_hours,
    summary: Flat(current),
  }
}

pub data Amendment { reason: Reason, correction: Flat<Correction> }
pub Amendment is Json

pub fn Amendment.summary(self) -> Summary { @correction.value.summary.value }

// The current figures that differ from the last that was filed for their hour. `filings` is oldest
// first.
pub fn changed_figures(filings: [List<Figure>], current: [Figure]) -> List<Figure> {
  var standing = Map<Hour, Substance?>()
  for filing in filings {
    for figure in filing { standing[figure.hour()] = substance(figure) }
  }

  current.filter(figure => standing.get(figure.hour()) != some(substance(figure)))
}

// Each value's level, and whether it was measured. An estimate's basis is left out, or a gap that's
// still open would call for an amendment every hour as it grew.
type Substance { concentration: (Positive, Bool), flow: (Positive, Bool) }

fn substance(figure: Figure) -> Substance? {
  match figure {
    :off(_) => none
    :measured(emission) | :substituted(emission) => Substance {
      concentration: (emission.concentration.level, emission.concentration.substitution is none),
      flow: (emission.flow.level, emission.flow.substitution is none),
    }
  }
}
