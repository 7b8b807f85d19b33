// What a monthly report says, and what calls for an amendment to it.
import format { Flat }
import json { Json }
import ./allowance { Window }
import ./calendar { Hour }
import ./figure { Figure, Totals, Value }
import ./permit { Cap }
import ./records { Reason }
import ./units { Kg, Positive }

pub data BoilerTotals { boiler: Text, totals: Flat<Totals> }

pub data Summary {
  emitted_kg: Kg,
  twelve_month_kg: Kg,
  cap_kg: Cap,
  is_over_cap: Bool,
  boilers: List<BoilerTotals>,
}

pub Summary is Json

pub fn Summary.of(window: Window, take boilers: List<BoilerTotals>) -> Summary {
  Window { emitted_kg, twelve_month_kg, cap_kg, .. } = window
  Summary { emitted_kg, twelve_month_kg, cap_kg, is_over_cap: twelve_month_kg > cap_kg, boilers }
}

// How a month differs from its last filing. The summary is the whole month's, as corrected.
pub data Difference { change_kg: Kg, changed_hours: Int, summary: Flat<Summary> }
pub Difference is Json

// Returns none if there's nothing to amend. Hours can change even though their totals don't.
pub fn Difference.between(filed: Summary, current: Summary, changed_hours: Int) -> Difference? {
  claim (result is none) == (current == filed and changed_hours == 0)
  claim if result is some(found) {
    found.summary.value == current
      and filed.emitted_kg + found.change_kg == current.emitted_kg
      and found.changed_hours == changed_hours
  }

  if current == filed and changed_hours == 0 { return none }
  Difference {
    change_kg: current.emitted_kg - filed.emitted_kg,
    changed_hours,
    summary: Flat(current),
  }
}

// `correction` is the name that earlier builds stored the difference under.
pub data Amendment { reason: Reason, correction: Flat<Difference> }
pub Amendment is Json

pub fn Amendment.summary(self) -> Summary { @correction.value.summary.value }

// An hour's figure once each of `figures` is laid over those before it.
spec fn standing_figure(figures: [Figure], hour: Hour) -> Figure? {
  last = try figures.last()
  if last.hour() == hour { last } else { standing_figure(figures[..figures.size - 1], hour) }
}

// Whether `filed` leaves this figure's hour with the same levels, each measured or not alike.
spec fn is_on_file(figure: Figure, filed: [Figure]) -> Bool {
  standing = standing_figure(filed, figure.hour()) else return false
  match (standing, figure) {
    (:off(_), :off(_)) => true
    (:measured(was) | :substituted(was), :measured(now) | :substituted(now)) => {
      is_alike(was.concentration, now.concentration) and is_alike(was.flow, now.flow)
    }
    else => false
  }
}

spec fn is_alike(was: Value, now: Value) -> Bool {
  was.level == now.level and (was.substitution is none) == (now.substitution is none)
}

// The current figures that differ from the last that was filed for their hour. `filings` is oldest
// first.
pub fn changed_figures(filings: [List<Figure>], current: [Figure]) -> List<Figure> {
  spec filed = filings.flat_map(filing => filing)
  claim result == current.filter(figure => not is_on_file(figure, filed))

  var standing = Map<Hour, Substance?>()
  for done, filing in filings {
    invariant holds(standing, filings[..done].flat_map(each => each))

    for index, figure in filing {
      invariant holds(standing, filings[..done].flat_map(each => each) + filing[..index])

      standing[figure.hour()] = substance(figure)
    }
  }

  current.filter(figure => standing.get(figure.hour()) != some(substance(figure)))
}

spec fn holds(standing: Map<Hour, Substance?>, filed: [Figure]) -> Bool {
  every hour: Hour {
    if standing_figure(filed, hour) is some(figure) {
      standing.get(hour) == some(substance(figure))
    } else {
      not standing.has(hour)
    }
  }
}

// With the pending changes laid over all that was filed, every hour stands as it does today.
pub proof fn no_correction_is_missed(filings: [List<Figure>], current: [Figure], figure: Figure) {
  require current.has(figure)
  require every other in current { other.hour() != figure.hour() or other == figure }

  spec filed = filings.flat_map(filing => filing)
  claim is_on_file(figure, filed + changed_figures(filings, current))

  a_later_layer_wins(filed, current.filter(each => not is_on_file(each, filed)), figure.hour())
}

proof fn a_later_layer_wins(filed: [Figure], layer: [Figure], hour: Hour) {
  claim if any figure in layer { figure.hour() == hour } {
    standing_figure(filed + layer, hour) is some(found)
      and layer.has(found)
      and found.hour() == hour
  } else {
    standing_figure(filed + layer, hour) == standing_figure(filed, hour)
  }

  if layer.size > 0 { a_later_layer_wins(filed, layer[..layer.size - 1], hour) }
}

// Each value's level, and whether it was measured. An estimate's basis is left out, or a gap that's
// still open would call for an amendment every hour as it grew.
type Substance { concentration: (Positive, Bool), flow: (Positive, Bool) }

fn substance(figure: Figure) -> Substance? {
  match figure {
    :off(_) => none
    :measured(emission) | :substituted(emission) => Substance {
      concentration: (emission.concentration.level, emission.concentration.substitution is none),
      flow: (emission.flow.level, emission.flow.substitution is none),
    }
  }
}
