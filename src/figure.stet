// An hour's figure and a month's totals, as replies show them and filings store them.
import format { Flat }
import json { Json }
import ./calendar { Hour }
import ./series { Basis }
import ./units { HourlyKg, Kg, Positive }

pub type Cause = no_reading | zero_reading | failed_check(Int) | corrected

// If the cause is `corrected`, it has that correction's `version` and `by`.
pub data Substitution {
  cause: Cause,
  permit: Int,
  basis: Flat<Basis>,
  version: Int? = none,
  by: Text? = none,
}

// The concentration or the flow that an hour counts. It was measured unless it has a substitution.
// A measured one has its source's `version` and `by`, unless it was filed before those were kept.
pub data Value {
  level: Positive,
  substitution: Substitution?,
  version: Int? = none,
  by: Text? = none,
}

pub data Emission { hour: Hour, kg: HourlyKg, concentration: Value, flow: Value }
pub Emission is Json

// If a correction applies to either of its levels, it has that correction's `version` and `by`.
pub data OffHour { hour: Hour, shutdown: Int, version: Int? = none, by: Text? = none }
pub OffHour is Json

// An hour is substituted if either of its values is.
pub type Figure = measured(Emission) | substituted(Emission) | off(OffHour)
pub Figure is Json { tag = :member("status") }

pub fn Figure.hour(self) -> Hour {
  match self {
    :measured(emission) | :substituted(emission) => emission.hour
    :off(off) => off.hour
  }
}

pub fn Figure.kg(self) -> Kg {
  match self {
    :measured(emission) | :substituted(emission) => emission.kg
    :off(_) => 0
  }
}

pub data Totals {
  kg: Kg,
  measured_hours: Int,
  substituted_hours: Int,
  substituted_kg: Kg,
  off_hours: Int,
}

pub Totals is Json

pub fn Totals.of(figures: [Figure]) -> Totals {
  Totals {
    kg: figures.sum(figure => figure.kg()),
    measured_hours: figures.count(figure => figure is :measured(_)),
    substituted_hours: figures.count(figure => figure is :substituted(_)),
    substituted_kg: figures.sum(figure => if figure is :substituted(_) {
      figure.kg()
    } else {
      Kg(0)
    }),
    off_hours: figures.count(figure => figure is :off(_)),
  }
}
