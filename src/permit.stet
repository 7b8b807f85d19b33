// The permit: its cap, and its rules for filling gaps.
import json { Json }
import time { YearMonth }
import ./calendar { GivenMonth }
import ./units { Kg, Percent }

pub type Cap = Kg where 0 < it <= 100_000_000_000
pub type Percentile = Int where 1 <= it <= 100

// Three years of hours at most.
pub type HourCount = Int where 0 <= it <= 26_304
pub type Lookback = HourCount where it >= 1

// How gaps are filled while a monitor's availability is at least `min_availability`. One of up to
// `short_gap_hours` is filled from its neighbors, and a longer one with a percentile of past
// values.
pub data Tier { min_availability: Percent, short_gap_hours: HourCount, percentile: Percentile }

fn Tier.may_precede(self, later: Tier) -> Bool {
  @min_availability > later.min_availability
    and @short_gap_hours >= later.short_gap_hours
    and @percentile <= later.percentile
}

// Below the last tier, a gap counts at the boiler's potential level.
pub type Tiers = List<Tier>
  where every later in 0..it.size {
    every earlier in 0..later { it[earlier].may_precede(it[later]) }
  }, "must go from the highest availability to the lowest, and never get milder"

pub data Permit {
  from: GivenMonth?,             // If it's none, the permit covers all of the past too.
  cap_kg: Cap,                   // For all of the boilers, over any twelve months.
  availability_hours: Lookback,  // Availability is the valid share of this many operating hours.
  lookback_hours: Lookback,      // A percentile is of this many valid hours before the gap.
  tiers: Tiers,
}

pub Permit is Json
pub Tier is Json

// Each revision of the permit, in the order that they were recorded. The first covers every month.
pub data Revisions { permits: List<Permit> } where permits.size > 0 and permits[0].from is none

pub data InForce { number: Int, permit: Permit }

// A revision without `from` begins before every month.
spec fn is_earlier(start: YearMonth?, other: YearMonth?) -> Bool {
  later = other else return false
  if start is some(month) { month < later } else { true }
}

// Of the revisions that have begun by the month, the one that began last, and its number, counting
// from 1. A tie goes to the one that was recorded last.
pub fn Revisions.in_force(self, month: YearMonth) -> InForce {
  claim @permits.get(result.number - 1) == result.permit
  claim if result.permit.from is some(from) { from <= month }
  claim every index, other in @permits {
    is_earlier(month, other.from)
      or is_earlier(other.from, result.permit.from)
      or (other.from == result.permit.from and index < result.number)
  }

  var latest = 0
  for index, permit in @permits {
    start = @permits[latest].from
    takes_over = if permit.from is some(from) {
      (start else from) <= from <= month
    } else {
      start is none
    }

    if takes_over { latest = index }
  }

  InForce { number: latest + 1, permit: @permits[latest] }
}

// Revisions with different starts give the same cap and rules for gaps, in whatever order they're
// recorded.
pub proof fn the_order_of_recording_is_ignored(one: Revisions, other: Revisions, month: YearMonth) {
  require is_permutation(one.permits, other.permits)
  require every a in one.permits {
    every b in one.permits { a.from != b.from or a == b }
  }

  claim one.in_force(month).permit == other.in_force(month).permit
}
