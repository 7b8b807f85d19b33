// The permit's rule for one hour of one monitor's gap.
import ./permit { Percentile, Tiers }
import ./units { Percent, Positive }

// What there is to estimate from.
pub data Evidence {
  before: Positive?,  // The valid readings on either side of the gap.
  after: Positive?,
  ranked: [Positive],  // The lookback's valid readings, lowest first.
  potential: Positive,
}

pub type Method = neighbors | percentile(Percentile) | potential

pub data Estimate { method: Method, level: Positive }

pub fn estimate(
  tiers: Tiers,
  availability: Percent,
  gap_hours: Int,
  evidence: Evidence,
) -> Estimate {
  proved require evidence.ranked.is_sorted()

  // A gap never counts as less than the lower of its neighbors.
  claim if evidence.before is some(before) and evidence.after is some(after) {
    result.level >= min(before, after)
  }

  // A high past value really is high: that share of the lookback is no higher.
  spec covered = evidence.ranked.count(past => past <= result.level)
  claim match result.method {
    :neighbors => evidence.before is not none and evidence.after is not none
    :percentile(percentile) => 100 * covered >= percentile * evidence.ranked.size
    :potential => covered == evidence.ranked.size and result.level >= evidence.potential
  }

  method = method_for(tiers, availability, gap_hours, evidence)
  Estimate { method, level: evidence.level_by(method) }
}

// With the same readings to go by, a plant never gains from lower availability or a longer outage.
pub proof fn scarcer_is_never_milder(
  tiers: Tiers,
  evidence: Evidence,
  availability: Percent,
  lower_availability: Percent,
  gap_hours: Int,
  longer_gap_hours: Int,
) {
  require evidence.ranked.is_sorted()
  require lower_availability <= availability and longer_gap_hours >= gap_hours

  claim estimate(tiers, lower_availability, longer_gap_hours, evidence).level
    >= estimate(tiers, availability, gap_hours, evidence).level
}

fn method_for(tiers: Tiers, availability: Percent, gap_hours: Int, evidence: Evidence) -> Method {
  if evidence.ranked.is_empty() { return :potential }
  tier = tiers.first_where(each => availability >= each.min_availability) else return :potential

  // A gap that's still open may turn out to be long, so it's treated as long until it closes.
  is_closed = evidence.before is not none and evidence.after is not none
  if is_closed and gap_hours <= tier.short_gap_hours {
    :neighbors
  } else {
    :percentile(tier.percentile)
  }
}

// Each method gives at least what the milder ones would. Otherwise a plant could lower its figures
// after a spike by leaving the monitor off.
fn Evidence.level_by(self, method: Method) -> Positive {
  match method {
    :neighbors => @neighbor_level() else panic("a short gap has neighbors")
    :percentile(percentile) => at_least(nearest_rank(@ranked, percentile), @neighbor_level())
    :potential => at_least(at_least(@potential, @ranked.last()), @neighbor_level())
  }
}

// The neighbors' average, rounded up, or else the only neighbor.
fn Evidence.neighbor_level(self) -> Positive? {
  before = @before else return @after
  after = @after else return before
  (before + after).div(2, :up)
}

fn at_least(level: Positive, floor: Positive?) -> Positive { max(level, floor else level) }

fn nearest_rank(ranked: [Positive], percentile: Percentile) -> Positive {
  require not ranked.is_empty()

  ranked[(ranked.size * percentile).ceil_div(100) - 1]
}
