// One monitor's record over a boiler's operating hours, from which its gaps are filled. An hour's
// *position* counts only the hours that were added, so one that's passed over neither ends a gap
// nor lengthens it.
import ./calendar { Hour }
import ./estimate { Estimate, Evidence, Method }
import ./permit { Permit }
import ./units { Percent, Positive }

// A valid reading.
pub data Sample { hour: Hour, level: Positive }

// Each operating hour has its sample, or none if it's in a gap.
spec fn valid_in(hours: [Sample?]) -> [Sample] { hours.filter_map(each => each) }

pub type Series {
  pub readonly potential: Positive,
  pub readonly hours: ProofOnly<List<Sample?>> = proof_only([]),
  samples: List<Sample> = [],
  positions: List<Int> = [],  // Each sample's position.
  pub readonly size: Int = 0,
}
  claim @size == @hours.size and @samples == valid_in(@hours) and @positions.size == @samples.size
  claim every position in @positions { @hours.get(position) is some(some(_)) }
  claim every end in 0..=@hours.size {
    every at, position in @positions { (position < end) == (at < valid_in(@hours[..end]).size) }
  }

pub fn Series.new(potential: Positive) -> Series { Series { potential } }

// Adds the next operating hour, with its valid level if it has one.
pub fn Series.push(edit self, hour: Hour, valid: Positive?) {
  claim @hours == old @hours + [valid.map(level => Sample { hour, level })]

  if valid is some(level) {
    @samples.push(Sample { hour, level })
    @positions.push(@size)
  }

  @size += 1
  @hours = proof_only(@hours + [valid.map(level => Sample { hour, level })])
}

// The valid hours that were ranked for a percentile.
pub data LookbackRange { first: Hour, last: Hour, valid_hours: Int }

// All that an inspector needs to work an estimate out again.
pub data Basis {
  method: Method,
  availability: Percent,
  gap_hours: Int,
  before: Sample?,
  after: Sample?,  // While this is none, the gap is open and its estimates may still change.
  lookback: LookbackRange?,
}

// An hour of a gap, with all of the hours in its monitor's series.
pub spec data GapHour { hours: List<Sample?>, position: Int, permit: Permit, potential: Positive }

spec fn GapHour.earlier(self) -> [Sample?] { @hours[..@position.clamp(0, @hours.size)] }

spec fn GapHour.onward(self) -> [Sample?] { @hours[@earlier().size..] }

spec fn GapHour.lookback(self) -> [Sample] {
  valid_in(@earlier()).last_items(@permit.lookback_hours)
}

// The permit's estimate from this gap's own neighbors and sorted lookback.
spec fn GapHour.estimate(self, availability: Percent, gap_hours: Int) -> Estimate {
  require 0 <= gap_hours <= Int.max_value()

  estimate.estimate(@permit.tiers, availability, gap_hours, Evidence {
    before: valid_in(@earlier()).last()?.level,
    after: valid_in(@onward()).first()?.level,
    ranked: @lookback().map(sample => sample.level).sorted(),
    potential: @potential,
  })
}

// Whether all of `basis` is true of this hour, and `level` is the estimate that follows from it.
pub spec fn GapHour.is_filled_by(self, level: Positive, basis: Basis) -> Bool {
  if not (0 <= @position < @hours.size) { return false }
  recent = @hours[max(@position + 1 - @permit.availability_hours, 0)..@position + 1]
  gap_start = (@earlier().find_last_where(each => each is not none) else -1) + 1
  gap_end = @position + (@onward().find_where(each => each is not none) else @onward().size)
  basis.before == valid_in(@earlier()).last()
    and basis.after == valid_in(@onward()).first()
    and basis.gap_hours == gap_end - gap_start
    and basis.availability.units == 1000 * valid_in(recent).size / recent.size
    and basis.lookback?.first == @lookback().first()?.hour
    and basis.lookback?.last == @lookback().last()?.hour
    and (basis.lookback?.valid_hours else 0) == @lookback().size
    and @estimate(basis.availability, basis.gap_hours) == Estimate { method: basis.method, level }
}

// An hour never counts less than it would have with better availability, or in a shorter gap.
pub proof fn a_filled_hour_gains_nothing_from_scarcity(
  hour: GapHour,
  level: Positive,
  basis: Basis,
  higher_availability: Percent,
  shorter_gap_hours: Int,
) {
  require hour.is_filled_by(level, basis)
  require higher_availability >= basis.availability and 0 <= shorter_gap_hours <= basis.gap_hours

  claim level >= hour.estimate(higher_availability, shorter_gap_hours).level
}

// Fills the hour at `position`, which has no valid level. To fill many, go forward and pass the
// same `ranking` each time.
pub fn Series.fill(
  self,
  position: Int,
  permit: Permit,
  edit ranking: Ranking,
) -> (Positive, Basis) {
  proved require 0 <= position < @hours.size and @hours[position] is none and ranking.is_for(self)
  claim ranking.is_for(self)
  claim GapHour { hours: @hours, position, permit, potential: @potential }.is_filled_by(
    result.0, result.1,
  )

  next = @valid_before(position)
  (before, after) = (@samples.get(next - 1), @samples.get(next))
  gap_start = if next > 0 { @positions[next - 1] + 1 } else { 0 }
  gap_hours = (@positions.get(next) else @size) - gap_start

  // No valid hour lies between two samples that are next to each other.
  prove every other in gap_start..gap_start + gap_hours { @hours[other] is none }

  availability = @availability(position, permit.availability_hours)

  oldest = max(next - permit.lookback_hours, 0)
  ranking.move_to(@samples, oldest, next)
  spec past = valid_in(@hours[..position]).last_items(permit.lookback_hours)
  prove past == @samples[oldest..next]
  lookback = before.map(last => {
    LookbackRange { first: @samples[oldest].hour, last: last.hour, valid_hours: next - oldest }
  })

  evidence = Evidence {
    before: before?.level,
    after: after?.level,
    ranked: ranking.levels,
    potential: @potential,
  }

  found = estimate.estimate(permit.tiers, availability, gap_hours, evidence)
  (found.level, Basis { method: found.method, availability, gap_hours, before, after, lookback })
}

fn Series.valid_before(self, position: Int) -> Int {
  proved require 0 <= position <= @hours.size
  claim result == valid_in(@hours[..position]).size
  claim @samples == valid_in(@hours[..position]) + valid_in(@hours[position..])

  @positions.partition_point(each => each < position)
}

// The valid share of the latest operating hours, up to and including this one. It's rounded down,
// so that it never reaches a tier that the exact share misses.
fn Series.availability(self, position: Int, hours: Int) -> Percent {
  proved require 0 <= position < @hours.size and hours > 0

  end = position + 1
  start = max(end - hours, 0)
  Percent.units((@valid_before(end) - @valid_before(start)) * 1000 / (end - start))
}

// The levels of one series' `samples[start..end]`, lowest first. A monitor that keeps dropping out
// has thousands of gaps a year, whose lookbacks barely differ, so each isn't sorted afresh.
pub type Ranking { levels: List<Positive> = [], start: Int = 0, end: Int = 0 }
  claim @levels.is_sorted()

spec fn Ranking.ranks(self, samples: [Sample]) -> Bool {
  0 <= @start <= @end <= samples.size
    and is_permutation(@levels, samples[@start..@end].map(sample => sample.level))
}

// Whether it's new, or was last moved along this series.
pub spec fn Ranking.is_for(self, series: Series) -> Bool { @ranks(series.samples) }

pub fn Ranking.new() -> Ranking { Ranking {} }

fn Ranking.move_to(edit self, samples: [Sample], start: Int, end: Int) {
  proved require @ranks(samples) and 0 <= start <= end <= samples.size
  claim @ranks(samples)
  claim @levels == samples[start..end].map(sample => sample.level).sorted()

  if @start <= start < @end <= end {
    for dropped, sample in samples[@start..start] {
      invariant @levels.is_sorted()
      invariant is_permutation(@levels, samples[@start + dropped..@end].map(each => each.level))

      _ = @levels.remove(@rank_of(sample.level))
    }

    for added, sample in samples[@end..end] {
      invariant @levels.is_sorted()
      invariant is_permutation(@levels, samples[start..@end + added].map(each => each.level))

      @levels.insert(@rank_of(sample.level), sample.level)
    }
  } else {
    @levels = samples[start..end].map(sample => sample.level)
    @levels.sort()
  }

  @start = start
  @end = end
}

fn Ranking.rank_of(self, level: Positive) -> Int { @levels.partition_point(each => each < level) }
