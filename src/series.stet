// One monitor's record over a boiler's operating hours, from which its gaps are filled. An hour's
// *position* counts only operating hours, so a shutdown neither ends a gap nor lengthens it.
import ./calendar { Hour }
import ./estimate { Evidence, Method }
import ./permit { Permit }
import ./units { Percent, Positive }

// A valid reading.
pub data Sample { hour: Hour, level: Positive }

pub type Series {
  potential: Positive,
  samples: List<Sample> = [],
  positions: List<Int> = [],  // Each sample's position.
  size: Int = 0,
}

pub fn Series.new(potential: Positive) -> Series { Series { potential } }

// Adds the next operating hour, with its valid level if it has one.
pub fn Series.push(edit self, hour: Hour, valid: Positive?) {
  if valid is some(level) {
    @samples.push(Sample { hour, level })
    @positions.push(@size)
  }

  @size += 1
}

// The valid hours that were ranked for a percentile.
pub data LookbackRange { first: Hour, last: Hour, valid_hours: Int }

// All that an inspector needs to work an estimate out again.
pub data Basis {
  method: Method,
  availability: Percent,
  gap_hours: Int,
  before: Sample?,
  after: Sample?,  // While this is none, the gap is open and its estimates may still change.
  lookback: LookbackRange?,
}

// Fills the hour at `position`, which has no valid level. To fill many, go forward and pass the
// same `ranking` each time.
pub fn Series.fill(
  self,
  position: Int,
  permit: Permit,
  edit ranking: Ranking,
) -> (Positive, Basis) {
  next = @valid_before(position)
  (before, after) = (@samples.get(next - 1), @samples.get(next))
  gap_start = if next > 0 { @positions[next - 1] + 1 } else { 0 }
  gap_hours = (@positions.get(next) else @size) - gap_start
  availability = @availability(position, permit.availability_hours)

  oldest = max(next - permit.lookback_hours, 0)
  ranking.move_to(@samples, oldest, next)
  lookback = before.map(last => {
    LookbackRange { first: @samples[oldest].hour, last: last.hour, valid_hours: next - oldest }
  })

  evidence = Evidence {
    before: before?.level,
    after: after?.level,
    ranked: ranking.levels,
    potential: @potential,
  }

  found = estimate.estimate(permit.tiers, availability, gap_hours, evidence)
  (found.level, Basis { method: found.method, availability, gap_hours, before, after, lookback })
}

fn Series.valid_before(self, position: Int) -> Int {
  @positions.partition_point(each => each < position)
}

// The valid share of the latest operating hours, up to and including this one. It's rounded down,
// so that it never reaches a tier that the exact share misses.
fn Series.availability(self, position: Int, hours: Int) -> Percent {
  end = position + 1
  start = max(end - hours, 0)
  Percent.units((@valid_before(end) - @valid_before(start)) * 1000 / (end - start))
}

// The levels of one series' `samples[start..end]`, lowest first. A monitor that keeps dropping out
// has thousands of gaps a year, whose lookbacks barely differ, so each isn't sorted afresh.
pub type Ranking { levels: List<Positive> = [], start: Int = 0, end: Int = 0 }

pub fn Ranking.new() -> Ranking { Ranking {} }

fn Ranking.move_to(edit self, samples: [Sample], start: Int, end: Int) {
  if @start <= start < @end <= end {
    for sample in samples[@start..start] { _ = @levels.remove(@rank_of(sample.level)) }
    for sample in samples[@end..end] { @levels.insert(@rank_of(sample.level), sample.level) }
  } else {
    @levels = samples[start..end].map(sample => sample.level)
    @levels.sort()
  }

  @start = start
  @end = end
}

fn Ranking.rank_of(self, level: Positive) -> Int { @levels.partition_point(each => each < level) }
