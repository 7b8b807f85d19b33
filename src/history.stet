// One boiler's records, gathered from the store: each hour's levels, its shutdowns and its checks.
import ./calendar { Hour }
import ./calibration { Calibration }
import ./records { Boiler, Channel }
import ./series { Sample }
import ./units { Level, Positive }

// The level that counts for one monitor's hour.
// - `missing`: the monitor gave nothing.
// - `reported`: it's what the monitor sent.
// - `corrected`: a correction took the place of what the monitor sent.
// - `left_out`: so did a correction that has no level for this monitor.
pub type Counted = missing | reported(Level) | corrected(Level) | left_out

pub fn Counted.level(self) -> Level? {
  match self {
    :reported(level) | :corrected(level) => level
    :missing | :left_out => none
  }
}

pub fn Counted.is_corrected(self) -> Bool { self is :corrected(_) | :left_out }

// A version of an hour's reading, and the name of the account that recorded it.
pub data Source { version: Int, by: Text }

// One hour's levels. One that's above zero or corrected is from `source`, an index into its
// history's `sources`. Holding a name here would slow a long history by half.
pub data Levels { concentration: Counted = :missing, flow: Counted = :missing, source: u32? = none }

// A shutdown that hasn't been withdrawn.
pub data Stop { number: Int, from: Hour, until: Hour }

// A boiler's records. `hours` has each hour that has ended, starting with the boiler's first.
pub data History {
  boiler: Boiler,
  hours: List<Levels>,
  sources: List<Source>,
  stops: List<Stop>,
  concentration_checks: Calibration,
  flow_checks: Calibration,
}

pub fn History.hour(self, index: Int) -> Hour { @boiler.first_hour.plus(index) }

pub fn History.counted(self, monitor: Channel, index: Int) -> Counted {
  match monitor {
    :concentration => @hours[index].concentration
    :flow => @hours[index].flow
  }
}

pub fn History.source(self, index: Int) -> read Source? { @sources.get(try @hours[index].source) }

pub fn History.checks(self, monitor: Channel) -> read Calibration {
  match monitor {
    :concentration => @concentration_checks
    :flow => @flow_checks
  }
}

// A monitor's level for the hour at `index`, if it's above zero and no check puts it in doubt.
pub spec fn History.sample(self, monitor: Channel, index: Int) -> Sample? {
  (hour, levels) = (try Hour.of(Int(@boiler.first_hour) + index), try @hours.get(index))
  match monitor {
    :concentration => valid_sample(hour, levels.concentration, @concentration_checks)
    :flow => valid_sample(hour, levels.flow, @flow_checks)
  }
}

spec fn valid_sample(hour: Hour, counted: Counted, checks: Calibration) -> Sample? {
  level = try Positive.of(try counted.level())
  if checks.is_in_doubt(hour) { none } else { Sample { hour, level } }
}
