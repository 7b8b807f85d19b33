// One boiler's records, gathered from the store: each hour's levels, its shutdowns and its checks.
import ./calendar { Hour }
import ./calibration { Calibration }
import ./records { Boiler, Channel }
import ./series { Sample }
import ./units { Level, Positive }

// A version of an hour's reading, the name of the account that recorded it, and whether it's a
// correction that applies to each level.
pub data Source { version: Int, by: Text, corrects_concentration: Bool, corrects_flow: Bool }

// What the monitors gave for one hour, after any corrections. A level that's above zero or
// corrected is from `source`, an index into its history's `sources`. Holding a name here would slow
// a long history by half.
pub data Levels { concentration: Level? = none, flow: Level? = none, source: u32? = none }

// A shutdown that hasn't been withdrawn.
pub data Stop { number: Int, from: Hour, until: Hour }

// A boiler's records. `hours` has each hour that has ended, starting with the boiler's first.
pub data History {
  boiler: Boiler,
  hours: List<Levels>,
  sources: List<Source>,
  stops: List<Stop>,
  concentration_checks: Calibration,
  flow_checks: Calibration,
}

pub fn History.source(self, levels: Levels) -> read Source? { @sources.get(try levels.source) }

// A monitor's level for the hour at `index`, if it's above zero and no check puts it in doubt.
pub spec fn History.sample(self, monitor: Channel, index: Int) -> Sample? {
  (hour, reported) = (try Hour.of(Int(@boiler.first_hour) + index), try @hours.get(index))
  match monitor {
    :concentration => valid_sample(hour, reported.concentration, @concentration_checks)
    :flow => valid_sample(hour, reported.flow, @flow_checks)
  }
}

pub spec fn valid_sample(hour: Hour, reported: Level?, checks: Calibration) -> Sample? {
  level = try Positive.of(try reported)
  if checks.is_in_doubt(hour) { none } else { Sample { hour, level } }
}
