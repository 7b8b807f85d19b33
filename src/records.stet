// What the plant's people and monitors put on record.
import error
import format { Flat }
import json { Json }
import ./allowance { Run, Window }
import ./calendar { GivenHour }
import ./units { HourlyKg, Level, Positive }

// Who recorded something, and when.
pub data Stamp { by: Text, at: Moment }
pub Stamp is Json

// A record as it's stored. Its number, which counts from 1, is the last part of its key.
pub data Entry<T> { record: T, recorded: Stamp }

// A record that can be withdrawn, as when it was made by mistake. It then stays on file, and no
// longer counts.
pub data Revocable<T> { record: T, recorded: Stamp, withdrawn: Withdrawal? = none }
pub data Withdrawal { reason: Reason, recorded: Stamp }

// A record as it's sent.
pub data Numbered<T> {
  number: Int,
  record: Flat<T>,
  recorded: Stamp,
  withdrawn: Withdrawal? = none,
}

pub Numbered<T: Json> is Json

pub fn Entry.numbered(take self, number: Int) -> Numbered<T> {
  Entry { record, recorded } = take self
  Numbered { number, record: Flat(record), recorded }
}

pub fn Revocable.numbered(take self, number: Int) -> Numbered<T> {
  Revocable { record, recorded, withdrawn } = take self
  Numbered { number, record: Flat(record), recorded, withdrawn }
}

pub fn Revocable.withdraw(take self, take reason: Reason, take recorded: Stamp) -> Revocable<T> {
  if @withdrawn is not none {
    fail error.conflict("it's already withdrawn", code: "already_withdrawn")
  }

  @withdrawn = Withdrawal { reason, recorded }
  self
}

pub type BoilerName = Text
  where 1 <= it.size <= 64 and it.bytes.all(c => c is 'a'..='z' | '0'..='9' | '-'),
    "must be 1 to 64 lower-case letters, digits or hyphens"

// Its emissions count from `first_hour` on. The potential levels are the most that it can give off,
// and fill a gap when there's too little data for anything milder. `idle_flow` is the most that its
// stack draws when cold.
pub data Boiler {
  first_hour: GivenHour,
  potential_concentration: Positive,
  potential_flow: Positive,
  idle_flow: Level = 0,
}
  where idle_flow * 10 <= potential_flow,
    "must have an idle_flow of at most a tenth of its potential_flow"

pub Boiler is Json

pub type Reason = Text
  where not it.is_blank() and it.size <= 2_000, "must be 1 to 2,000 bytes of text"

// One version of an hour's reading. A level is none if its monitor gave nothing. Only a
// technician's correction has a reason.
pub data Reading { concentration: Level?, flow: Level?, reason: Reason? }
pub Reading is Json

// Each boiler has these two monitors.
pub type Channel = concentration | flow

pub fn Reading.level(self, monitor: Channel) -> Level? {
  match monitor {
    :concentration => @concentration
    :flow => @flow
  }
}

pub type Outcome = passed | failed

// A calibration check.
pub data Check { monitor: Channel, at: Moment, outcome: Outcome }
pub Check is Json

// The boiler is off from `from` up to, but not including, `until`.
pub data Shutdown { from: GivenHour, until: GivenHour, reason: Reason }
  where from < until, "must end after it starts"

pub Shutdown is Json

// What the boiler normally gives off from `from` up to, but not including, `until`.
pub data UsualRate { from: GivenHour, until: GivenHour, kg_per_hour: HourlyKg }
  where from < until, "must end after it starts"

pub UsualRate is Json

pub type PlanName = Text where 1 <= it.size <= 200
pub type Runs = List<Run> where 1 <= it.size <= 1_000

// An adopted plan, with the window that had the least allowance left when it was adopted.
// `replaces` is the number of the plan that was withdrawn to make way for it.
pub data Plan { name: PlanName, runs: Runs, tightest: Window, replaces: Int? = none }
pub Plan is Json
