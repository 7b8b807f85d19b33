// Saves plans, and finds the runs that they hold.
part of state

// The only way to add a plan, which also withdraws any that it replaces. It panics if anything has
// been saved since the judgment was made, or another hour has ended.
pub fn State.adopt(
  edit self,
  name: PlanName,
  judgment: Judgment,
  recorded: Stamp,
) -> Numbered<Plan> {
  require judgment.edition == @edition and judgment.now == Hour.containing(recorded.at)
  proved require planning.fits(judgment.state, judgment.runs, judgment.replaces, judgment.now)

  claim if succeeds {
    @plans.row(result.number) is some(saved)
      and saved.record.runs == judgment.runs
      and saved.record.replaces == judgment.replaces
  }

  claim if succeeds {
    every other: Int {
      other == result.number
        or judgment.replaces == other
        or @plans.row(other) == (old @plans).row(other)
    }
  }

  number = @plans.size() + 1
  if judgment.replaces is some(replaced) {
    _ = @withdraw_plan(replaced, replaced_by(number), recorded)
  }

  row = Revocable {
    record: Plan {
      name,
      runs: judgment.runs,
      tightest: judgment.verdict.tightest,
      replaces: judgment.replaces,
    },
    recorded,
  }

  @plans.insert(number, row)
  @edition += 1  // A second plan in the same change has to be judged on top of this one.
  row.numbered(number)
}

fn replaced_by(number: Int) -> Reason { "replaced by plan {number}" }

pub fn State.withdraw_plan(
  edit self,
  number: Int,
  reason: Reason,
  recorded: Stamp,
) -> Numbered<Plan> {
  row = error.found(@plans.get(number)).withdraw(reason, recorded)
  @plans.put(number, row)
  row.numbered(number)
}

// The runs of every plan that hasn't been withdrawn, and isn't being replaced.
pub spec fn State.adopted_runs(self, replaced: Int?) -> [Run] {
  @plans.entries().flat_map(((number, row)) => if row.withdrawn is none and replaced != number {
    row.record.runs
  } else {
    []
  })
}

// The adopted runs that have hours still to come.
pub fn State.unfinished_runs(self, now: Hour, replaced: Int? = none) -> List<Run> {
  claim result == @adopted_runs(replaced).filter(run => run.until > now)

  numbers = in_order(@unfinished_plans(now).filter(number => replaced != number))
  spec unfinished =
    @plans.entries().filter(((number, row)) => is_unfinished(row, now) and replaced != number)
  prove numbers == unfinished.map(entry => entry.0) by {
    same_members_sorted(numbers, unfinished.map(entry => entry.0), (a, b) => a < b)
  }

  plans = numbers.map(number => @plans.get(number) else panic("an indexed plan is stored"))
  prove plans == unfinished.map(entry => entry.1)
  proof finished_plans_add_nothing(@plans.entries(), replaced, now)
  plans.flat_map(plan => plan.record.runs.filter(run => run.until > now))
}

fn State.unfinished_plans(self, now: Hour) -> List<Int> {
  claim every number in result {
    @plans.row(number) is some(row) and held_until(row) is some(until) and until > now
  }

  claim every (number, row) in @plans.entries() {
    if held_until(row) is some(until) and until > now { result.has(number) }
  }

  @plans.all_by(it => it.until).after(now).keys()
}

// An index doesn't promise to give each row only once.
fn in_order(numbers: [Int]) -> List<Int> {
  claim result.strictly_sorted((a, b) => a < b)
  claim every number in result { numbers.has(number) }
  claim every number in numbers { result.has(number) }

  var sorted = numbers.sorted()
  sorted.dedup()
  sorted
}

spec fn is_unfinished(plan: Revocable<Plan>, now: Hour) -> Bool {
  plan.withdrawn is none and any run in plan.record.runs { run.until > now }
}

proof fn finished_plans_add_nothing(plans: [(Int, Revocable<Plan>)], replaced: Int?, now: Hour) {
  claim plans
      .filter(((number, row)) => is_unfinished(row, now) and replaced != number)
      .map(entry => entry.1)
      .flat_map(plan => plan.record.runs.filter(run => run.until > now))
    == plans
      .flat_map(((number, row)) => if row.withdrawn is none and replaced != number {
        row.record.runs
      } else {
        []
      })
      .filter(run => run.until > now)
}

// The least that the adopted runs leave of the cap in any twelve months that have yet to end.
fn State.left_by_runs_alone(self, now: Hour) -> Kg? {
  runs = @unfinished_runs(now)
  last = plant.last_window_of_runs(runs, now.month())
  months = plant.empty_months(try @supplied_revisions(), now.month(), last, now)
  allowance.judge(months, runs).tightest.remaining_kg
}
