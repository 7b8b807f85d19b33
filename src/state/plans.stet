// Saves plans, and finds the runs that they hold.
part of state

// The only way to add a plan. It panics if anything has been saved since the judgment was made, or
// another hour has ended.
pub fn State.adopt(
  edit self,
  name: PlanName,
  judgment: Judgment,
  recorded: Stamp,
) -> Numbered<Plan> {
  require judgment.edition == @edition and judgment.now == Hour.containing(recorded.at)
  proved require planning.would_fit(judgment.state, judgment.runs, judgment.now)

  claim @plans.differs_only_at(old @plans, result.number)
  claim @plans.row(result.number) is some(saved) and saved.record.runs == judgment.runs

  number = @plans.size() + 1
  row = Revocable {
    record: Plan { name, runs: judgment.runs, tightest: judgment.verdict.tightest },
    recorded,
  }

  @plans.insert(number, row)
  @edition += 1  // A second plan in the same change has to be judged on top of this one.
  row.numbered(number)
}

pub fn State.withdraw_plan(
  edit self,
  number: Int,
  reason: Reason,
  recorded: Stamp,
) -> Numbered<Plan> {
  row = error.found(@plans.get(number)).withdraw(reason, recorded)
  @plans.put(number, row)
  row.numbered(number)
}

// The runs of every plan that hasn't been withdrawn.
pub spec fn State.adopted_runs(self) -> [Run] {
  @plans.entries().flat_map(((_, row)) => if row.withdrawn is none { row.record.runs } else { [] })
}

// The adopted runs that have hours still to come.
pub fn State.unfinished_runs(self, now: Hour) -> List<Run> {
  claim result == @adopted_runs().filter(run => run.until > now)

  numbers = in_order(@unfinished_plans(now))
  spec unfinished = @plans.entries().filter(((_, row)) => is_unfinished(row, now))
  prove numbers == unfinished.map(entry => entry.0) by {
    same_members_sorted(numbers, unfinished.map(entry => entry.0), (a, b) => a < b)
  }

  plans = numbers.map(number => @plans.get(number) else panic("an indexed plan is stored"))
  prove plans == unfinished.map(entry => entry.1)
  proof finished_plans_add_nothing(@plans.entries(), now)
  plans.flat_map(plan => plan.record.runs.filter(run => run.until > now))
}

fn State.unfinished_plans(self, now: Hour) -> List<Int> {
  claim every number in result {
    @plans.row(number) is some(row) and held_until(row) is some(until) and until > now
  }

  claim every (number, row) in @plans.entries() {
    if held_until(row) is some(until) and until > now { result.has(number) }
  }

  @plans.all_by(it => it.until).after(now).keys()
}

// An index doesn't promise to give each row only once.
fn in_order(numbers: [Int]) -> List<Int> {
  claim result.strictly_sorted((a, b) => a < b)
  claim every number in result { numbers.has(number) }
  claim every number in numbers { result.has(number) }

  var sorted = numbers.sorted()
  sorted.dedup()
  sorted
}

spec fn is_unfinished(plan: Revocable<Plan>, now: Hour) -> Bool {
  plan.withdrawn is none and any run in plan.record.runs { run.until > now }
}

proof fn finished_plans_add_nothing(plans: [(Int, Revocable<Plan>)], now: Hour) {
  claim plans
      .filter(((_, row)) => is_unfinished(row, now))
      .map(entry => entry.1)
      .flat_map(plan => plan.record.runs.filter(run => run.until > now))
    == plans
      .flat_map(((_, row)) => if row.withdrawn is none { row.record.runs } else { [] })
      .filter(run => run.until > now)
}

// The least that the adopted runs leave of the cap in any twelve months that have yet to end.
fn State.left_by_runs_alone(self, now: Hour) -> Kg? {
  runs = @unfinished_runs(now)
  last = plant.last_window(runs, now.month())
  months = plant.empty_months(try @supplied_revisions(), now.month(), last, now)
  allowance.judge(months, runs).tightest.remaining_kg
}
