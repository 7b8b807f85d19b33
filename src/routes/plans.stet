// Production plans. An adopted plan holds its share of the allowance until its hours have passed,
// or it's withdrawn.
import format { Flat }
import json { Json }
import server/http { Request, Response, SignedIn }
import server/verbs { Verbs }
import ../access
import ../allowance { Verdict }
import ../calendar { Hour }
import ../planning { Judgment }
import ../records { Numbered, Plan, PlanName, Runs }
import ../state { database, State }
import ./inputs { Explained, Paging }
import ./slow

pub fn add_routes(edit router: http.Router<Text>) {
  router.read("GET /plans", list)
  router.write("POST /plans/:number/withdraw", withdraw)
  router.with(http.Options { ..slow.options, max_body: 512 << 10 }, group => {
    group.read("POST /plans/test", try_out)
    group.write("POST /plans", adopt)
  })
}

data Plans is Json { plans: List<Numbered<Plan>>, next: Text? }

fn list(_: SignedIn<Text>, request: Request, paging: Paging) -> Plans {
  database.read(request, state => {
    page =
      state.plans.all().page(paging.cursor, paging.limit, (number, row) => row.numbered(number))
    Plans { plans: page.items, next: page.next }
  })
}

data Proposal is Json { name: PlanName, runs: Runs, replaces: Int? = none }

fn Proposal.judge(self, state: State, now: Hour) -> Judgment {
  planning.judge(state, @runs, @replaces, now)
}

fn try_out(_: SignedIn<Text>, request: Request, proposal: Proposal) -> Verdict {
  now = Hour.containing(Clock.now())
  database.read(request, state => proposal.judge(state, now).verdict)
}

data Refusal is Json { error: Text, message: Text, verdict: Flat<Verdict> }

// The verdict is on the very state that the plan is added to, so two plans can't both take the same
// allowance, or replace the same plan.
fn adopt(caller: SignedIn<Text>, request: Request, proposal: Proposal) -> Response {
  slow.in_turn(caller, :operate, () => {
    prepared = slow.prepare(request, (state, now) => proposal.judge(state, now))
    database.write(request, caller, (state, tx) => {
      recorded = access.authorize(tx, :operate)
      now = Hour.containing(tx.now)
      judgment = prepared.if_current(state, now) else proposal.judge(state, now)
      verdict = judgment.verdict
      tightest = verdict.tightest
      if not verdict.fits {
        message =
          "the twelve months to {tightest.month} would pass the cap by {-tightest.remaining_kg} kg"
        refusal = Refusal { error: "over_cap", message, verdict: Flat(verdict) }
        return http.json(409, json.encode(refusal))
      }

      http.json_of(201, state.adopt(proposal.name, judgment, recorded))
    })
  })
}

fn withdraw(caller: SignedIn<Text>, request: Request, number: Int, sent: Explained) -> Response {
  database.write(request, caller, (state, tx) => {
    recorded = access.authorize(tx, :operate)
    http.json_of(200, state.withdraw_plan(number, sent.reason, recorded))
  })
}
