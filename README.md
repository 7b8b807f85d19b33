# Boiler Emission Cap

An HTTP service that totals one plant's stack emissions against a rolling twelve-month cap. It fills
monitor outages under the permit's rules, refuses production plans that would pass the cap, and keeps
filed reports as they were, with corrections shown as amendments.

## Running it

    stet build
    ADMIN_NAME=root ADMIN_PASSWORD='a long password' tmp/main

It listens on `HOST` and `PORT` (127.0.0.1:8080), and keeps its data in the folder `DATA` (data/).
In another terminal:

```sh
TOKEN=$(curl -s 127.0.0.1:8080/login --json '{"name":"root","password":"a long password"}' |
  sed 's/.*"token":"\([^"]*\)".*/\1/')
api() { curl -s -X "$1" "127.0.0.1:8080$2" -H "Authorization: Bearer $TOKEN" --json "$3"; echo; }

api POST /permits '{"cap_kg":50000, "availability_hours":8760, "lookback_hours":720, "tiers":[
  {"min_availability":95, "short_gap_hours":24, "percentile":90},
  {"min_availability":90, "short_gap_hours":8, "percentile":95},
  {"min_availability":80, "short_gap_hours":0, "percentile":100}]}'
api PUT /boilers/b1 '{"first_hour":"2026-12-31T21:00:00Z",
  "potential_concentration":1000, "potential_flow":100000}'
api POST /boilers/b1/readings '{"readings":[
  {"hour":"2026-12-31T21:00:00Z", "concentration":250, "flow":80000},
  {"hour":"2026-12-31T22:00:00Z", "flow":80000},
  {"hour":"2026-12-31T23:00:00Z", "concentration":250, "flow":80000}]}'
api POST /boilers/b1/shutdowns '{"from":"2027-01-01T00:00:00Z", "until":"2040-01-01T00:00:00Z",
  "reason":"mothballed"}'
api GET /boilers/b1/hours/2026-12   # 20 kg measured, 80 kg substituted, 20 kg measured
api POST /reports/2026-12           # files 120 kg

api POST /boilers/b1/checks '{"monitor":"flow", "at":"2027-01-02T08:00:00Z", "outcome":"failed"}'
api GET /reports/2026-12            # still 120 kg, with a pending amendment of 30 kg
api POST /reports/2026-12/amendments '{"reason":"the flow monitor failed its check"}'

api POST /plans '{"name":"restart", "runs":[{"boiler":"b1", "from":"2040-01-01T00:00:00Z",
  "until":"2040-05-01T00:00:00Z", "kg_per_hour":20}]}'   # refused: 8,080 kg over the cap
```

## The API

Concentration is in mg/m³, flow in m³/h and mass in kg, each with up to three decimal places. An hour
is named by the time that it starts, `until` isn't included, and months are in UTC. Anyone who's signed
in can read all of the plant's records. An `inspector` can change none of them, and an `admin` has
every role. An error is `{"error": code, "message": …}`.

| Route | Role | What it does |
|-|-|-|
| `POST /login`, `/logout`, `/password` | | Sessions. `/password` takes `old_password` and `new_password`. |
| `POST /accounts`, `GET /accounts`, `POST /accounts/:id/disable` | admin | An account has a `name`, `password` and `role`. |
| `POST /permits` | manager | Supplies the permit. A revision may have a `from` month. |
| `PUT /boilers/:boiler` | manager | Registers a boiler, or corrects it. It may have an `idle_flow`. |
| `POST /boilers/:boiler/readings` | monitor, technician | Reports up to 10,000 hours that have ended. |
| `PUT /boilers/:boiler/readings/:hour` | technician | Corrects `concentration` and `flow`, with a `reason`. |
| `POST /boilers/:boiler/checks` | technician | Records that a monitor `passed` or `failed`. |
| `POST /boilers/:boiler/shutdowns` | operator | Logs hours when the boiler is off. |
| `POST /boilers/:boiler/usual-rates` | operator | Records the `kg_per_hour` that a boiler normally gives off, `from` one hour `until` another. |
| `GET /boilers/:boiler/hours/:month` | | Each hour's figure, and where it came from. |
| `GET /allowance?from=&through=` | | Each month's twelve-month total, and what remains of the cap. |
| `POST /plans/test` | | Says whether a plan `fits`, and saves nothing. |
| `POST /plans` | operator | Adopts a plan, or refuses it with 409 `over_cap`. It may name a plan that it `replaces`. |
| `POST …/:number/withdraw` | as for adding it | Withdraws a check, shutdown, usual rate or plan, with a `reason`. |
| `POST /reports/:month` | manager | Files a month that has ended. |
| `POST /reports/:month/amendments` | manager | Files the pending amendment, with a `reason`. |
| `GET /reports`, `/reports/:month` | | What was `filed`, its `amendments`, and any `pending_amendment`. |
| `GET /reports/:month/boilers/:boiler` | | The hours as filed, and those that have changed since. |

A `GET` of `/permits`, `/boilers`, `/plans`, or a boiler's `checks`, `shutdowns`, `usual-rates` or
`readings/:hour` lists those records, with who made each and when. If a list has a `next`, pass it as
`?cursor=`. To retry a write safely, send an `Idempotency-Key` header.

Plans, reports and amendments are saved one at a time. One that has waited 20 s for its turn gets 429
`busy`, saves nothing and can be sent again.

## Hours to come

For each boiler, an hour that hasn't ended counts the first of these that applies:

1. The sum of its runs, adopted or proposed, even if that's less than usual or a shutdown is logged.
2. Nothing, before its first hour or in a logged shutdown that has had no operating hour. An hour with a
   measured flow at or below the idle flow doesn't count as one. Each shutdown goes by its own hours.
3. Its usual rate. Of several that aren't withdrawn, the one recorded last applies.
4. Nothing.

A month in `/allowance` or a verdict shows the first as `planned_kg` and the third as `usual_kg`, and both
count in `twelve_month_kg`. A usual rate is never refused over the cap, so the allowance may go negative.
A plan that was stored before there were usual rates shows a `usual_kg` of 0.

## Replacing a plan, and what would fit

`POST /plans` and `/plans/test` take an optional `replaces`, the number of an adopted plan, and judge the
new plan as if that one were withdrawn. Adopting it withdraws the old one, with the reason "replaced by
plan N". If it's refused, the old one stands. An unknown number gets 409 `no_plan`, and a withdrawn one
409 `already_withdrawn`.

A verdict that doesn't fit has `would_fit`, if any share of the plan from 0.1 to 99.9 percent would. Its
`percent` is the highest such share, in tenths. Its `runs` have each `kg_per_hour` cut to that share and
rounded up to the gram, and are ready to send with the same `replaces`.

## Permit revisions

Of the revisions that have begun by a month, the one with the latest `from` applies, for both its cap and
its rules for gaps. One without `from` begins before every month, and a tie goes to the one recorded last.

So once a revision's `from` is this month or earlier, a new one without `from` gets 409 `needs_from`, and
isn't saved.

## Corrections

A correction applies only to a monitor whose reported level for that hour is above zero, even if that's
reported later. Where the monitor reported nothing or zero, the value stays the same gap, though the
correction is kept and listed.

Where a correction leaves out or zeroes a level that was reported above zero, the gap's cause is `corrected`,
ahead of any other.

Wherever an hour is shown, each measured value has the `version` of the reading that it came from, and
`by`, the account that recorded that version. So does the `substitution` of a `corrected` gap, and an off hour
if a correction applies to either of its levels. A change in those or in a cause alone calls for no amendment.
Filed hours stay as they were filed, so an earlier build's may lack them, or show a `corrected` gap by another
cause.

## When a boiler is off

A boiler's `idle_flow` is the most that its stack draws when cold. It may be from 0 to a tenth of the
`potential_flow` that's sent with it, and is 0 if it's left out or the boiler was stored without one. Like
the rest of a corrected boiler, it applies to past hours too.

A boiler is off only in a logged shutdown. There, each hour goes by its levels after the corrections that
count. A *low* flow is one above zero and at or below the idle flow, and a *high* one is above the idle flow.

| Concentration | No flow | A flow of zero | A low flow | A high flow |
|-|-|-|-|-|
| None | off | off | operating | operating |
| Zero | off | off | off | operating |
| Above zero | operating | off, unless the flow is doubted | off, unless the flow is doubted | operating, and ends the shutdown |

A flow is doubted if a failed check puts it in doubt, and the hour is then an operating hour. Only a
concentration above zero with a high flow ends a shutdown, whether or not a check doubts them. After any other
hour it goes on. Outside a shutdown, or once a reading has ended it, the idle flow makes no difference.

So in a logged shutdown, **two monitors that are silent or send zeros, or a flow monitor that's stuck at or below
the idle flow and hasn't failed a check, look like a boiler that's off.**

## How a gap is filled

A gap is a run of operating hours in which a monitor gave nothing, gave zero, was struck out by a correction
or was put in doubt by a failed check. Concentration and flow are filled separately, an hour at a time:

1. The monitor's *availability* is the valid share of the last `availability_hours` operating hours,
   including this one. The first tier whose `min_availability` it reaches applies.
2. A gap of up to that tier's `short_gap_hours` takes the average of its two `neighbors`.
3. A longer gap, or one that's still open, takes the tier's `percentile` (by nearest rank) of the last
   `lookback_hours` valid hours before it.
4. Below every tier, or with no earlier valid hour, it takes the boiler's `potential` level, or the
   lookback's highest if that's more.

Steps 3 and 4 never give less than the average of whatever neighbors the gap has. A substituted value
shows its `cause`, `method`, permit revision, availability, gap length, neighbors and lookback.

A level that's measured in a shutdown that no reading has ended counts for its own hour. But in filling that
monitor's gaps, the hour is passed over like an off hour: for neighbors, lookback, availability and gap length.

## Known limits

These follow the rules above, but may surprise you.

Figures:
- **A cold reading outside a shutdown, or after one has ended, still fills gaps,** and can make an estimate far
  too low. Log a shutdown for every hour that the stack is cold.
- A draft with no concentration is an operating hour, so it counts a little though the boiler is cold.
- One warm hour, with a concentration and a flow just above the idle flow, ends a whole shutdown. Its other
  hours are then filled as gaps, with no warning, unless a new shutdown is logged from the next hour.
- A manager can raise the limit on `idle_flow` by raising `potential_flow`, and so turn off measured hours in a
  logged shutdown. The boiler's versions show who did it.
- A `first_hour` that's mistyped as too early can't be put right. Only a logged shutdown clears those hours.
- While the clock is set back, hours that are already reported stop counting, so a plan over the cap may be
  adopted. It stays adopted once the clock is right.

Readings and corrections:
- An hour's two levels have to be reported together. If one comes first, the other gets 409, and that gap stays.
- A correction replaces both levels, so one that gives a single level makes the other a gap.
- A correction that leaves out the levels of the reading that ended a shutdown brings the shutdown back, and
  later hours may go off with it. Only the corrected hour shows the correction.
- A correction gets 200 even if it counts for nothing, because its monitors reported nothing or zero.

Size:
- With 50 boilers and a long lookback, a request that spans about ten years of readings can get 504. For
  `/allowance`, ask for fewer months. `GET /reports` does so if its page's months are that far apart, and each
  report can still be read singly.
- Filed hours are kept in memory and on disk. 72 filings that each changed every hour of 49 boilers took 1 GB.

## What's proved, and what's tested

The proofs trust the store, and cover calls that return. Three gaps apply to all that follows:

- **Gathering an hour's levels is partly only tested:** that a correction counts where it should, and that
  the last version of a reading or a boiler is taken. The rules below go by the levels and the idle flow that
  were gathered.
- **An estimate's exact method and level are only tested.** Totals and verdicts are proved to add the
  estimates up, whatever they are. An estimate can also follow the rules and be far too low, as "Known limits"
  says.
- **That a reply shows what was worked out is only tested.**

Proved, about each hour that has ended:
- From a boiler's first hour on, each has exactly one figure.
- It's off exactly when "When a boiler is off" says so, and it then names a shutdown that covers it.
- Any other hour's mass is above zero: its concentration times its flow, rounded up to the gram.
- Whatever the idle flow, no hour counts as zero outside a logged shutdown, or with one level above zero
  and the other missing. Nor does one whose flow is above the idle flow, or one with a concentration above
  zero and a doubted flow.
- With an idle flow of 0, every hour with both levels above zero is an operating hour, and ends a shutdown.
- In an operating hour, a value is measured exactly when its level, after corrections, is above zero and no
  failed check puts it in doubt. Otherwise the `cause` that it shows is true.
- `no_reading` and `zero_reading` are shown only where the monitor itself reported nothing or zero.
- No correction makes a value measured unless its reported level for that hour is above zero.
- A measured value's `version` is a stored one of that hour, with that level, and `by` is who recorded it.
  That of a `corrected` gap or an off hour is a stored correction of a level that was reported above zero.
- Figures go by all of that boiler's checks and shutdowns that aren't withdrawn, and by no others.

Proved, about estimates:
- A substituted value shows the true permit revision, availability, gap length, neighbors and lookback, and
  is worked out from just those and the boiler's potential level.
- No gap is filled from a level that was measured in a shutdown that no reading had ended.
- With the same neighbors and lookback, lower availability or a longer gap never gives a lower estimate.
- An estimate by a percentile is at least as high as that share of the lookback.

Proved, about the permit:
- A month's revision is the one that "Permit revisions" describes. If their starts differ, the order of
  recording them changes no month's cap or rules for gaps.

Proved, about plans:
- A plan that gets a verdict fits exactly when no twelve calendar months that have yet to end, however
  far off, would pass the cap in force at their end.
- Each of those totals counts every boiler's hours once: by their figures if they've ended, and otherwise
  as "Hours to come" describes. It goes by every plan, usual rate and shutdown that isn't withdrawn, apart
  from a plan that's being replaced.
- The runs in `would_fit` are the plan's own, cut to its `percent`, and they fit. No higher tenth of a
  percent does, and if a refusal has no `would_fit`, none does at all.
- A plan is saved only with a verdict that its own runs fit. That the verdict is still current isn't
  proved, but is checked on every call, as described below.

Proved, about what's stored, and also checked on every write:
- No route changes or erases a filed report, its hours, an amendment or any other plant record, except
  to mark a check, shutdown, usual rate or plan as withdrawn.
- A record is added or withdrawn only by a role that has that duty. Which role has which is only tested.
- A plan can be replaced only while it stands, so never twice. The same write withdraws it, by the same
  account and naming the new plan.
- A correction is saved as version 2 or later, and the reported reading is kept as an earlier version.
- A report or an amendment is saved together with a list of hours. That they're the right hours is only
  tested.

Proved, about reports and amendments:
- Given a boiler's filed hours and today's, the pending ones are just those that were never filed, whose
  levels differ, or that moved between measured, substituted and off. Laid over the filed hours, they
  leave no such difference.
- The months that a report or an amendment is totaled from have every boiler's figures, and no usual rates.
  The totals that it then shows are only tested.

Proved, about taking turns:
- A plan, filing or amendment that doesn't get its turn fails. The 20 s, the 429 and sending it again are
  only tested.

Checked each time that a revision of the permit is saved:
- It's the one in force in its first month, or in this month if it has no `from`. The 409 is only tested.

Checked each time that a plan is saved:
- No record has changed and no hour has ended since its verdict. It's proved that every write is counted,
  so this check misses none.
- The adopted runs are added up again, and the verdict can't show more room than they leave in any twelve
  months that have yet to end. The boilers' figures and usual rates aren't added up again.

Only tested, on drawn histories against a separate, plain model (src/model.tests):
- Gathering an hour's levels, and an estimate's exact method and level.
- Which cause, check or shutdown an hour names when several apply.
- That a report's hours and totals, with each amendment and the pending one laid over them, give today's
  figures, whatever usual rates are recorded.
- That a plan which fits is adopted, and so are the runs in `would_fit` if they're sent.
- That a refused replacement leaves the old plan standing.
- The numbers that a verdict and `/allowance` show.

Only tested, in other ways:
- The errors for a plan that can't be replaced, and the limit on unfinished runs.
- The 400 for a bad `idle_flow`, and that an earlier build's boilers get one of 0.
- That what an earlier build filed reads as it did, and that today's rules show as a pending amendment.
- That a boiler's `first_hour` never moves later.
- Requests that arrive together, and that a line of plans doesn't hold up the monitors.
- Turning times into hours, signing in, disabling accounts, the JSON, and surviving crashes and disk faults.
