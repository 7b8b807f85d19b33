# Boiler Emission Cap

A factory's permit limits what its boilers may emit over any twelve months. This HTTP service keeps the books
for one such plant. It takes hourly readings from each boiler's two monitors, one for concentration and one for
gas flow, and fills their gaps with estimates that get harsher as data gets scarcer. It shows where each hour's
figure came from, refuses production plans that would pass the cap, and keeps filed reports as they were, with
later corrections shown as amendments.

## A first run

Build the server and start it, with a name and a password for its first admin:

    stet build
    ADMIN_NAME=root ADMIN_PASSWORD='a long password' tmp/main

It listens on `HOST` and `PORT` (127.0.0.1:8080), and keeps its data in the folder `DATA` (data/). In another
terminal, sign in, and supply a permit, a boiler and three hours of readings. The boiler is then shut down until
2040, since it would otherwise be taken to have run with its monitors silent.

```sh
TOKEN=$(curl -s 127.0.0.1:8080/login --json '{"name":"root","password":"a long password"}' |
  sed 's/.*"token":"\([^"]*\)".*/\1/')
api() { curl -s -X "$1" "127.0.0.1:8080$2" -H "Authorization: Bearer $TOKEN" --json "$3"; echo; }

api POST /permits '{"cap_kg":50000, "availability_hours":8760, "lookback_hours":720, "tiers":[
  {"min_availability":95, "short_gap_hours":24, "percentile":90},
  {"min_availability":90, "short_gap_hours":8, "percentile":95},
  {"min_availability":80, "short_gap_hours":0, "percentile":100}]}'
api PUT /boilers/b1 '{"first_hour":"2026-12-31T21:00:00Z",
  "potential_concentration":1000, "potential_flow":100000}'
api POST /boilers/b1/readings '{"readings":[
  {"hour":"2026-12-31T21:00:00Z", "concentration":250, "flow":80000},
  {"hour":"2026-12-31T22:00:00Z", "flow":80000},
  {"hour":"2026-12-31T23:00:00Z", "concentration":250, "flow":80000}]}'
api POST /boilers/b1/shutdowns '{"from":"2027-01-01T00:00:00Z", "until":"2040-01-01T00:00:00Z",
  "reason":"mothballed"}'
```

Now look at the figures and file the month. The hour with no concentration is estimated at the boiler's potential
level, because the monitor has so little good data.

```sh
api GET /boilers/b1/hours/2026-12   # 20 kg measured, 80 kg substituted, 20 kg measured
api GET '/allowance?from=2026-12&through=2026-12'   # 49,880 kg remain
api POST /reports/2026-12           # files 120 kg
```

A failed calibration check changes the figures after the filing, and a plan that asks for too much is refused.

```sh
api POST /boilers/b1/checks '{"monitor":"flow", "at":"2027-01-02T08:00:00Z", "outcome":"failed"}'
api GET /reports/2026-12            # still 120 kg, with a pending amendment of 30 kg
api POST /reports/2026-12/amendments '{"reason":"the flow monitor failed its check"}'

api POST /plans '{"name":"restart", "runs":[{"boiler":"b1", "from":"2040-01-01T00:00:00Z",
  "until":"2040-05-01T00:00:00Z", "kg_per_hour":20}]}'   # refused: 8,080 kg over the cap
```

## How an hour gets its figure

From a boiler's `first_hour` on, each hour that has ended gets one figure. The boiler is either *off* and counts
nothing, or the hour is an *operating hour*, whose mass is its concentration times its flow, rounded up to the
gram. Each of those two values is *measured* if its level, after corrections, is above zero and no failed
calibration check puts it in doubt. Otherwise it's in a *gap*, and an estimate is *substituted* for it.

Figures follow from the records as they stand, so a late reading, a check or a corrected boiler changes past
hours too.

### How a gap is filled

A gap is a run of operating hours in which a monitor has no measured value. Concentration and flow are filled
separately, an hour at a time:

1. The monitor's *availability* is the valid share of the last `availability_hours` operating hours,
   including this one. The first of the permit's tiers whose `min_availability` it reaches applies.
2. A gap of up to that tier's `short_gap_hours` takes the average of its two `neighbors`.
3. A longer gap, or one that's still open, takes the tier's `percentile` (by nearest rank) of the last
   `lookback_hours` valid hours before it.
4. Below every tier, or with no earlier valid hour, it takes the boiler's `potential` level, or the
   lookback's highest if that's more.

Steps 3 and 4 never give less than the average of whatever neighbors the gap has. A substituted value
shows its `cause`, `method`, permit revision, availability, gap length, neighbors and lookback.

Hours that are off are passed over in finding neighbors, lookback, availability and gap length. So is an hour
that the monitor measured in a shutdown that no reading had ended, though that level counts for its own hour.

### When a boiler is off

A boiler is off only in a shutdown that an operator has logged. There, each hour goes by its levels, after
corrections, and by the boiler's `idle_flow`, which is the most that its stack draws when cold. That may be
from 0 to a tenth of the `potential_flow` that's sent with it, and is 0 if it's left out or the boiler was stored
without one. A *low* flow is one above zero and at or below the idle flow, and a *high* one is above the idle flow.

| Concentration | No flow | A flow of zero | A low flow | A high flow |
|-|-|-|-|-|
| None | off | off | operating | operating |
| Zero | off | off | off | operating |
| Above zero | operating | off, unless the flow is doubted | off, unless the flow is doubted | operating, and ends the shutdown |

A flow is doubted if a failed check puts it in doubt. Only a concentration above zero with a high flow ends a
shutdown, whether or not a check doubts them. Outside a shutdown, or once a reading has ended it, the idle flow
makes no difference.

### Corrections

A technician can correct an hour's levels. A correction applies only to a monitor whose reported level for that
hour is above zero, even if that's reported later. Where the monitor reported nothing or zero, the value stays the
same gap, though the correction is kept and listed. Where a correction leaves out or zeroes a level that it applies
to, the value becomes a gap whose cause is `corrected`, ahead of any other.

Wherever an hour is shown, each measured value has the `version` of the reading that it came from, and
`by`, the account that recorded that version. So does the `substitution` of a `corrected` gap, and an off hour
if a correction applies to either of its levels.

### Permit revisions

The permit can be revised, and a revision may begin `from` a month. Of the revisions that have begun by a month,
the one with the latest `from` applies, for both its cap and its rules for gaps. One without `from` begins before
every month, and a tie goes to the one recorded last.

So a revision that's dated before the one in force changes only the earlier months. And once a revision's `from`
is this month or earlier, a new one without `from` gets 409 `needs_from`, and isn't saved.

## Reports and amendments

A manager files a report for a month that has ended, with its totals and every hour's figure. If the figures then
change, the report shows the difference at once as a `pending_amendment`, which the manager can file with a reason.
A change in a value's `version`, `by` or `cause` alone calls for no amendment. Filed hours stay as they were filed,
so an earlier build's may lack `version` and `by`, or show a `corrected` gap by another cause.

## The allowance and plans

Each twelve calendar months in a row are held to the cap of their last month, and `/allowance` shows what remains
of it. An operator can propose a *plan*, which is a list of *runs*, each with a boiler, a span of hours and a
`kg_per_hour`. Its *verdict* says whether it `fits`, which it does if no twelve months that have yet to end would
pass their cap. An operator can also record a boiler's *usual rate*, which is what it normally gives off.

### Hours to come

For each boiler, an hour that hasn't ended counts the first of these that applies:

1. It counts the sum of its runs, adopted or proposed, even if that's less than usual or a shutdown is logged.
2. It counts nothing before the boiler's first hour, or in a logged shutdown that has had no operating hour. An hour
   with a measured flow at or below the idle flow doesn't count as one. Each shutdown goes by its own hours.
3. It counts its usual rate. Of several that aren't withdrawn, the one recorded last applies.
4. Otherwise it counts nothing.

A month in `/allowance` or a verdict shows the first as `planned_kg` and the third as `usual_kg`, and both
count in `twelve_month_kg`. A usual rate is never refused over the cap, so the allowance may go negative.
A plan that was stored before there were usual rates shows a `usual_kg` of 0.

### Replacing a plan, and what would fit

A plan may name an adopted one that it `replaces`, by number, and is then judged as if that one were withdrawn.
Adopting it withdraws the old one, with the reason "replaced by plan N". If it's refused, the old one stands. An
unknown number gets 409 `no_plan`, and a withdrawn one gets 409 `already_withdrawn`.

A verdict that doesn't fit has `would_fit`, if any share of the plan from 0.1 to 99.9 percent would. Its
`percent` is the highest such share, in tenths. Its `runs` have each `kg_per_hour` cut to that share and
rounded up to the gram, and are ready to send with the same `replaces`.

## The API

Concentration is in mg/m³, flow in m³/h and mass in kg, each with up to three decimal places. An hour
is named by the time that it starts, `until` isn't included, and months are in UTC. Anyone who's signed
in can read all of the plant's records. An `inspector` can change none of them, and an `admin` has
every role. An error is `{"error": code, "message": …}`.

| Route | Role | What it does |
|-|-|-|
| `POST /login`, `/logout`, `/password` | | Signs in or out, or changes `old_password` to `new_password`. |
| `POST /accounts`, `GET /accounts`, `POST /accounts/:id/disable` | admin | Manages accounts, which have a `name`, `password` and `role`. |
| `POST /permits` | manager | Supplies the permit, or revises it. |
| `PUT /boilers/:boiler` | manager | Registers a boiler, or corrects it. |
| `POST /boilers/:boiler/readings` | monitor, technician | Reports up to 10,000 hours that have ended. |
| `PUT /boilers/:boiler/readings/:hour` | technician | Corrects `concentration` and `flow`, with a `reason`. |
| `POST /boilers/:boiler/checks` | technician | Records that a monitor `passed` or `failed`. |
| `POST /boilers/:boiler/shutdowns` | operator | Logs hours when the boiler is off. |
| `POST /boilers/:boiler/usual-rates` | operator | Records a usual `kg_per_hour`, `from` one hour `until` another. |
| `GET /boilers/:boiler/hours/:month` | | Shows each hour's figure, and where it came from. |
| `GET /allowance?from=&through=` | | Shows each month's twelve-month total, and what remains of the cap. |
| `POST /plans/test` | | Gives a plan's verdict, and saves nothing. |
| `POST /plans` | operator | Adopts a plan, or refuses it with 409 `over_cap`. |
| `POST …/:number/withdraw` | as for adding it | Withdraws a check, shutdown, usual rate or plan, with a `reason`. |
| `POST /reports/:month` | manager | Files the month's report. |
| `POST /reports/:month/amendments` | manager | Files the pending amendment, with a `reason`. |
| `GET /reports`, `/reports/:month` | | Shows what was `filed`, its `amendments`, and any `pending_amendment`. |
| `GET /reports/:month/boilers/:boiler` | | Shows the hours as filed, and those that have changed since. |

A `GET` of `/permits`, `/boilers`, `/plans`, or a boiler's `checks`, `shutdowns`, `usual-rates` or
`readings/:hour` lists those records, with who made each and when. If a list has a `next`, pass it as
`?cursor=`. To retry a write safely, send an `Idempotency-Key` header.

Plans, reports and amendments are saved one at a time. One that has waited 20 s for its turn gets 429
`busy`, saves nothing and can be sent again. NOTES.md has the finer rules, and the limits on sizes.

## Known limits

These follow the rules above, but may surprise you.

### Figures
- **In a logged shutdown, two monitors that are silent or send zeros look like a boiler that's off.** So does a
  flow monitor that's stuck at or below the idle flow and hasn't failed a check.
- **A cold reading outside a shutdown, or after one has ended, still fills gaps,** and can make an estimate far
  too low. Log a shutdown for every hour that the stack is cold.
- A cold stack's draft with no concentration is an operating hour, so it counts a little.
- One warm hour, with a concentration and a flow just above the idle flow, ends a whole shutdown. Its other
  hours are then filled as gaps, with no warning, unless a new shutdown is logged from the next hour.
- A manager can raise the limit on `idle_flow` by raising `potential_flow`, and so turn off measured hours in a
  logged shutdown. The boiler's versions show who did it.
- A `first_hour` can move earlier but never later, so one that's mistyped as too early can't be put right. Only a
  logged shutdown clears those hours.
- While the clock is set back, hours that are already reported stop counting, so a plan over the cap may be
  adopted. It stays adopted once the clock is right.

### Readings and corrections
- An hour's two levels have to be reported together. If one comes first, the other gets 409, and that gap stays.
- A correction replaces both levels, so one that gives a single level makes the other a gap.
- A correction that leaves out the levels of the reading that ended a shutdown brings the shutdown back, and
  later hours may go off with it. Only the corrected hour shows the correction.
- A correction gets 200 even if it counts for nothing, because its monitors reported nothing or zero.

### Size
- With 50 boilers and a long lookback, a request that spans about ten years of readings can get 504. For
  `/allowance`, ask for fewer months. `GET /reports` does so if its page's months are that far apart, and each
  report can still be read singly.
- Filed hours are kept in memory and on disk. 72 filings that each changed every hour of 49 boilers took 1 GB.

## What's proved, and what's only tested

`stet prove` proves the program's claims for every input, and `stet test --scripts` runs its tests. The proofs
trust the store, and cover calls that return. They stop before the reply, so it's only tested that a reply shows
what was worked out. Tests marked *(model)* compare drawn histories with a separate, plain model in src/model.tests.

### Figures

It's proved that each hour that has ended, from a boiler's first on, has exactly one figure, and that:

- It's off exactly when "When a boiler is off" says so, and it then names a shutdown that covers it.
- Whatever the idle flow, no hour counts as zero outside a logged shutdown, or with one level above zero and the
  other missing. Nor does one whose flow is above the idle flow, or one with a concentration above zero and a
  doubted flow. With an idle flow of 0, every hour with both levels above zero is an operating hour, and ends a
  shutdown.
- An operating hour's mass is above zero. That mass, and which values are measured, are as "How an hour gets its
  figure" says.
- A gap's `cause` is true, and is `no_reading` or `zero_reading` only where the monitor itself reported nothing or
  zero. No correction makes a value measured unless its reported level for that hour is above zero.
- A measured value's `version` is a stored one of that hour, with that level, and `by` is who recorded it.
  That of a `corrected` gap or an off hour is a stored correction of a level that was reported above zero.
- Figures go by all of that boiler's checks and shutdowns that aren't withdrawn, and by no others.

Those proofs go by the levels and the idle flow that were gathered from the store, and **that gathering is partly
only tested**: that a correction counts where it should, and that the last version of a reading or a boiler is
taken *(model)*. So is which cause, check or shutdown an hour names when several apply *(model)*.

### Estimates and the permit

It's proved that:

- A substituted value shows the true permit revision, availability, gap length, neighbors and lookback, and
  is worked out from just those and the boiler's potential level.
- No gap is filled from a level that was measured in a shutdown that no reading had ended.
- With the same neighbors and lookback, lower availability or a longer gap never gives a lower estimate.
- An estimate by a percentile is at least as high as that share of the lookback.
- A month's revision is the one that "Permit revisions" describes. If their starts differ, the order of
  recording them changes no month's cap or rules for gaps.

**An estimate's exact method and level are only tested** *(model)*. Totals and verdicts are proved to add the
estimates up, whatever they are, even one that follows the rules and is far too low.

That a new revision is in force in its first month, or in this month if it has no `from`, isn't proved, but is
checked each time that one is saved. The 409 `needs_from` is only tested.

### Reports

Given a boiler's filed hours and today's, it's proved that the pending ones are just those that were never filed,
whose levels differ, or that moved between measured, substituted and off. Laid over the filed hours, they leave no
such difference. It's also proved that the months that a report or an amendment is totaled from have every boiler's
figures, and no usual rates.

The totals that it then shows are only tested, and so is that it saves the right hours. The test is that a report's
hours and totals, with each amendment and the pending one laid over them, give today's figures, whatever usual rates
are recorded *(model)*.

### Plans

It's proved that:

- A plan that gets a verdict fits exactly when no twelve calendar months that have yet to end, however
  far off, would pass the cap in force at their end.
- Each of those totals counts every boiler's hours once: by their figures if they've ended, and otherwise
  as "Hours to come" describes. It goes by every plan, usual rate and shutdown that isn't withdrawn, apart
  from a plan that's being replaced.
- The runs in `would_fit` are the plan's own, cut to its `percent`, and they fit. No higher tenth of a
  percent does, and if a refusal has no `would_fit`, none does at all.
- A plan is saved only with a verdict that its own runs fit.

That the verdict is still current isn't proved, but two things are checked each time that a plan is saved. One is
that no record has changed and no hour has ended since the verdict, and it's proved that every write is counted, so
this check misses none. The other adds the adopted runs up again, and the verdict can't show more room than they
leave in any twelve months that have yet to end. The boilers' figures and usual rates aren't added up again.

The numbers that a verdict and `/allowance` show are only tested *(model)*. So is that a plan which fits is adopted,
as are the runs in `would_fit` if they're sent, and that a refused replacement leaves the old plan standing
*(model)*. The errors for a plan that can't be replaced, and the limit on unfinished runs, are only tested too.

### What's stored

These are proved, and are also checked on every write:

- No route changes or erases a filed report, its hours, an amendment or any other plant record, except
  to mark a check, shutdown, usual rate or plan as withdrawn.
- A record is added or withdrawn only by a role that has that duty. Which role has which is only tested.
- A plan can be replaced only while it stands, so never twice. The same write withdraws it, by the same
  account and naming the new plan.
- A correction is saved as version 2 or later, and the reported reading is kept as an earlier version.
- A report or an amendment is saved together with a list of hours.

It's only tested that a boiler's `first_hour` never moves later, and that a bad `idle_flow` gets 400. The same goes
for an earlier build's data: its boilers get an idle flow of 0, what it filed reads as it did, and today's rules
show as a pending amendment.

### The server

It's proved that a plan, filing or amendment that doesn't get its turn fails. The 20 s, the 429 and sending it again
are only tested, as are requests that arrive together, and that a line of plans doesn't hold up the monitors. So are
turning times into hours, signing in, disabling accounts, the JSON, and surviving crashes and disk faults.
