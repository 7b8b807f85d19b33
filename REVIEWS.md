# Reviews

## 2027-01-08, at 8520cca

One bug was found. Unless it says otherwise, each case has README.md's permit, and a boiler with potential
levels of 1,000 and 100,000 and an `idle_flow` of 500. A reading is a concentration and then a flow.

### Bug: a draft with no concentration makes later gaps count at a cold stack's flow

**Input.** The cap is 175,000. The boiler's first hour is the start of 2026, and it reads 250 and 80,000
in every hour through October. November is a logged shutdown, with the concentration monitor switched off,
so each of its hours reports only a flow of 300. In December the boiler runs, and each hour reports only a
concentration of 250. January 2027 is a logged shutdown. On 2027-01-08, an operator sends a plan for
70 kg an hour from 10 January until 31 January.

**Right answer.** December is 14,880 kg, and the plan is refused, 6,200 kg over the cap. That's what the
program gives if November reads 0.4 and 300, or has no readings at all. SPEC.md fills a long gap with high
past values, and the ticket says that a shutdown's hour with a flow at or below the idle flow is off. Even
if those hours have to count for something under rule 2, a flow that the owner has declared to be a cold
stack's is no estimate of a running boiler's.

**What it did.** December is **55.8 kg**, with every hour's flow substituted at 300 as the 90th percentile.
The report is filed at that, and **the plan is adopted**, with 8,570.2 kg left. Nothing warns of it. The
result is the same if December has no readings at all.

One such draft is enough to lower a figure. If November's only reading is a flow of 300 in its last hour,
and only December's first 12 hours lack a flow, those 12 count 120.456 kg in place of 240.

NOTES.md's first open question is about these hours, but gives their cost only as 0.3 kg too much.

### For the owner to decide

Each of these follows README.md or NOTES.md, and was seen in the built program.

1. **The same undercount, with the monitors swapped.** If that November reports only a concentration of
   0.4, and December only a flow of 80,000, December is 23.808 kg in place of 14,880. No idle flow can help,
   since the drafts have no flow. A draft just after a shutdown's logged end is a neighbor too: it made a
   12-hour gap at the restart 5.027 kg an hour in place of 20. Should cold readings ever fill a gap?
2. **A monitor that has failed its check can still make a boiler off.** A month in a logged shutdown that
   reads 250 and 300 is 0 kg, even after the flow monitor fails a check that doubts all of it. So is one
   that reads 0 and 80,000, after the concentration monitor fails. A restart is hidden, though the plant has
   recorded that the monitor is bad.
3. **The limit on the idle flow is easily moved.** A month that's measured at 250 and 80,000, with a
   shutdown logged over it, is 14,880 kg. Once a manager sends the boiler with a `potential_flow` of 800,000
   and an `idle_flow` of 80,000, it's 0 kg. The boiler's versions do show who did it.
4. **A correction that leaves out both levels can bring a shutdown back.** In the ticket's plant, with 19:00
   reading 250 and 80,000, December is 360 kg. A correction of 19:00 with only a `reason`, as for bad data,
   makes that hour and the next three off, and December 40 kg.
5. **One warm hour still ends a whole shutdown.** A flow of 501 in the first hour of a two-week overhaul, as
   while a stack cools, has its other 335 hours filled as gaps. Nothing warns the operator.
6. **A mistyped `first_hour` can't be undone.** 2016 for 2026 is accepted, and putting it right gets 409
   `drops_hours`. The only way to clear the ten years of estimates is to log a shutdown that never happened.

### What was tried, with nothing else found

- 200 drawn histories against a model written for this review, with drafts, corrections, checks, overlapping
  shutdowns, withdrawals, permit revisions, usual rates, replacements, `would_fit`, filings and a kill
  partway. Every hour's levels and mass, every amended report and every verdict agreed.
- The edges of `idle_flow`, odd numbers, times, names and cursors, and misspelled or repeated fields.
- Every role and a stranger on each write to the plant's records, a disabled admin across a restart, and
  repeats with an `Idempotency-Key`.
- Plans, replacements and filings that are sent together. Only those that should succeed did.
- The four earlier builds' data, which opens, and a data file cut short, which is refused at the start.
- Size: one boiler with 27 years of readings beside 49 with five years, 1,000-run plans at the highest rate,
  and 40 amendments to a month of 50 boilers. No total, verdict or report took over 2 s. Filed hours are
  costly, though: 72 filings that each changed every hour of 49 boilers took 1 GB of memory and of disk.

An hour ending in the middle of a request wasn't tried, and nor was a clock that's set back.

## 2027-01-08, a second look, at 024f606

The code is the same as above, so that review's bug still stands. Two more were found, and neither is as
bad. Unless it says otherwise, each case has README.md's permit, and a boiler with potential levels of 1,000
and 100,000, no idle flow, and a first hour at the start of November 2026.

### Bug 1: readings that a technician struck out are shown as a monitor that gave nothing

**Input.** A `monitor` account reports 250 and 80,000 in every hour, but 1,000 and 100,000 for the 24 hours
of 15 December. December is 16,800 kg. A technician corrects each of those hours with just
`{"reason":"bad data"}`, and a manager files December.

**Right answer.** The hours do become gaps, as NOTES.md says, but they should show that a correction made
them so. SPEC.md has inspectors see where each hour's figure came from. NOTES.md gives `no_reading` only
"if its monitor gave nothing", and README.md says that the cause shown is true. These monitors gave the
month's highest readings.

**What it did.** December is filed at 14,880 kg, and all 48 values have the cause `no_reading`, with no
version, account or other sign of a correction. The report, its filed hours and `GET …/hours/2026-12` show
**the same figures and causes as for a plant whose monitors really were silent** that day. An inspector finds
the missing 1,920 kg only by asking for `readings/:hour`, an hour at a time.

A correction that gives only the concentration does the same to the flow. One that gives 0 and 0 shows
`zero_reading`, though neither monitor read zero.

### Bug 2: on a large plant, filing one old month stops the reports from being listed

**Input.** The permit has a `lookback_hours` of 26,304. There are 50 boilers, each with readings since the
start of 2017, drawn from 200 to 300 and from 70,000 to 90,000, with 2% of the hours missing. File 2026-12,
then 2017-01, and ask for `GET /reports`. That's at two of NOTES.md's limits, so few plants will meet it.

**Right answer.** The two reports, in about 6 s. Asked for singly, they take 5.1 s and 0.6 s, and the list
took 5.8 s before the second was filed.

**What it did.** It ran for 30 s on an idle server, and answered **504**. A filing can't be undone, and the
route takes no smaller page. With a lookback of 720, the same list takes 2.6 s.

`/allowance` also gets 504 over a long span. With 50 such boilers that have readings since 2000, it did from
2017-01 at that lookback, and from 2000-01 at one of 8,760. There, a caller can ask for fewer months.

### For the owner to decide

Each of these was seen, and none is ruled out by README.md or NOTES.md.

1. **A boiler that restarts with one monitor dead counts nothing for its hours to come.** The cap is 100,000.
   b1 reads 250 and 80,000 through November, has a shutdown logged from December until 2028, and a usual rate
   of 20 until May. Since 1 January it has reported only a flow of 80,000, and those hours count 20 kg each.
   At 12:45 on 8 January, a plan for 100 kg an hour through February, on a second boiler that starts then, is
   **adopted** with 14,800 kg left. If b1 reports both levels, it's refused, 39,200 kg over.
2. **A new cap that's sent without `from` is accepted and ignored,** once a revision with a `from` has begun.
   After one of 150,000 from 2026-01, a cap of 50,000 gets 201, and a plan for 134,400 kg is then adopted.
3. **A correction that counts for nothing gets 200 like any other.** A logged shutdown's December reads 0 and
   80,000, and a technician corrects all 744 hours to 250 and 80,000. December stays 0 kg, with every hour off.
4. **If the two monitors report separately, the second is locked out for good.** After a good November,
   December's flows of 80,000 arrive first. Its concentrations of 250 then get 409, alone or with the flows,
   and December stays 48,720 kg of estimates in place of 14,880.
5. **A correction of one level drops the other.** An hour reads 250 and 100,000, among hours with a flow of
   20,000. Correcting just its concentration, up to 260, lowers it from 25 kg to 5.2.
6. **While the clock is set back, hours that are already reported stop counting.** In a simulated run, setting
   it back 12 hours, over a month's end, hid 960 kg, and a plan that was 360 kg over the cap was adopted.
   The filed month showed a pending amendment of -240 kg, which couldn't be filed. Once the clock was put
   right, so were the figures, and the plan stayed adopted.

### What was tried, with nothing else found

- A real hour ending amid a line of slow plans and a monitor's readings. Each went by the hour in which it
  was saved.
- 50 boilers that each have 27 years of readings, at README.md's lookback. A verdict or a filing takes about
  2 s, a restart 6 s, and the data 480 MB of memory. Also 20,000 checks on one boiler, 50 readers at once, and
  twelve plans at once beside a monitor, which waited 2.2 s at most.
- A second server on the same data, directly and through a link, and the folder replaced while in use. Also a
  file that can't grow partway through the filings, a flipped bit and a missing file. Each was refused, with
  nothing lost that had been acknowledged.
- 25 kills amid filings and amendments. All 58 acknowledged amendments were kept, and the hours added up.
- An operator who's disabled while their plan waits its turn, an admin's own id spelled in other ways, and
  account names that differ only in case or spacing.
- Paging through shutdowns, reports and 200 plans of 1,000 runs, and listing 1,000 revisions and 3,000 versions.
- Withdrawing a plan while over the cap, sending a refused plan again under the same `Idempotency-Key`, and
  reports for months before any boiler.
