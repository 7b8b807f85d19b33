# Reviews

## 2027-01-08, at 8520cca

One bug was found. Unless it says otherwise, each case has README.md's permit, and a boiler with potential
levels of 1,000 and 100,000 and an `idle_flow` of 500. A reading is a concentration and then a flow.

### Bug: a draft with no concentration makes later gaps count at a cold stack's flow

**Input.** The cap is 175,000. The boiler's first hour is the start of 2026, and it reads 250 and 80,000
in every hour through October. November is a logged shutdown, with the concentration monitor switched off,
so each of its hours reports only a flow of 300. In December the boiler runs, and each hour reports only a
concentration of 250. January 2027 is a logged shutdown. On 2027-01-08, an operator sends a plan for
70 kg an hour from 10 January until 31 January.

**Right answer.** December is 14,880 kg, and the plan is refused, 6,200 kg over the cap. That's what the
program gives if November reads 0.4 and 300, or has no readings at all. SPEC.md fills a long gap with high
past values, and the ticket says that a shutdown's hour with a flow at or below the idle flow is off. Even
if those hours have to count for something under rule 2, a flow that the owner has declared to be a cold
stack's is no estimate of a running boiler's.

**What it did.** December is **55.8 kg**, with every hour's flow substituted at 300 as the 90th percentile.
The report is filed at that, and **the plan is adopted**, with 8,570.2 kg left. Nothing warns of it. The
result is the same if December has no readings at all.

One such draft is enough to lower a figure. If November's only reading is a flow of 300 in its last hour,
and only December's first 12 hours lack a flow, those 12 count 120.456 kg in place of 240.

NOTES.md's first open question is about these hours, but gives their cost only as 0.3 kg too much.

### For the owner to decide

Each of these follows README.md or NOTES.md, and was seen in the built program.

1. **The same undercount, with the monitors swapped.** If that November reports only a concentration of
   0.4, and December only a flow of 80,000, December is 23.808 kg in place of 14,880. No idle flow can help,
   since the drafts have no flow. A draft just after a shutdown's logged end is a neighbor too: it made a
   12-hour gap at the restart 5.027 kg an hour in place of 20. Should cold readings ever fill a gap?
2. **A monitor that has failed its check can still make a boiler off.** A month in a logged shutdown that
   reads 250 and 300 is 0 kg, even after the flow monitor fails a check that doubts all of it. So is one
   that reads 0 and 80,000, after the concentration monitor fails. A restart is hidden, though the plant has
   recorded that the monitor is bad.
3. **The limit on the idle flow is easily moved.** A month that's measured at 250 and 80,000, with a
   shutdown logged over it, is 14,880 kg. Once a manager sends the boiler with a `potential_flow` of 800,000
   and an `idle_flow` of 80,000, it's 0 kg. The boiler's versions do show who did it.
4. **A correction that leaves out both levels can bring a shutdown back.** In the ticket's plant, with 19:00
   reading 250 and 80,000, December is 360 kg. A correction of 19:00 with only a `reason`, as for bad data,
   makes that hour and the next three off, and December 40 kg.
5. **One warm hour still ends a whole shutdown.** A flow of 501 in the first hour of a two-week overhaul, as
   while a stack cools, has its other 335 hours filled as gaps. Nothing warns the operator.
6. **A mistyped `first_hour` can't be undone.** 2016 for 2026 is accepted, and putting it right gets 409
   `drops_hours`. The only way to clear the ten years of estimates is to log a shutdown that never happened.

### What was tried, with nothing else found

- 200 drawn histories against a model written for this review, with drafts, corrections, checks, overlapping
  shutdowns, withdrawals, permit revisions, usual rates, replacements, `would_fit`, filings and a kill
  partway. Every hour's levels and mass, every amended report and every verdict agreed.
- The edges of `idle_flow`, odd numbers, times, names and cursors, and misspelled or repeated fields.
- Every role and a stranger on each write to the plant's records, a disabled admin across a restart, and
  repeats with an `Idempotency-Key`.
- Plans, replacements and filings that are sent together. Only those that should succeed did.
- The four earlier builds' data, which opens, and a data file cut short, which is refused at the start.
- Size: one boiler with 27 years of readings beside 49 with five years, 1,000-run plans at the highest rate,
  and 40 amendments to a month of 50 boilers. No total, verdict or report took over 2 s. Filed hours are
  costly, though: 72 filings that each changed every hour of 49 boilers took 1 GB of memory and of disk.

An hour ending in the middle of a request wasn't tried, and nor was a clock that's set back.
