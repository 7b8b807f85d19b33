# Notes

## Open questions
None.

## Rules that must always hold
1. Every hour that a boiler ran has exactly one figure, measured or substituted.
2. A gap never counts as zero. Nor does an hour with one level above zero and the other missing, after corrections.
3. With the same readings to go by, scarcer data or a longer gap never earns a lower estimate.
4. A value counts as measured only if its monitor's reported level for that hour is above zero, and no failed calibration check put it in doubt.
5. A plan is refused if any twelve-month total would pass the cap.
6. A filed report never changes, and later corrections show as amendments.
7. Nothing that a figure came from is ever erased, and only the right role can record it.
8. Revisions with different starts give the same caps and estimates in whatever order they're recorded.
9. A boiler's hour counts once: by its figure, its runs or its usual rate. No usual rate ever changes an ended hour's figure or a report, or calls for an amendment.
10. A replacement happens whole or not at all, and no plan is replaced twice.
11. While nothing else changes, the runs in `would_fit` are adopted if sent, and a tenth of a percent more would be refused.
12. An idle flow never makes an hour off outside a logged shutdown, or one whose flow is above it.
13. An hour whose flow is above the idle flow never counts as zero.
14. No gap is filled from a level that was measured in a shutdown that no reading had ended.
15. A new revision of the permit is in force in its first month, or in this month if it has no `from`.
16. `no_reading` and `zero_reading` are shown only where the monitor itself reported nothing or zero. Hours that an earlier build filed stay as they were, under rule 6.

## Other rules
- A server covers one plant and one pollutant. Concentration and flow have to be on the same basis, such as dry gas at standard conditions.
- Twelve months are any twelve calendar months in a row, in UTC. The total doesn't roll by the day or the hour.
- The first permit covers every month, so it can't have a `from`. A twelve-month total is held to the cap of its last month.
- A permit is refused if a tier for lower availability has longer short gaps or a lower percentile.
- A corrected boiler applies to past hours too. Its `first_hour` can move earlier, but never later. To retire it, log a long shutdown.
- An hour counts once it has ended, and always as a whole hour. Hours before a boiler's first count as nothing.
- A boiler's hour that hasn't ended counts its runs, or else nothing in a shutdown that has had no operating hour (apart from any with a measured flow at or below the idle flow), or else the last recorded of its usual rates, or else nothing.
- A silent boiler ran, unless a shutdown is logged. A running boiler's zero is a gap, and is filled.
- In a shutdown, an hour with both levels is off if its flow, after corrections, is at or below the boiler's idle flow, and doesn't end the shutdown. That holds however high its concentration is, unless it's above zero and a failed check doubts the flow. A check that doubts only the concentration makes no hour run.
- A boiler that's sent again without `idle_flow` goes back to 0. A null gets 400.
- A technician may report an hour that no monitor has, since loggers are sometimes read by hand. It counts as measured.
- Repeating an hour's reported reading changes nothing. Sending a different one refuses the whole batch, even if the first lacked a level.
- An hour's last correction replaces each level that was reported above zero, so such a level becomes a gap if it's left out. It doesn't lift a failed check's doubt.
- Corrections are numbered from 2. One that an early build stored as version 1 isn't a reported reading, so the monitor can still report that hour, and its reading is listed as version 0.
- A failed check reaches back to that monitor's last passed check, and on to its next one. A pass doesn't expire.
- A failed check may lower a total, since a bad monitor may read high.
- An hour is in doubt if any part of it is. A pass at the very time of a failure doesn't cancel it, and a check can't be dated in the future.
- Hours that are off neither end a gap nor lengthen it, and cost no availability. For one monitor's gaps, the same goes for an hour that it measured in a shutdown that no reading had ended. The reading that ends a shutdown fills gaps like any other.
- A gap's cause is `corrected` if a correction left out or zeroed its level, or else `no_reading` if its monitor gave nothing, or else the earliest failed check that puts it in doubt, or else `zero_reading`. Of several shutdowns, an hour names the one that ends last, and then the one that began first. Other ties go to the lower number.
- A plan is judged on top of the adopted ones and the usual rates, and runs that overlap add up. It may reach the cap exactly. Its runs can't start before the current hour.
- A plan is refused over any twelve months that haven't ended, even if it adds nothing to them. Those that have ended refuse nothing.
- Once a planned hour ends, its figure counts in place of the plan. An adopted plan stays adopted if the figures or the usual rates then rise, and the allowance goes negative.
- Recording a usual rate is never refused over the cap, and nor is withdrawing anything.
- A replacement is judged as if the old plan were withdrawn, and is refused over the cap even if it's an improvement. `no_plan` and `already_withdrawn` come before any fault in its runs' boilers or times.
- `would_fit` cuts every proposed run by the same share, in tenths of a percent, and rounds up to the gram. It may go below a boiler's usual rate.
- Today's rules apply to stored records too, and what they change in a filed month shows as a pending amendment.
- A report calls for an amendment if an hour's level changes, if a value or an hour moves between measured, substituted and off, or if the twelve-month total or the cap changes.
- By default `/allowance` starts at this month, and ends eleven months after `from`, the last planned hour or the last hour of a usual rate that isn't withdrawn, whichever is latest. That goes for a rate that's past or overridden too.
- Months can be filed in any order, even with an open gap or over the cap.
- An admin can disable any account but their own, for good. If the last admin is lost or can't be trusted, start the server with a new `ADMIN_NAME` to add another.
- Limits: the years 2000 to 2099, levels up to 10,000,000, lookbacks up to 26,304 hours, 50 boilers, 1,000 permit revisions, 1,000 runs in a plan and 10,000 unfinished runs in all, not counting those being replaced.
