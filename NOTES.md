# Notes

## Open questions
None.

## Rules that must always hold
1. A boiler's hour counts once. If the boiler ran in it, it has exactly one figure, measured or substituted, and until it ends it counts its runs or its usual rate. No usual rate ever changes an ended hour's figure or a report, or calls for an amendment.
2. An hour that has ended counts as zero only in a logged shutdown, whatever the idle flow is. Even there, it never does if, after corrections, its flow is above the idle flow, or one level is above zero and the other is missing. A gap never counts as zero.
3. With the same readings to go by, scarcer data or a longer gap never earns a lower estimate.
4. No gap is filled from a level that was measured in a shutdown that no reading had ended.
5. A value never misstates what its monitor sent. It counts as measured only if the monitor reported a level above zero for that hour, and no failed check put it in doubt. It shows `no_reading` or `zero_reading` only if the monitor itself reported nothing or zero.
6. A plan is refused if any twelve-month total would pass the cap. While nothing else changes, the runs in `would_fit` are adopted if they're sent, and a tenth of a percent more would be refused.
7. A replacement happens whole or not at all, and no plan is replaced twice.
8. A filed report never changes, and later corrections show as amendments. So hours that an earlier build filed stay as they were, even where they break rule 5.
9. Nothing that a figure came from is ever erased, and only the right role can record it.
10. A new revision of the permit is in force in its first month, or in this month if it has no `from`. Revisions with different starts give the same caps and estimates in whatever order they're recorded.

## Other rules

The permit and the boilers:
- A server covers one pollutant. Concentration and flow have to be on the same basis, such as dry gas at standard conditions.
- The first permit covers every month, so it can't have a `from`.
- A permit is refused if a tier for lower availability has longer short gaps or a lower percentile.
- Hours before a boiler's first count as nothing. To retire a boiler, log a long shutdown.
- A boiler that's sent again without `idle_flow` goes back to 0. A null gets 400.

Readings and checks:
- A technician may report an hour that no monitor has, since loggers are sometimes read by hand. It counts as measured.
- Repeating an hour's reported reading changes nothing. Sending a different one refuses the whole batch.
- Of an hour's corrections, the last one applies. It doesn't lift a failed check's doubt.
- Corrections are numbered from 2. One that an early build stored as version 1 isn't a reported reading, so the monitor can still report that hour, and its reading is listed as version 0.
- A failed check reaches back to that monitor's last passed check, and on to its next one. A pass doesn't expire.
- An hour is in doubt if any part of it is. A pass at the very time of a failure doesn't cancel it, and a check can't be dated in the future.
- A failed check may lower a total, since a bad monitor may read high.

Figures:
- An hour always counts as a whole hour.
- The reading that ends a shutdown fills gaps like any other.
- Unless a gap's cause is `corrected`, it's `no_reading` if its monitor gave nothing, or else the earliest failed check that puts it in doubt, or else `zero_reading`.
- Of several shutdowns, an hour names the one that ends last, and then the one that began first. Other ties among shutdowns or checks go to the lower number.

Plans and the allowance:
- A plan may reach the cap exactly. Its runs can't start before the current hour.
- A plan is refused even if it adds nothing to the twelve months that pass the cap, or replaces a worse one.
- An adopted plan stays adopted if the figures or the usual rates then rise. Withdrawing something is never refused over the cap.
- `no_plan` and `already_withdrawn` come before any fault in a replacement's boilers or times.
- `would_fit` may go below a boiler's usual rate.
- By default `/allowance` starts at this month, and ends eleven months after `from`, the last planned hour or the last hour of a usual rate that isn't withdrawn, whichever is latest. That goes for a rate that's past or overridden too.

Reports:
- Months can be filed in any order, even with an open gap or over the cap.
- A report calls for an amendment if an hour's level changes, if a value or an hour moves between measured, substituted and off, or if the twelve-month total or the cap changes.
- Today's rules apply to stored records too, and what they change in a filed month shows as a pending amendment.

Accounts and limits:
- An admin can disable any account but their own, for good. If the last admin is lost or can't be trusted, start the server with a new `ADMIN_NAME` to add another.
- The limits are the years 2000 to 2099, levels up to 10,000,000, lookbacks up to 26,304 hours, 50 boilers, 1,000 permit revisions, 1,000 runs in a plan and 10,000 unfinished runs in all, not counting those being replaced.
