# Notes

## Open questions
SPEC.md doesn't settle these. Each has the answer that the service gives today.
- **Are "twelve months" calendar months?** Yes: any twelve in a row, in UTC. The total doesn't roll by the day or the hour, so a plan can use the whole cap on 31 January and again on the next 1 January.
- **How do we know that a boiler ran while its monitors were silent?** We assume that it did, unless an operator has logged a shutdown.
- **Should one monitor alone end a logged shutdown?** No: it ends early only at the first hour whose concentration and flow both read above zero, however slightly. So a boiler that restarts early with one monitor dead counts as zero. The alternative is to fill such hours as gaps, which would also charge for a fan that runs while the other monitor is being serviced.
- **Can a running boiler really measure zero?** We assume not, since a dead monitor looks the same. A zero is a gap, and is filled.
- **How far does a failed calibration check reach?** Back to that monitor's last passed check, and on to its next one. A passed check doesn't expire.
- **May a failed check lower a total?** Yes: a doubted reading is ignored even if it's higher than its estimate, so a refused plan may then fit. The alternative is to count the higher of the two.
- **Does a technician's correction count as measured?** Yes, even for an hour that no monitor reported, so it avoids an estimate and raises availability. Only that hour's `readings/:hour` shows that it was typed in. The alternatives are to mark it in the month's hours, or to correct only what a monitor reported.
- **Does a permit revision replace one that was recorded earlier but starts later?** Yes: recording 2029's cap after 2030's cancels 2030's. The alternative is to go by the latest `from`.
- **Is a plan refused over a total that it adds nothing to?** Yes, if those twelve months haven't ended. Those that have ended refuse nothing.
- **What do future hours count for if no plan covers them?** Nothing, so operators have to plan all of their production.
- **What about emissions from before the service was set up?** They count only if the boiler's `first_hour` goes back that far.

## Rules that must always hold
1. Every hour that a boiler ran has exactly one figure, measured or substituted.
2. A gap never counts as zero.
3. With the same readings to go by, scarcer data or a longer gap never earns a lower estimate.
4. A reading that a failed calibration check put in doubt never counts as measured.
5. A plan is refused if any twelve-month total would pass the cap.
6. A filed report never changes, and later corrections show as amendments.
7. Nothing that a figure came from is ever erased, and only the right role can record it.

## Other rules
- A server covers one plant and one pollutant. Concentration and flow have to be on the same basis, such as dry gas at standard conditions.
- The first permit covers every month. After that, a month follows the last-recorded revision that covers it, and a twelve-month total is held to the cap of its last month.
- A permit is refused if a tier for lower availability has longer short gaps or a lower percentile.
- A corrected boiler applies to past hours too. Its `first_hour` can move earlier, but never later. To retire it, log a long shutdown.
- An hour counts once it has ended, and always as a whole hour.
- Repeating an hour's reported reading changes nothing. Sending a different one refuses the whole batch, even if the first lacked a level.
- A correction replaces both levels, so one that's left out becomes a gap. It doesn't lift a failed check's doubt. Corrections are numbered from 2, and count even if the reported reading comes later.
- An hour is in doubt if any part of it is. A pass at the very time of a failure doesn't cancel it, and a check can't be dated in the future.
- Hours that are off neither end a gap nor lengthen it, and cost no availability.
- A gap's cause is `no_reading` if its monitor gave nothing, or else the earliest failed check that puts it in doubt, or else `zero_reading`. Of several shutdowns, an hour names the one that ends last, and then the one that began first. Other ties go to the lower number.
- A plan is judged on top of the adopted ones, and runs that overlap add up. It may reach the cap exactly. Its runs can't start before the current hour.
- Once a planned hour ends, its figure counts in place of the plan. An adopted plan stays adopted if the figures then rise, and the allowance goes negative.
- A report calls for an amendment if an hour's level changes, if a value or an hour moves between measured, substituted and off, or if the twelve-month total or the cap changes.
- By default `/allowance` starts at this month, and ends eleven months after `from` or the last planned hour, whichever is later.
- Months can be filed in any order, even with an open gap or over the cap.
- An admin can disable any account but their own, for good. If the last admin is lost or can't be trusted, start the server with a new `ADMIN_NAME` to add another.
- Limits: the years 2000 to 2099, levels up to 10,000,000, lookbacks up to 26,304 hours, 50 boilers, 1,000 permit revisions, 1,000 runs in a plan and 10,000 unfinished runs in all.
