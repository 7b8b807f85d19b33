# Notes

## Open questions
SPEC.md doesn't settle these. Each has the answer that the service gives today.
- **Are "twelve months" calendar months?** Yes: any twelve in a row, in UTC. The total doesn't roll by the day or the hour.
- **How do we know that a boiler ran while its monitors were silent?** We assume that it did, unless an operator has logged a shutdown.
- **Can a running boiler really measure zero?** We assume not, since a dead monitor looks the same. A zero is a gap, and is filled.
- **How far does a failed calibration check reach?** Back to that monitor's last passed check, and on to its next one. A passed check doesn't expire.
- **Is a plan refused over a total that it adds nothing to?** Yes, if those twelve months haven't ended. Those that have ended refuse nothing.
- **What do future hours count for if no plan covers them?** Nothing, so operators have to plan all of their production.
- **What about emissions from before the service was set up?** They count only if the boiler's `first_hour` goes back that far.

## Rules that must always hold
1. Every hour that a boiler ran has exactly one figure, measured or substituted.
2. A gap never counts as zero.
3. Scarcer data or a longer gap never earns a lower estimate.
4. A reading that a failed calibration check put in doubt never counts as measured.
5. A plan is refused if any twelve-month total would pass the cap.
6. A filed report never changes, and later corrections show as amendments.
7. Nothing that a figure came from is ever erased, and only the right role can record it.
