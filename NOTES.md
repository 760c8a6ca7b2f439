# Notes

## Open questions
- **What is a "usable" dose when tables don't share?** It's taken to be one that is drawn up, in date, and at a table that is free. A dose at a busy table can be passed over, even if it expires sooner.
- **When in a visit is the dose given?** The spec doesn't say, so a dose has to stay in date until the longest possible visit to the table would end.
- **Are doses held back for bookings?** No. Booked visitors and walk-ins stand in one line, so if stock is short, a walk-in can take the dose that a later booking needed.

## Rules that must always hold
1. Every dose is exactly one of given, discarded or still in stock.
2. No dose is given after its time runs out, whether that is counted from thawing or from opening.
3. The usable dose that expires soonest goes first.
4. Nobody is vaccinated unless an observation chair is available, and no chair holds two people.
5. Everyone who comes is either vaccinated once or counted as turned away.
6. The comparison is fair: every rule meets the same visitors, and a seed always gives the same report.
