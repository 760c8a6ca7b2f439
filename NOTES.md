# Notes

## Rules that must always hold
1. Every dose is exactly one of given, discarded or still in stock.
2. No dose is given after its time runs out, whether that is counted from thawing or from opening.
3. The usable dose that expires soonest goes first.
4. Nobody is vaccinated unless an observation chair is available, and no chair holds two people.
5. Every visitor who comes, or accepts a call, is either vaccinated once or counted as turned away. Helpers aren't visitors.
6. The comparison is fair: every rule meets the same visitors, and a seed always gives the same report.
7. Replacing a vial never cuts its life short. It stays in use until its time runs out.
8. No vial is opened for a product whose line is covered, while a thawed one is wanted for a product whose line isn't. A line is *covered* unless its booked people and walk-ins outnumber the open doses, counting vials just opened.
9. Nobody is called from a standby list while those in line and on their way would fill the chairs, busy or not. That counts every product, and everyone who has arrived and has neither reached a table nor left.
10. Nobody from a standby list is vaccinated while a booked person or walk-in is in line for that product, checked in or not, even if a dose expires meanwhile.
11. From a rule's time for `last_vials`, a vial is opened only when a booked person or a walk-in in line needs it, and for one of the three reasons in README.md.
12. A booked person is never asked to wait, or turned away as too few for a vial.
13. A helper gets one dose at most, only under a rule with `leftovers_to_helpers`, and only one that would otherwise have been left open at closing. So helpers change nothing before closing, no vial is thawed or opened for one, and no visitor loses a dose to one. Nobody else is vaccinated at closing.

## Other rules
### The plan and the report
- Each day starts afresh with the plan's whole stock in the freezer. A day can't run past midnight.
- No number in a plan may be above 1,000,000, and nor may `--days`. That keeps the arithmetic from overflowing.
- A plan whose vials could never be used in time is refused.
- A diary ignores `--days`. Only `--day` chooses its day.
- Rules are ranked by their exact totals, so one can come first where the rounded figures look the same.

### Visitors
- Every visitor comes for one product, and takes no other.
- A time that's called an average varies evenly from half to one and a half times that, in whole minutes.
- Booked visitors who are early or late still come between opening and last entry.
- People are served in order of arrival, but someone whose product isn't ready doesn't hold up the others.
- Doses aren't held for bookings. Booked visitors and walk-ins stand in one line, so if stock is short, a walk-in can take the dose that a later booking needed. Staff stop expecting a booking once its time has passed.
- A chair is held from the moment that its visitor is called to a table. Observation may go on after closing.
- People leave when their patience ends (but not in the middle of check-in), when their product has run out, or at closing. If it has run out during the day, that counts as no dose, even if their patience ends too or they were asked to wait. The next person takes their check-in desk at once.

### Preparing vials
- Staff forecast from the plan, to a thousandth of a person, and round up to a whole one.
- In their *estimate of room*, a table or a chair takes one person at once, and one more for each average turn that fits in the time, rounded up. The time is the rule's time ahead plus the time to make a vial ready, and ends at closing. Busy chairs count as free, and each product counts the whole hall. Staff don't prepare a product for more people than that.
- A vial's *last minute* is the last at which one of its doses could begin, and stay in date until the longest visit would end. A sealed vial, even one that's still thawing, goes by its thawed use-by time alone, and is discarded once it couldn't be prepared by that minute.
- A vial is *ending* once a replacement begun now would be ready only after its last minute. A replacement takes the thawing and preparing times when staff decide on thawing, and the preparing time when they decide on opening.
- For each ending vial, staff count the people still expected within the rule's time ahead who'd finish an average check-in after its last minute, up to the estimate of room. They want doses for those people in vials with a later last minute: open ones when opening, and open or sealed ones when thawing. This goes by doses alone, whether or not tables share, and leaves out people who are already in line.
- A product is short by the most vials that any one ending vial calls for, or that the line and the forecast do with every vial counted. These aren't added together.
- A free preparer chooses among the products that are short and have a thawed vial. Within rule 8, they take the one that is the most vials short. An unshared vial goes to the table with the fewest doses of that product. Ties go to the first product in the plan, and to the first table.

### The standby list
- Lists are called only while the hall is open, in the plan's order of products. A call takes no time, and nobody is called twice in a day. Someone who declines takes no room, and calls resume in the first minute with room.
- A vial is in the list's reach if an average journey and check-in would end by its last minute, and before closing.
- When spare doses are counted, a vial that's out of reach covers only those expected to finish an average check-in by its last minute. One that's in reach covers the booked people and walk-ins in line, and those expected by its last minute, even if its leftovers aren't offered. People from the list who are in line or on their way come off the total.
- When staff decide whether to offer a table's leftovers, the stock is the frozen and sealed vials, and people who are already in line don't count as expected.
- People from the list may enter after last entry. Their turn follows the others' in each minute, and another product's line doesn't hold it up.
- No vial is opened for them alone, and they don't wait for one to thaw. They leave once none is open, unless a thawed one is due to be opened for others or is held back.

### The last vials
- The *uncovered* are the booked people and walk-ins in line who are left over when their product's open doses are counted off in order of arrival. The *takers*, who have to reach the minimum, are everyone in line for it or on their way, less the open doses. Every open dose counts, even one that isn't drawn up yet or is about to expire.
- There's time and room for a vial if it would be ready before closing, and the open doses are fewer than the estimate of room. A product is short by as many thawed vials as would be due in turn, counting each one's doses as open for the next.
- The next thawed vial is held back if all that it lacks is a reason, whether or not a preparer is free. That's settled once a minute, just after the openings, and before anyone from the standby list leaves or is called.
- The uncovered are then asked to wait, each once a day, in order of arrival across products. They can count as too few even if a vial has been opened since.
- Each call to make up the number needs enough people still uncalled, should they all accept. The vial, if it were opened next minute, has to be ready before closing and in the list's reach. Someone who accepts counts towards an opening from the next minute.

### Helpers
- A helper's dose only has to stay in date until its minute ends, and may come from a busy table's own vial. A vial whose time runs out just at closing is discarded as left open.
