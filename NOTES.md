# Notes

## Rules that must always hold
1. Every dose is exactly one of given, discarded or still in stock.
2. No dose is given after its time runs out, whether that is counted from thawing or from opening.
3. The usable dose that expires soonest goes first.
4. Nobody is vaccinated unless an observation chair is available, and no chair holds two people.
5. Every visitor who comes is either vaccinated once or counted as turned away. Helpers aren't visitors.
6. The comparison is fair: every rule meets the same visitors, and a seed always gives the same report.
7. Nobody is called from a standby list while those in line and on their way would fill the chairs.
8. Replacing a vial never cuts its life short. It stays in use until its time runs out.
9. From a rule's time for `last_vials`, a vial is opened only when a booked person or a walk-in in line needs it, and for one of the three reasons below.
10. A booked person is never asked to wait, or turned away as too few for a vial.
11. Helpers change nothing before closing. No vial is thawed or opened for one, and no visitor loses a dose to one.
12. A helper gets one dose at most, only under a rule with `leftovers_to_helpers`, and only one that would otherwise have been left open at closing. Nobody else is vaccinated at closing.
13. Nobody from a standby list is vaccinated while a booked person or walk-in is in line for that product, checked in or not, even if a dose expires meanwhile.
14. No vial is opened for a product whose line is covered, while a thawed one is wanted for a product whose line isn't. A line is *covered* unless its booked people and walk-ins outnumber the open doses, counting vials just opened.

## Other rules
- Each day starts afresh with the plan's whole stock in the freezer. A day can't run past midnight.
- Every visitor comes for one product, and takes no other.
- A time that's called an average varies evenly from half to one and a half times that, in whole minutes.
- Booked visitors who are early or late still come between opening and last entry.
- People are served in order of arrival, but someone whose product isn't ready doesn't hold up the others.
- Doses aren't held for bookings. Booked visitors and walk-ins stand in one line, so if stock is short, a walk-in can take the dose that a later booking needed. Staff stop expecting a booking once its time has passed, so the standby list can take the dose of someone who is late.
- A dose is usable if it's drawn up, in date, and shared or at a free table. So a dose at a busy table may be passed over, even if it expires sooner.
- A visitor's dose must stay in date until the longest possible visit to the table would end.
- A chair is held from the moment that its visitor is called to a table. Observation may go on after closing.
- People leave when their patience ends (but not in the middle of check-in), when their product has run out, or at closing. If the product has run out and their patience ends too, it counts as no dose.
- If someone leaves a check-in desk because there's no dose for them, the next person takes it at once.
- Staff forecast from the plan, to a thousandth of a person, and round up to a whole one. They don't prepare a product for more people than they estimate room for in that time, or begin a vial that wouldn't be ready before closing.
- For that estimate, a table or a chair takes one person at once, and one more for each average turn that fits in the time, rounded up. It's meant to be generous: busy chairs count as free, and each product counts the whole hall.
- A vial's last minute is the last at which one of its doses could begin. A sealed vial, even one that's still thawing, goes by its thawed use-by time alone.
- A vial is ending once a replacement begun now would be ready only after its last minute. A replacement takes the thawing and preparing times when staff decide on thawing, and the preparing time when they decide on opening.
- For each ending vial, staff count the people still expected, within the rule's time ahead for that step, who'd finish an average check-in after its last minute. That's rounded up and limited by the estimate of room. People who are already in line aren't counted here.
- Staff want doses for those people in that product's vials with a later last minute: open ones when opening, and open or sealed ones when thawing. Older vials don't count against the estimate of room here. Replacing goes by doses alone, whether or not tables share.
- A product is short by the most vials that any one ending vial calls for, or that the line and the forecast do with every vial counted. These aren't added together.
- A free preparer chooses among the products that are short, and have a vial that has thawed. Those whose line isn't covered come first, and within each group, the one that is the most vials short. An unshared vial goes to the table with the fewest doses of that product. Ties go to the first product in the plan, and to the first table.
- A vial is discarded as soon as it's too near its use-by time for a dose to be prepared and given. A plan whose vials could never be used in time is refused.
- At closing, open vials are discarded, after any helpers have had their doses. A thawed, sealed vial stays in stock only if it keeps until the next day's opening time.
- Standby calls are made only while the hall is open, and only for doses that an average journey would reach in time. A dose isn't held for people who are expected only after it expires. A call takes no time, and nobody is called twice in a day.
- To find the spare doses, people are counted off against the open vials, soonest to expire first. A vial that the list couldn't reach covers those expected to finish an average check-in by its last minute, as far as its doses go, and nobody who is already in line. Vials in reach cover the rest: the booked people and walk-ins in line, and those expected by each one's last minute. People from the list who are in line or on their way come off the total that's spare.
- While tables don't share, and before any time for `last_vials`, a vial's leftover doses aren't spare if people are expected both by its last minute and after it. It still covers its own people. They are spare if the product's frozen and sealed vials, less one for each table, hold enough doses for everyone expected after that minute. People who are already in line don't count as expected.
- Each call is made only while the people in line, plus those on their way from a list, are fewer than the plan's chairs, busy or not. Every product counts. The line is everyone who has arrived and has neither reached a table nor left, standby included.
- Lists are called in the plan's order of products. Someone who declines takes no room. Someone who can't be called yet keeps their place, and calls resume in the first minute with room.
- People from the standby list may enter after last entry. Their turn follows the others' in each minute, and another product's line doesn't hold it up. No vial is opened for them alone. They leave once none is open, unless a thawed one is due to be opened for others or is held back. They don't wait for one to thaw. They count as turned away if they accept and get no dose.
- A plan is refused if a rule's `call_standby_from`, or its time for `share_vials` or `last_vials`, is before `setup` or after `closes`. Those two times themselves are allowed.
- A diary ignores `--days`. Only `--day` chooses its day.
- Rules are ranked by their exact totals, so one can come first where the rounded figures look the same.
- No number in a plan may be above 1,000,000, and nor may `--days`. That keeps the arithmetic from overflowing.

## Rules from the time for `last_vials`
These go by product, and replace the reckonings above for opening. No vial is opened for the forecast, as a replacement, or to give a table its own.
- The *uncovered* are the booked people and walk-ins in line who are left over when the open doses are counted off in order of arrival. Every open dose counts, even one that isn't drawn up yet or is about to expire.
- The *takers* are everyone in line, standby included, plus those on their way, less the open doses. The *minimum* is `min_people`, or a full vial's doses if that's fewer.
- The next thawed vial is due if someone is uncovered, it would be ready before closing, the open doses are fewer than the estimate of room for opening, and there's one of three reasons: the takers reach the minimum, an uncovered person is booked, or the vial wouldn't keep sealed until the next day's opening.
- A product is short by as many thawed vials as would be due in turn, counting each one's doses as open for the next.
- The next thawed vial is *held back* if all that it lacks is a reason, whether or not a preparer is free. That's settled once a minute, just after the openings, and before anyone from the standby list leaves or is called.
- While it's held back, the uncovered are asked to wait, each once a day, in order of arrival across products. They keep their place and their patience.
- Someone who was asked to wait, and then gives up or is still there at closing, is turned away as too few for a vial, even if one has been opened since. If their product runs out, it counts as no dose. People from the standby list are never asked.
- While a vial is held back and the time for calls has come, its list is called until the takers reach the minimum. Each call needs enough people still uncalled, should they all accept. The vial, if opened next minute, must be ready before closing, and its last minute as an open vial mustn't come before an average journey and check-in would end. The other rules for calls apply too.
- Someone who accepts counts towards an opening from the next minute.

## Rules for helpers
Rules 1 to 4 hold for helpers too.
- Each needs a chair that's free in the minute of closing, and doesn't wait for one. If chairs are short, the products that come first in the plan get them.
- A helper's dose takes that one minute, so it must stay in date until the minute ends, and not for the longest visit to a table. A vial whose time runs out just at closing gives none, and is discarded as left open.
- A table's own vial is usable for a helper even while that table is busy.
