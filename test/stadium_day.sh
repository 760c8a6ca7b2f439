#!/bin/sh
# Runs a stadium's day through the built program, as a report and as a diary.
set -eu
. "$(dirname "$0")/stadium_plan.sh"

stadium_plan > plan.json

# A seed repeats its report, and another seed gives another.
"$PROGRAM" plan.json --days 2 > first
"$PROGRAM" plan.json --days 2 > again
"$PROGRAM" plan.json --days 2 --seed 2 > other
cmp first again
[ "$(tail -n 1 first)" != "$(tail -n 1 other)" ]

# A report that can't be written isn't taken for a success.
code=0
"$PROGRAM" plan.json --days 1 > /dev/full 2> err || code=$?
[ "$code" = 3 ]
grep -q '^rehearse: the output is incomplete: ' err

# The diary's last line accounts for all 60,000 doses, and its lines show each one that was given.
"$PROGRAM" plan.json --diary mixed > diary
[ "$(doses_in_all diary)" = 60000 ]
[ "$(doses_given diary)" -gt 49000 ]
[ "$(grep -c 'is vaccinated' diary)" = "$(doses_given diary)" ]
