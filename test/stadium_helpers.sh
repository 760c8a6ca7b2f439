#!/bin/sh
# A million helpers want what is left of huge vials, and each free chair goes to one of them.
set -eu
. "$(dirname "$0")/stadium_plan.sh"

diary_with_helpers() {
  stadium_plan doses=1000000 helpers=1000000 chairs=20000 "$@" > plan.json
  "$PROGRAM" plan.json --diary mixed
}

diary_with_helpers leftovers_to_helpers=false > binned
diary_with_helpers leftovers_to_helpers=true > offered
helped=$(grep -c '^24:00  a helper is vaccinated' offered)
[ "$helped" = 20000 ]

# Their doses would all have been discarded, and nothing before closing changes.
given=$(($(doses_given binned) + helped))
discarded=$(($(doses_discarded binned) - helped))
in_stock=$(doses_in_stock binned)
[ "$(tail -n 1 offered)" = "Flu: $given given, $discarded discarded, $in_stock in stock" ]
[ "$(sed '/^24:00/,$d' binned | cksum)" = "$(sed '/^24:00/,$d' offered | cksum)" ]
