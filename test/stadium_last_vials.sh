#!/bin/sh
# Nearly everyone walks in, and large vials are held back all day until there are enough to use one.
set -eu
. "$(dirname "$0")/stadium_plan.sh"

thirty_days=$((30 * 24 * 60))

# Plays the day with tables that share from this time. It writes the diary to NAME.diary, and the
# people who were asked to wait to NAME.asked.
check_day() {
  name=$1 sharing_from=$2
  stadium_plan bookings=400 walk_ins=49600 doses=60 keeps_thawed_minutes=$thirty_days \
    last_vials='{"from": "00:00", "min_people": 1000000}' \
    share_vials="{\"from\": \"$sharing_from\"}" > "$name.json"
  "$PROGRAM" "$name.json" --diary mixed > "$name.diary"
  [ "$(doses_in_all "$name.diary")" = 600000 ]

  # Only walk-ins are asked to wait, and each just once.
  grep 'is asked to wait' "$name.diary" | cut -d ' ' -f 3,4 | sort > "$name.asked"
  [ -s "$name.asked" ]
  [ "$(grep -cv '^walk-in' "$name.asked")" = 0 ]
  [ -z "$(uniq -d "$name.asked")" ]
}

check_day own_vials 22:00
check_day shared 00:00

# No vial is opened to give a table its own, so the hall keeps up only when its tables share.
[ "$(doses_given shared.diary)" -gt 49000 ]
[ "$(wc -l < shared.asked)" -gt 1000 ]
