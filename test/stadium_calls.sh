#!/bin/sh
# The list is called all day to tables that don't share, and is served only when the line is empty.
set -eu
. "$(dirname "$0")/stadium_plan.sh"

stadium_plan share_vials='"never"' call_standby_from=01:00 > plan.json
"$PROGRAM" plan.json --diary mixed > diary
grep -q 'standby #[0-9]* is vaccinated' diary
awk '
  $2 != "standby" && / arrives for / { in_line++ }
  $2 != "standby" && / is (vaccinated|turned away)/ { in_line-- }
  $2 == "standby" && / is vaccinated/ && in_line != 0 { exit 1 }
' diary
