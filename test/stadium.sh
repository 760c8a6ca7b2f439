#!/bin/sh
# Runs a stadium's day, with 50,000 visitors, through the built program.
set -eu

cat > plan.json <<'PLAN'
{
  "hours": {"setup": "00:00", "opens": "01:00", "last_entry": "23:00", "closes": "24:00"},
  "staff": {"check_in": 100, "preparers": 50, "vaccinators": 200},
  "chairs": 900,
  "minutes": {"check_in": 2, "vaccination": 4, "observation": 15, "patience": 60},
  "products": [{
    "name": "Flu",
    "vials": 10000,
    "vial": {
      "doses": 6, "thaw_minutes": 30, "keeps_thawed_minutes": 720,
      "prepare_minutes": 5, "keeps_open_minutes": 360
    },
    "bookings": [{"from": "01:00", "until": "23:00", "people": 40000}],
    "walk_ins": [{"from": "01:00", "until": "23:00", "people": 10000}],
    "standby": {"people": 500, "accept_percent": 50, "travel_minutes": 15}
  }],
  "rules": [{
    "name": "mixed", "thaw_ahead_minutes": 60, "open_ahead_minutes": 15,
    "share_vials": {"from": "22:00"}, "call_standby_from": "23:00"
  }]
}
PLAN

"$PROGRAM" plan.json --days 2 > first
"$PROGRAM" plan.json --days 2 > again
"$PROGRAM" plan.json --days 2 --seed 2 > other
cmp first again
[ "$(tail -n 1 first)" != "$(tail -n 1 other)" ]

# A report that can't be written isn't taken for a success.
code=0
"$PROGRAM" plan.json --days 1 > /dev/full 2> err || code=$?
[ "$code" = 3 ]
grep -q '^rehearse: the output is incomplete: ' err

# The diary's last line accounts for all 60,000 doses, and its lines show each one that was given.
"$PROGRAM" plan.json --diary mixed > diary
set -- $(tail -n 1 diary)
given=$2 discarded=$4 in_stock=$6
[ $((given + discarded + in_stock)) = 60000 ]
[ "$given" -gt 49000 ]
[ "$(grep -c 'is vaccinated' diary)" = "$given" ]

# Nearly everyone walks in, and large vials are held back all day until there are enough to use one.
for sharing in 22:00 00:00; do
  sed -e 's/"keeps_thawed_minutes": 720/"keeps_thawed_minutes": 43200/' \
    -e 's/"name": "mixed",/& "last_vials": {"from": "00:00", "min_people": 1000000},/' \
    -e 's/"doses": 6/"doses": 60/' -e 's/"people": 40000/"people": 400/' \
    -e 's/"people": 10000/"people": 49600/' -e "s/22:00/$sharing/" plan.json > sparing.json
  "$PROGRAM" sparing.json --diary mixed > diary
  set -- $(tail -n 1 diary)
  given=$2 discarded=$4 in_stock=$6
  [ $((given + discarded + in_stock)) = 600000 ]
  grep 'is asked to wait' diary | cut -d ' ' -f 3,4 | sort > asked
  [ -s asked ]
  [ "$(grep -cv '^walk-in' asked)" = 0 ]
  [ -z "$(uniq -d asked)" ]
done

# No vial is opened to give a table its own, so the hall keeps up only when its tables share.
[ "$given" -gt 49000 ]
[ "$(wc -l < asked)" -gt 1000 ]

# A million helpers want what's left of huge vials, and as many have a dose as there are free chairs.
sed -e 's/"doses": 6/"doses": 1000000/' -e 's/"name": "Flu",/& "helpers": 1000000,/' \
  -e 's/"chairs": 900/"chairs": 20000/' plan.json > binning.json
sed -e 's/"name": "mixed",/& "leftovers_to_helpers": true,/' binning.json > helping.json
"$PROGRAM" binning.json --diary mixed > plain
"$PROGRAM" helping.json --diary mixed > diary
helped=$(grep -c '^24:00  a helper is vaccinated' diary)
[ "$helped" = 20000 ]
set -- $(tail -n 1 plain)
[ "$(tail -n 1 diary)" = "Flu: $(($2 + helped)) given, $(($4 - helped)) discarded, $6 in stock" ]
[ "$(sed '/^24:00/,$d' plain | cksum)" = "$(sed '/^24:00/,$d' diary | cksum)" ]

# The list is called all day to tables that don't share, and is served only when the line is empty.
sed -e 's/{"from": "22:00"}/"never"/' -e 's/"call_standby_from": "23:00"/"call_standby_from": "01:00"/' \
  plan.json > calling.json
"$PROGRAM" calling.json --diary mixed > diary
grep -q 'standby #[0-9]* is vaccinated' diary
awk '
  $2 != "standby" && / arrives for / { in_line++ }
  $2 != "standby" && / is (vaccinated|turned away)/ { in_line-- }
  $2 == "standby" && / is vaccinated/ && in_line != 0 { exit 1 }
' diary
