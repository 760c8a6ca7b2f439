# The plan that the stadium's scripts share. They source this file, and it isn't run by itself.

# Prints a stadium's day, with 50,000 visitors and one rule, which is named "mixed". Each argument
# changes one of the settings below, as in `stadium_plan chairs=20000`.
stadium_plan() (
  chairs=900 bookings=40000 walk_ins=10000 helpers=0
  doses=6 keeps_thawed_minutes=720
  share_vials='{"from": "22:00"}' call_standby_from=23:00
  last_vials=null leftovers_to_helpers=false
  for setting; do export "$setting"; done

  cat <<PLAN
{
  "hours": {"setup": "00:00", "opens": "01:00", "last_entry": "23:00", "closes": "24:00"},
  "staff": {"check_in": 100, "preparers": 50, "vaccinators": 200},
  "chairs": $chairs,
  "minutes": {"check_in": 2, "vaccination": 4, "observation": 15, "patience": 60},
  "products": [{
    "name": "Flu",
    "vials": 10000,
    "vial": {
      "doses": $doses, "thaw_minutes": 30, "keeps_thawed_minutes": $keeps_thawed_minutes,
      "prepare_minutes": 5, "keeps_open_minutes": 360
    },
    "bookings": [{"from": "01:00", "until": "23:00", "people": $bookings}],
    "walk_ins": [{"from": "01:00", "until": "23:00", "people": $walk_ins}],
    "standby": {"people": 500, "accept_percent": 50, "travel_minutes": 15},
    "helpers": $helpers
  }],
  "rules": [{
    "name": "mixed", "thaw_ahead_minutes": 60, "open_ahead_minutes": 15,
    "share_vials": $share_vials, "call_standby_from": "$call_standby_from",
    "last_vials": $last_vials, "leftovers_to_helpers": $leftovers_to_helpers
  }]
}
PLAN
)

# These read a diary's last line, such as "Flu: 3 given, 2 discarded, 15 in stock".
doses_given() { tail -n 1 "$1" | cut -d ' ' -f 2; }
doses_discarded() { tail -n 1 "$1" | cut -d ' ' -f 4; }
doses_in_stock() { tail -n 1 "$1" | cut -d ' ' -f 6; }
doses_in_all() { echo $(($(doses_given "$1") + $(doses_discarded "$1") + $(doses_in_stock "$1"))); }
