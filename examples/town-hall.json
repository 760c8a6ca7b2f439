{
  "hours": {"setup": "08:00", "opens": "09:00", "last_entry": "16:20", "closes": "17:00"},
  "staff": {"check_in": 2, "preparers": 2, "vaccinators": 5},
  "chairs": 20,
  "minutes": {
    "check_in": 2, "vaccination": 4, "observation": 15, "patience": 45, "early_or_late": 10
  },
  "no_show_percent": 8,
  "products": [
    {
      "name": "Adult",
      "vials": 45,
      "vial": {
        "doses": 10, "thaw_minutes": 30, "keeps_thawed_minutes": 720,
        "prepare_minutes": 6, "keeps_open_minutes": 360
      },
      "bookings": [
        {"from": "09:00", "until": "12:30", "people": 110},
        {"from": "13:00", "until": "16:10", "people": 80}
      ],
      "walk_ins": [
        {"from": "09:00", "until": "16:20", "people": 45},
        {"from": "12:00", "until": "13:30", "people": 20}
      ],
      "standby": {"people": 15, "accept_percent": 60, "travel_minutes": 15}
    },
    {
      "name": "Child",
      "vials": 20,
      "vial": {
        "doses": 6, "thaw_minutes": 30, "keeps_thawed_minutes": 240,
        "prepare_minutes": 5, "keeps_open_minutes": 120
      },
      "bookings": [{"from": "14:00", "until": "16:10", "people": 24}],
      "walk_ins": [{"from": "09:00", "until": "16:20", "people": 12}],
      "standby": {"people": 6, "accept_percent": 50, "travel_minutes": 20}
    }
  ],
  "rules": [
    {"name": "all at dawn", "thaw_ahead_minutes": 600, "open_ahead_minutes": 60},
    {"name": "an hour ahead", "thaw_ahead_minutes": 60, "open_ahead_minutes": 15},
    {"name": "open on arrival", "thaw_ahead_minutes": 60, "open_ahead_minutes": 0},
    {"name": "thaw on arrival", "thaw_ahead_minutes": 0, "open_ahead_minutes": 0},
    {
      "name": "own vials", "thaw_ahead_minutes": 60, "open_ahead_minutes": 15,
      "share_vials": "never"
    },
    {
      "name": "share from 15:00", "thaw_ahead_minutes": 60, "open_ahead_minutes": 15,
      "share_vials": {"from": "15:00"}
    },
    {
      "name": "standby at 16:20", "thaw_ahead_minutes": 60, "open_ahead_minutes": 15,
      "call_standby_from": "16:20"
    }
  ]
}
