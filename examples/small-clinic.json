{
  "hours": {"setup": "08:45", "opens": "09:00", "last_entry": "16:30", "closes": "17:00"},
  "staff": {"check_in": 1, "preparers": 1, "vaccinators": 1},
  "chairs": 6,
  "minutes": {
    "check_in": 2, "vaccination": 4, "observation": 15, "patience": 60, "early_or_late": 5
  },
  "no_show_percent": 8,
  "products": [
    {
      "name": "Fridge",
      "vials": 8,
      "vial": {
        "doses": 10, "thaw_minutes": 0, "keeps_thawed_minutes": 43200,
        "prepare_minutes": 4, "keeps_open_minutes": 180
      },
      "bookings": [{"from": "09:00", "until": "14:00", "people": 16}],
      "walk_ins": [{"from": "09:00", "until": "16:30", "people": 12}, {"from": "15:00", "until": "16:30", "people": 2}],
      "standby": {"people": 6, "accept_percent": 50, "travel_minutes": 15}
    }
  ],
  "rules": [
    {"name": "open for anyone", "thaw_ahead_minutes": 10, "open_ahead_minutes": 10},
    {
      "name": "at least 1", "thaw_ahead_minutes": 10, "open_ahead_minutes": 10,
      "last_vials": {"from": "15:00", "min_people": 1}
    },
    {
      "name": "at least 2", "thaw_ahead_minutes": 10, "open_ahead_minutes": 10,
      "last_vials": {"from": "15:00", "min_people": 2}
    },
    {
      "name": "at least 3", "thaw_ahead_minutes": 10, "open_ahead_minutes": 10,
      "last_vials": {"from": "15:00", "min_people": 3}
    },
    {
      "name": "at least 5", "thaw_ahead_minutes": 10, "open_ahead_minutes": 10,
      "last_vials": {"from": "15:00", "min_people": 5}
    },
    {
      "name": "3, with calls", "thaw_ahead_minutes": 10, "open_ahead_minutes": 10,
      "last_vials": {"from": "15:00", "min_people": 3}, "call_standby_from": "15:00"
    }
  ]
}
