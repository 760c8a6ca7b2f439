// Plans that the tests share.
import ./clock { ClockTime, minutes_per_day }
import ./plan {
  Count, LastVials, Percent, Plan, Positive, Rule, Staff, StandbyList, VialType, Wave,
}

// Minutes that a product from the fridge keeps sealed, which is well past the next day's opening.
pub const thirty_days = 30 * minutes_per_day

// Three people are booked, at 09:00, 09:10 and 09:20. Check-in and vaccination take one minute,
// which is too short to vary, so a day can be worked out by hand.
pub const small_json = """
  \{
    "hours": \{"setup": "08:00", "opens": "09:00", "last_entry": "10:00", "closes": "11:00"},
    "staff": \{"check_in": 1, "preparers": 1, "vaccinators": 2},
    "chairs": 4,
    "minutes": \{"check_in": 1, "vaccination": 1, "observation": 15, "patience": 600},
    "products": [\{
      "name": "Flu",
      "vials": 4,
      "vial": \{
        "doses": 5, "thaw_minutes": 30, "keeps_thawed_minutes": 240,
        "prepare_minutes": 4, "keeps_open_minutes": 180
      },
      "bookings": [\{"from": "09:00", "until": "09:30", "people": 3}]
    }],
    "rules": [
      \{"name": "early", "thaw_ahead_minutes": 60, "open_ahead_minutes": 10},
      \{"name": "late", "thaw_ahead_minutes": 0, "open_ahead_minutes": 0}
    ]
  }
  """

pub fn small_plan() -> Plan { plan.parse(small_json) }

pub fn clock_time(text: Str) -> ClockTime { ClockTime.read(text) else panic("not a time") }
pub fn minute_of(text: Str) -> Int { clock_time(text).minute }

pub fn wave(from: Str, until: Str, people: Count) -> Wave {
  Wave { from: clock_time(from), until: clock_time(until), people }
}

// One person at each of these times.
pub fn one_at_each(times: [Str]) -> List<Wave> {
  times.map(time => wave(time, "{ClockTime { minute: minute_of(time) + 1 }}", 1))
}

// One table, and a vial that's good for an hour once it's open. One person is booked at each time.
pub fn booked_at(times: [Str]) -> Plan {
  var hall_plan = small_plan()
  hall_plan.hours.last_entry = clock_time("10:30")
  hall_plan.staff.vaccinators = 1
  hall_plan.products[0].vial.keeps_thawed_minutes = 600
  hall_plan.products[0].vial.keeps_open_minutes = 60
  hall_plan.products[0].bookings = one_at_each(times)
  hall_plan
}

// From 10:00, vials that keep overnight are held for three people. A walk-in is expected at each
// time, and the tests choose seeds with which just those come.
pub fn walking_in_at(times: [Str]) -> Plan {
  var hall_plan = booked_at([])
  hall_plan.products[0].vial.keeps_thawed_minutes = thirty_days
  hall_plan.products[0].walk_ins = one_at_each(times)
  hall_plan.rules[0].last_vials = LastVials { from: clock_time("10:00"), min_people: 3 }
  hall_plan
}

// Two desks and two tables, which are set up as the hall opens, and vials from the fridge. One
// person is booked at each time, and the early rule thaws and opens equally far ahead.
pub fn from_fridge(times: [Str], ahead: Count) -> Plan {
  var hall_plan = Plan { ..booked_at(times), chairs: 12 }
  hall_plan.hours.setup = hall_plan.hours.opens
  hall_plan.staff = Staff { check_in: 2, preparers: 1, vaccinators: 2 }
  hall_plan.products[0].vial = VialType {
    doses: 2,
    thaw_minutes: 0,
    keeps_thawed_minutes: thirty_days,
    prepare_minutes: 5,
    keeps_open_minutes: 60,
  }

  hall_plan.rules = [Rule { name: "early", thaw_ahead_minutes: ahead, open_ahead_minutes: ahead }]
  hall_plan
}

// Gives the first product a standby list, which the first rule calls from this time. A journey of
// one minute is too short to vary.
pub fn with_list(
  take hall_plan: Plan,
  people: Count,
  from: Str,
  accept_percent: Percent = 100,
  travel_minutes: Positive = 1,
) -> Plan {
  hall_plan.products[0].standby = StandbyList { people, accept_percent, travel_minutes }
  hall_plan.rules[0].call_standby_from = clock_time(from)
  hall_plan
}
