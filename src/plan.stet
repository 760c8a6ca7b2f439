// What a health department enters: the hall, its products and visitors, and the rules to compare.
import json { Json }
import ./clock { ClockTime, minutes_per_day }

// Far more than any hall needs. It's here so that products of a plan's numbers can't overflow.
const largest_number = 1_000_000

pub type Count = Int where 0 <= it <= largest_number
pub type Positive = Int where 1 <= it <= largest_number
pub type Percent = Int where 0 <= it <= 100
pub type Name = Text where is_name(it), "must be one line of text that isn't blank"

fn is_name(text: Str) -> Bool {
  not text.is_blank() and not text.char_list().any(char => char.is_unsafe_to_print())
}

pub data Plan {
  hours: Hours,
  staff: Staff,
  chairs: Count,
  minutes: Durations,
  no_show_percent: Percent = 0,
  products: List<Product>,
  rules: List<Rule>,
}

pub Plan is Json

// Staff can thaw and open vials from `setup`. No visitor's vaccination begins at `closes` or later.
pub data Hours { setup: ClockTime, opens: ClockTime, last_entry: ClockTime, closes: ClockTime }
  where setup.minute <= opens.minute < last_entry.minute <= closes.minute,
    "must be in the order setup, opens, last_entry, closes, with some time to enter"

// The next day's opening, in minutes since this day began.
pub fn Hours.reopening(self) -> Int { @opens.minute + minutes_per_day }

// Each vaccinator has a table.
pub data Staff { check_in: Positive, preparers: Positive, vaccinators: Positive }

// `check_in`, `vaccination` and `patience` are averages, which vary from visitor to visitor.
pub data Durations {
  check_in: Positive,
  vaccination: Positive,
  observation: Positive,
  patience: Positive,
  early_or_late: Count = 0,
}

pub data Product {
  name: Name,
  vials: Count,
  vial: VialType,
  bookings: List<Wave> = [],
  walk_ins: List<Wave> = [],
  standby: StandbyList? = none,
  helpers: Count = 0,  // staff and volunteers who want a dose
}

// People who can be called in for leftover doses. `travel_minutes` is an average.
pub data StandbyList { people: Count, accept_percent: Percent, travel_minutes: Positive }

pub data VialType {
  doses: Positive,
  thaw_minutes: Count,
  keeps_thawed_minutes: Positive,  // counted from the end of thawing
  prepare_minutes: Positive,       // for one preparer to open it and draw up its doses
  keeps_open_minutes: Positive,    // counted from the start of preparing
}

// People who are spread over a part of the day.
pub data Wave { from: ClockTime, until: ClockTime, people: Count }
  where from.minute < until.minute, "must end after it begins"

pub fn Wave.minutes(self) -> Int { @until.minute - @from.minute }

// Staff cover the people in line, and those who are expected within so many minutes.
pub data Rule {
  name: Name,
  thaw_ahead_minutes: Count,
  open_ahead_minutes: Count,
  share_vials: Sharing = :always,
  call_standby_from: ClockTime? = none,
  last_vials: LastVials? = none,
  leftovers_to_helpers: Bool = false,
} where open_ahead_minutes <= thaw_ahead_minutes, "can't open further ahead than it thaws"

// When every table draws on the same open vials. At other times, each vial belongs to one table.
pub type Sharing = always | never | from(ClockTime)

// From this time, a vial may be kept sealed until so many people want it.
pub data LastVials { from: ClockTime, min_people: Positive }

pub fn Rule.shares_at(self, minute: Int) -> Bool {
  match @share_vials {
    :always => true
    :never => false
    :from(time) => time.minute <= minute
  }
}

pub fn Rule.calls_at(self, minute: Int) -> Bool {
  @call_standby_from is some(time) and time.minute <= minute
}

// How many people have to want a vial at this minute, or none if the rule doesn't ask that yet.
pub fn Rule.min_people_at(self, minute: Int) -> Positive? {
  setting = try @last_vials
  if setting.from.minute <= minute { setting.min_people } else { none }
}

// How far a visitor's own time can be from the plan's average, either way.
pub fn spread(average: Positive) -> Int { average / 2 }

// The longest that anyone can spend at a vaccinator's table.
pub fn Plan.longest_visit(self) -> Int { @minutes.vaccination + spread(@minutes.vaccination) }

pub data InvalidPlan { place: Text, reason: Text }

pub fn parse(source: [u8]) -> Plan {
  plan = json.decode_strict<Plan>(source) catch e {
    fail InvalidPlan {
      place: if e.path.is_empty() { "the plan" } else { e.path },
      reason: "{e.reason}",
    }
  }

  check_names("products", plan.products.map(product => product.name))
  check_names("rules", plan.rules.map(rule => rule.name))
  for index, product in plan.products {
    check_vial("products[{index}].vial", product.vial, plan.longest_visit())
    check_waves("products[{index}].bookings", product.bookings, plan.hours)
    check_waves("products[{index}].walk_ins", product.walk_ins, plan.hours)
  }

  for index, rule in plan.rules {
    if rule.share_vials is :from(time) {
      check_time("rules[{index}].share_vials", time, plan.hours)
    }

    if rule.call_standby_from is some(time) {
      check_time("rules[{index}].call_standby_from", time, plan.hours)
    }

    if rule.last_vials is some(setting) {
      check_time("rules[{index}].last_vials.from", setting.from, plan.hours)
    }
  }

  plan
}

fn check_names(place: Str, names: [Name]) {
  if names.is_empty() {
    fail InvalidPlan { place, reason: "needs at least one entry" }
  }

  for index, name in names {
    if names[..index].has(name) {
      fail InvalidPlan { place: "{place}[{index}].name", reason: "is used twice" }
    }
  }
}

// A time that's too short for any dose to be given was probably entered in hours.
fn check_vial(place: Str, vial: VialType, longest_visit: Int) {
  needed = vial.prepare_minutes + longest_visit
  if min(vial.keeps_thawed_minutes, vial.keeps_open_minutes) < needed {
    fail InvalidPlan {
      place,
      reason: "must keep for at least {needed} minutes, thawed and open, to be prepared and given",
    }
  }
}

fn check_waves(place: Str, waves: [Wave], hours: Hours) {
  for index, wave in waves {
    if wave.from.minute < hours.opens.minute or wave.until.minute > hours.last_entry.minute {
      fail InvalidPlan {
        place: "{place}[{index}]",
        reason: "must be between opening at {hours.opens} and last entry at {hours.last_entry}",
      }
    }
  }
}

// A time outside the day is probably a slip, such as 4:20 for 16:20.
fn check_time(place: Str, time: ClockTime, hours: Hours) {
  if time.minute < hours.setup.minute or time.minute > hours.closes.minute {
    fail InvalidPlan {
      place,
      reason: "must be between setup at {hours.setup} and closing at {hours.closes}",
    }
  }
}
