// Invents halls at random for the tests in this folder, and tests that they meet enough trouble.
import random { Rng }
import ../clock { ClockTime }
import ../events { Day }
import ../fixtures { clock_time, thirty_days }
import ../hall
import ../plan {
  Durations, Hours, LastVials, Plan, Product, Rule, Sharing, Staff, StandbyList, VialType, Wave,
}
import ../visitors { Crowd }
import ./auditor { audit }

// One day of a hall, with the people who come on it. Days are numbered from 1.
pub data InventedDay { number: Int, plan: Plan, crowd: Crowd }

pub fn InventedDay.play(self) -> Day { hall.play(@plan, @plan.rules[0], @crowd) }

// Each day is in a hall of its own, which `draw_plan` draws.
pub fn invent_days(seed: Int, days: Int, draw_plan: fn(edit Rng) -> Plan) -> List<InventedDay> {
  List.filled_by(days, index => {
    number = index + 1
    var rng = random.stream(seed, -number)
    plan = draw_plan(edit rng)
    InventedDay { number, plan, crowd: visitors.invent(plan, seed, number) }
  })
}

fn any_time(edit rng: Rng, low: Int, high: Int) -> ClockTime {
  ClockTime { minute: rng.between(low, high) }
}

fn any_waves(edit rng: Rng, hours: Hours) -> List<Wave> {
  List.filled_by(rng.below(3), _ => {
    from = any_time(edit rng, hours.opens.minute, hours.last_entry.minute - 1)
    until = any_time(edit rng, from.minute + 1, hours.last_entry.minute)
    Wave { from, until, people: rng.below(20) }
  })
}

// The times are short and the stock is small, so that most days have expiries and shortages.
fn any_product(edit rng: Rng, hours: Hours) -> Product {
  vial = VialType {
    doses: rng.between(1, 10),
    thaw_minutes: rng.below(20),
    keeps_thawed_minutes: if rng.below(4) == 0 {
      rng.between(1300, 1500)
    } else {
      rng.between(15, 90)
    },
    prepare_minutes: rng.between(1, 6),
    keeps_open_minutes: rng.between(15, 90),
  }

  bookings = any_waves(edit rng, hours)
  walk_ins = any_waves(edit rng, hours)
  standby = StandbyList {
    people: rng.below(15),
    accept_percent: rng.between(0, 100),
    travel_minutes: rng.between(1, 25),
  }

  product = Product { name: "p", vials: rng.below(20), vial, bookings, walk_ins }
  if rng.below(8) == 0 { product } else { Product { ..product, standby } }
}

pub fn any_rule(edit rng: Rng, hours: Hours) -> Rule {
  open_ahead_minutes = rng.below(30)
  thaw_ahead_minutes = open_ahead_minutes + rng.below(90)
  share_vials: Sharing = match rng.below(3) {
    0 => :always
    1 => :never
    else => :from(any_time(edit rng, hours.setup.minute, hours.closes.minute))
  }

  call_standby_from = any_time(edit rng, hours.setup.minute, hours.closes.minute)
  rule = Rule { name: "r", thaw_ahead_minutes, open_ahead_minutes, share_vials }
  if rng.below(8) == 0 { rule } else { Rule { ..rule, call_standby_from } }
}

pub fn any_plan(edit rng: Rng) -> Plan {
  setup = any_time(edit rng, 0, 1200)
  opens = any_time(edit rng, setup.minute, setup.minute + 40)
  last_entry = any_time(edit rng, opens.minute + 1, opens.minute + 150)
  closes = any_time(edit rng, last_entry.minute, last_entry.minute + 50)
  hours = Hours { setup, opens, last_entry, closes }

  Plan {
    hours,
    staff: Staff {
      check_in: rng.between(1, 3),
      preparers: rng.between(1, 3),
      vaccinators: rng.between(1, 5),
    },
    chairs: rng.below(15),
    minutes: Durations {
      check_in: rng.between(1, 3),
      vaccination: rng.between(1, 6),
      observation: rng.between(1, 20),
      patience: rng.between(1, 90),
      early_or_late: rng.below(20),
    },
    no_show_percent: rng.below(30),
    products: List.filled_by(rng.between(1, 3), _ => any_product(edit rng, hours)),
    rules: [any_rule(edit rng, hours)],
  }
}

// Every product has this list, and it's called from the start.
fn call_all_day(edit plan: Plan, list: StandbyList) {
  plan.rules[0].call_standby_from = plan.hours.opens
  for edit product in plan.products { product.standby = list }
}

fn look_far_ahead(edit rng: Rng, edit plan: Plan) {
  ahead = rng.between(20, 90)
  plan.rules[0] = Rule { ..plan.rules[0], thaw_ahead_minutes: ahead, open_ahead_minutes: ahead }
}

// Long lists of people who live nearby, and nearly all accept.
fn nearby_list_plan(edit rng: Rng) -> Plan {
  var plan = any_plan(edit rng)
  call_all_day(edit plan, StandbyList { people: 30, accept_percent: 90, travel_minutes: 4 })
  plan
}

// Staff expect none of the bookings to be kept, and so call people in for doses that are needed.
pub fn competing_days(seed: Int, days: Int) -> List<InventedDay> {
  var invented = invent_days(seed, days, nearby_list_plan)
  for edit day in invented { day.plan.no_show_percent = 100 }
  invented
}

// Vials are opened so far ahead that some expire before the people they were opened for arrive.
pub fn aging_vials_plan(edit rng: Rng) -> Plan {
  var plan = any_plan(edit rng)
  look_far_ahead(edit rng, edit plan)
  call_all_day(edit plan, StandbyList { people: 60, accept_percent: 70, travel_minutes: 3 })
  plan
}

// Several products want vials far ahead, and there's one preparer for them all.
pub fn one_preparer_plan(edit rng: Rng) -> Plan {
  var plan = any_plan(edit rng)
  plan.staff.preparers = 1
  plan.products.push(any_product(edit rng, plan.hours))
  look_far_ahead(edit rng, edit plan)
  plan
}

// People are often too few for a vial. Most vials keep overnight, and some only if they thaw late.
pub fn sparing_plan(edit rng: Rng) -> Plan {
  var plan = any_plan(edit rng)
  from = any_time(edit rng, plan.hours.setup.minute, plan.hours.last_entry.minute)
  plan.rules[0].last_vials = LastVials { from, min_people: rng.between(1, 8) }
  for edit product in plan.products {
    if rng.below(2) == 0 { product.vial.doses += 4 }
    if rng.below(2) == 0 { product.bookings.clear() }
    if rng.below(8) > 0 { product.vial.keeps_thawed_minutes = rng.between(1350, 1550) }
  }

  plan
}

// The list is called from the start, and there are chairs enough for it to make up the number.
pub fn calling_plan(edit rng: Rng) -> Plan {
  var plan = sparing_plan(edit rng)
  plan.chairs += 4
  plan.rules[0].call_standby_from = plan.hours.opens
  plan
}

// Helpers are offered the leftovers. The hall closes early, while vials are open and chairs busy.
pub fn helping_plan(edit rng: Rng) -> Plan {
  var plan = if rng.below(4) == 0 { sparing_plan(edit rng) } else { any_plan(edit rng) }
  plan.rules[0].leftovers_to_helpers = true
  if rng.below(2) == 0 { plan.hours.closes = plan.hours.last_entry }
  if rng.below(2) == 0 { plan.minutes.vaccination = 1 }
  for edit product in plan.products { product.helpers = rng.below(12) }
  plan
}

// Everyone keeps their booking to the minute, nothing is scarce, and the rule looks far enough
// ahead. Staff can see each expiry coming, since an open vial outlasts the making of another, and
// preparing takes longer than check-in.
pub fn unhurried_plan(edit rng: Rng) -> Plan {
  var plan = any_plan(edit rng)
  plan.hours = Hours {
    setup: clock_time("08:30"),
    opens: clock_time("09:00"),
    last_entry: clock_time("12:20"),
    closes: clock_time("12:30"),
  }

  plan.staff = Staff { check_in: 40, preparers: 40, vaccinators: 40 }
  plan.chairs = 40
  plan.minutes = Durations { ..plan.minutes, check_in: 1, early_or_late: 0 }
  plan.no_show_percent = 0

  var vial = plan.products[0].vial
  vial.prepare_minutes = rng.between(2, 6)
  delay = vial.thaw_minutes + vial.prepare_minutes
  vial.keeps_open_minutes = delay + plan.minutes.vaccination * 3 / 2 + rng.between(1, 60)
  plan.products = [
    Product { name: "p", vials: 10_000, vial, bookings: any_waves(edit rng, plan.hours) },
  ]

  open_ahead_minutes = vial.prepare_minutes + rng.below(30)
  thaw_ahead_minutes = max(delay, open_ahead_minutes) + rng.below(60)
  plan.rules = [Rule { name: "r", thaw_ahead_minutes, open_ahead_minutes }]
  plan
}

// Only the stock is scarce. Punctual bookings come in two sessions, each shorter than a vial keeps,
// and the first one's vials have expired by the second.
pub fn two_session_plan(edit rng: Rng) -> Plan {
  var plan = unhurried_plan(edit rng)
  plan.staff.vaccinators = rng.between(1, 4)
  plan.minutes = Durations { ..plan.minutes, vaccination: 1, observation: 1, patience: 600 }

  edit product = plan.products[0]
  product.vials = rng.between(1, 12)
  product.vial.thaw_minutes = 0
  product.vial.keeps_thawed_minutes = thirty_days
  product.vial.keeps_open_minutes = rng.between(60, 90)
  product.standby = StandbyList { people: 120, accept_percent: 100, travel_minutes: 2 }
  product.bookings = ["09:20", "12:00"].map(time => {
    from = clock_time(time)
    until = any_time(edit rng, from.minute + 1, from.minute + 20)
    Wave { from, until, people: rng.between(1, 12) }
  })

  ahead = rng.between(6, 20)
  plan.rules[0] = Rule {
    ..any_rule(edit rng, plan.hours),
    thaw_ahead_minutes: ahead,
    open_ahead_minutes: ahead,
    call_standby_from: any_time(edit rng, plan.hours.opens.minute, plan.hours.opens.minute + 30),
  }

  plan
}

// An unhurried hall, with a list and chairs enough for any spare doses.
pub fn long_list_plan(edit rng: Rng) -> Plan {
  var plan = unhurried_plan(edit rng)
  travel_minutes = rng.between(1, 25)
  plan.chairs = 100
  plan.products[0].standby = StandbyList { people: 100, accept_percent: 100, travel_minutes }
  plan
}

// The last of the products has no vials.
pub fn missing_product_plan(edit rng: Rng) -> Plan {
  var plan = any_plan(edit rng)
  plan.products.push(Product { ..any_product(edit rng, plan.hours), vials: 0 })
  plan
}

// A long list of people who all accept, and who all take the average time to come.
pub fn eager_crowd(plan: Plan, seed: Int, day: Int) -> Crowd {
  list = plan.products[0].standby else panic("the product has a list")
  var crowd = visitors.invent(plan, seed, day)
  for edit person in crowd.standby[0] {
    person.accepts = true
    person.travel = list.travel_minutes
  }

  crowd
}

// The auditor can only judge what happens, so the invented halls mustn't become too easy.
test "the invented halls meet every kind of trouble" {
  var seen = Set<Text>()
  for day in invent_days(1, 100, any_plan) {
    for event in day.play().events {
      when = if event.at == day.plan.hours.closes.minute { "at closing" } else { "in the day" }
      match event.action {
        :discarded(_, discard) => seen.add("{discard.reason.name} {when}")
        :turned_away(visitor, refusal) => seen.add("{visitor.origin.name} {refusal.name}")
        :vaccinated(visitor, _) => seen.add("{visitor.origin.name} vaccinated")
        else => {}
      }
    }
  }

  expect seen.has("expired in the day") and seen.has("unopened in the day")
  expect seen.has("left_open at closing") and seen.has("unopened at closing")
  for origin in ["booked", "walk_in", "standby"] {
    for end in ["vaccinated", "gave_up", "no_dose", "closed"] { expect seen.has("{origin} {end}") }
  }
}

test "the invented halls meet every end to a wait for the last vials" {
  var seen = Set<Text>()
  for day in invent_days(1, 100, calling_plan) {
    var asked_at = Map<Int, Int>()
    for event in day.play().events {
      when = if event.at == day.plan.hours.closes.minute { "at closing" } else { "in the day" }
      match event.action {
        :asked_to_wait(visitor) => asked_at[visitor.number] = event.at
        :called(_, _, accepts) if asked_at.values().has(event.at) => seen.add("accepts: {accepts}")
        :vaccinated(visitor, _) if asked_at.has(visitor.number) => seen.add("vaccinated")
        :turned_away(_, :too_few) => seen.add("too few {when}")
        else => {}
      }
    }
  }

  expect seen.has("vaccinated") and seen.has("accepts: true") and seen.has("accepts: false")
  expect seen.has("too few in the day") and seen.has("too few at closing")
}

test "the invented halls meet every reason for helpers' doses to stop" {
  var seen = Set<Text>()
  for day in invent_days(1, 300, helping_plan) {
    plan = day.plan
    played = day.play()
    auditor = audit(plan, day.crowd, played)
    for index, product in plan.products {
      helped = auditor.helpers_given(index)
      is_dose_left = played.stocks[index].waste.left_open > 0
      if helped == product.helpers {
        if helped > 0 and is_dose_left { seen.add("all helped") }
      } else if not is_dose_left {
        if helped > 0 { seen.add("no dose") }
      } else {
        seen.add(
          if auditor.has_free_chair(plan.hours.closes.minute) { "too old" } else { "no chair" }
        )
      }
    }
  }

  expect seen == Set.of(["all helped", "no dose", "too old", "no chair"])
}
