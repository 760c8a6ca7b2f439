// Days in which the last vials are kept sealed, worked out by hand.
import server/scenarios { CommandResult, run_command }
import ../fixtures {
  clock_time, one_at_each, small_plan, thirty_days, walking_in_at, wave, with_list,
}
import ../main { expect_seeded_diary, with_plan }
import ../plan { LastVials, Product }

// The early rule, with vials that keep overnight and are held for three people.
fn held_back_from(from: Str) -> Plan {
  var plan = small_plan()
  plan.products[0].vial.keeps_thawed_minutes = thirty_days
  plan.rules[early].last_vials = LastVials { from: clock_time(from), min_people: 3 }
  plan
}

// Only walk-ins come, each at a time and for a product.
fn only_walk_ins(plan: Plan, arrivals: [(Str, Size)]) -> Crowd {
  crowd = visitors.invent(plan, 1, 1)
  visitors = List.filled_by(arrivals.size, index => {
    (time, product) = arrivals[index]
    Visitor { ..walk_in(crowd, 101 + index, time), product }
  })

  Crowd { ..crowd, visitors }
}

fn one_walk_in(plan: Plan, time: Str) -> Day {
  play(plan, plan.rules[early], only_walk_ins(plan, [(time, 0)]))
}

fn Day.requests(self) -> List<Text> {
  @events.filter_map(event => {
    :asked_to_wait(visitor) = event.action else return none
    some("{event.time()} #{visitor.number}")
  })
}

// When a vial is opened.

test "from the time for the last vials, none is opened for the forecast" {
  expect play_rule(held_back_from("08:51"), early).openings() == ["08:50"]
  expect play_rule(held_back_from("08:50"), early).openings() == ["09:00"]
}

test "from the time for the last vials, none is opened as a replacement" {
  var plan = held_back_from("08:51")
  plan.products[0].vial.keeps_open_minutes = 30
  plan.products[0].vial.thaw_minutes = 0
  expect play_rule(plan, early).openings() == ["08:50", "09:20"]
}

test "from the time for the last vials, none is opened to give a table its own" {
  var plan = held_back_from("08:00")
  plan.products[0].bookings = [wave("09:00", "09:01", 2)]
  plan.rules[early].share_vials = :never
  day = play_rule(plan, early)
  expect day.openings() == ["09:00"] and day.shot_times() == ["09:04", "09:05"]
}

test "walk-ins wait until there are enough for a full vial, if that's the minimum" with scenarios {
  var plan = walking_in_at(["10:15", "10:20", "10:25"])
  plan.products[0].vial.doses = 3
  plan.rules[0].last_vials = LastVials { from: clock_time("10:00"), min_people: 8 }
  expect_seeded_diary(plan, 49, """
    09:15  Flu vial 1 is taken out to thaw
    10:15  walk-in #1 arrives for Flu
    10:15  walk-in #1 is asked to wait
    10:20  walk-in #2 arrives for Flu
    10:20  walk-in #2 is asked to wait
    10:25  walk-in #3 arrives for Flu
    10:25  Flu vial 1 is opened for all tables
    10:29  walk-in #1 is vaccinated from Flu vial 1 after 14 min: table 1, chair 1
    10:30  walk-in #2 is vaccinated from Flu vial 1 after 10 min: table 1, chair 2
    10:31  walk-in #3 is vaccinated from Flu vial 1 after 6 min: table 1, chair 3
    Flu: 3 given, 0 discarded, 9 in stock
    """)
}

test "a vial that's held back is opened as soon as someone who is booked needs it" with scenarios {
  var plan = walking_in_at(["10:15"])
  plan.products[0].bookings = one_at_each(["10:25"])
  expect_seeded_diary(plan, 4, """
    09:15  Flu vial 1 is taken out to thaw
    10:15  walk-in #1 arrives for Flu
    10:15  walk-in #1 is asked to wait
    10:25  booked #2 arrives for Flu
    10:25  Flu vial 1 is opened for all tables
    10:29  walk-in #1 is vaccinated from Flu vial 1 after 14 min: table 1, chair 1
    10:30  booked #2 is vaccinated from Flu vial 1 after 5 min: table 1, chair 2
    11:00  Flu vial 1 is discarded with 3 doses: left open at closing
    Flu: 2 given, 3 discarded, 15 in stock
    """)
}

test "a vial that wouldn't keep until the next day is opened for one walk-in" with scenarios {
  var plan = walking_in_at(["10:15"])
  plan.products.push(Product { ..plan.products[0], name: "Child" })
  plan.products[0].vial.keeps_thawed_minutes = 1395
  plan.products[1].vial.keeps_thawed_minutes = 1394
  expect_seeded_diary(plan, 18, """
    09:15  Flu vial 1 is taken out to thaw
    09:15  Child vial 1 is taken out to thaw
    10:15  walk-in #1 arrives for Child
    10:15  walk-in #2 arrives for Flu
    10:15  Child vial 1 is opened for all tables
    10:15  walk-in #2 is asked to wait
    10:19  walk-in #1 is vaccinated from Child vial 1 after 4 min: table 1, chair 1
    11:00  walk-in #2 is turned away: too few for a vial
    11:00  Child vial 1 is discarded with 4 doses: left open at closing
    Flu: 0 given, 0 discarded, 20 in stock
    Child: 1 given, 4 discarded, 15 in stock
    """)
}

// Asking walk-ins to wait.

test "people are asked to wait once a vial has thawed, in order of arrival across products" {
  var plan = held_back_from("08:00")
  plan.products.push(plan.products[0])
  plan.rules[early] = Rule { ..plan.rules[early], thaw_ahead_minutes: 0, open_ahead_minutes: 0 }
  crowd = only_walk_ins(plan, [("09:00", 1), ("09:00", 0), ("09:10", 1), ("09:40", 0)])
  expect play(plan, plan.rules[early], crowd).requests()
    == ["09:30 #101", "09:30 #102", "09:30 #103", "09:40 #104"]
}

test "nobody is asked to wait for a vial that only lacks a preparer" {
  var plan = held_back_from("08:00")
  plan.products += [plan.products[0], plan.products[0]]
  plan.rules[early].last_vials = LastVials { from: plan.hours.setup, min_people: 2 }
  crowd =
    only_walk_ins(plan, [("09:00", 0), ("09:00", 0), ("09:00", 1), ("09:00", 1), ("09:01", 2)])
  day = play(plan, plan.rules[early], crowd)

  // The third product's vial is held back, though the preparer is busy then.
  expect day.openings() == ["09:00", "09:04"] and day.requests() == ["09:01 #105"]
}

test "nobody is asked to wait for a vial that couldn't be ready before closing" {
  plan = held_back_from("08:00")
  crowd = only_walk_ins(plan, [("10:55", 0), ("10:56", 0)])
  expect play(plan, plan.rules[early], crowd).requests() == ["10:55 #101"]
}

test "an open dose is given, and those who are too few for the next vial wait until closing"
    with scenarios {
  var plan = walking_in_at(["10:15", "10:20", "10:25"])
  plan.products[0].vial.doses = 3
  plan.products[0].vial.keeps_open_minutes = 180
  plan.products[0].bookings = one_at_each(["09:00", "09:01"])
  expect_seeded_diary(plan, 3, """
    08:00  Flu vial 1 is taken out to thaw
    08:50  Flu vial 1 is opened for all tables
    09:00  booked #1 arrives for Flu
    09:01  booked #2 arrives for Flu
    09:01  booked #1 is vaccinated from Flu vial 1 after 1 min: table 1, chair 1
    09:02  booked #2 is vaccinated from Flu vial 1 after 1 min: table 1, chair 2
    09:20  Flu vial 2 is taken out to thaw
    10:15  walk-in #3 arrives for Flu
    10:16  walk-in #3 is vaccinated from Flu vial 1 after 1 min: table 1, chair 1
    10:20  walk-in #4 arrives for Flu
    10:20  walk-in #4 is asked to wait
    10:25  walk-in #5 arrives for Flu
    10:25  walk-in #5 is asked to wait
    11:00  walk-in #4 is turned away: too few for a vial
    11:00  walk-in #5 is turned away: too few for a vial
    Flu: 3 given, 0 discarded, 9 in stock
    """)
}

test "someone who was asked to wait is among the too few, even if a vial has been opened since" {
  plan = held_back_from("08:00")
  var crowd = only_walk_ins(plan, [("09:00", 0), ("09:05", 0), ("09:10", 0)])
  crowd.visitors[0].pace.patience = 12
  crowd.visitors[2].pace.patience = 2
  day = play(plan, plan.rules[early], crowd)
  expect day.openings() == ["09:10"] and day.refusals() == [:too_few, :gave_up]
}

test "someone who was asked to wait hears that no dose is left, if the stock runs out" {
  var plan = held_back_from("08:00")
  plan.products[0].vials = 1
  plan.products[0].vial.keeps_open_minutes = 5
  plan.staff.vaccinators = 1
  day = play(plan, plan.rules[early], only_walk_ins(plan, [
    ("09:00", 0),
    ("09:05", 0),
    ("09:10", 0),
  ]))
  expect day.requests() == ["09:00 #101", "09:05 #102"]
  expect day.shot_times() == ["09:14"] and day.refusals() == [:no_dose, :no_dose]
}

// Calls that make up the number.

test "the list makes up the number, and is then offered the spare doses" with scenarios {
  plan = with_list(walking_in_at(["10:15"]), 3, from: "10:20")
  expect_seeded_diary(plan, 1, """
    09:15  Flu vial 1 is taken out to thaw
    10:15  walk-in #1 arrives for Flu
    10:15  walk-in #1 is asked to wait
    10:20  standby #2 is called for Flu, and accepts
    10:20  standby #3 is called for Flu, and accepts
    10:21  standby #2 arrives for Flu
    10:21  standby #3 arrives for Flu
    10:21  Flu vial 1 is opened for all tables
    10:21  standby #4 is called for Flu, and accepts
    10:22  standby #4 arrives for Flu
    10:25  walk-in #1 is vaccinated from Flu vial 1 after 10 min: table 1, chair 1
    10:26  standby #2 is vaccinated from Flu vial 1 after 5 min: table 1, chair 2
    10:27  standby #3 is vaccinated from Flu vial 1 after 6 min: table 1, chair 3
    10:28  standby #4 is vaccinated from Flu vial 1 after 6 min: table 1, chair 4
    11:00  Flu vial 1 is discarded with 1 dose: left open at closing
    Flu: 4 given, 1 discarded, 15 in stock
    """)
}

test "a list that's too short to make up the number isn't called" with scenarios {
  var plan = with_list(walking_in_at(["10:15"]), 1, from: "10:00")
  plan.minutes.patience = 10
  expect_seeded_diary(plan, 1, """
    09:15  Flu vial 1 is taken out to thaw
    10:15  walk-in #1 arrives for Flu
    10:15  walk-in #1 is asked to wait
    10:25  walk-in #1 is turned away: too few for a vial
    Flu: 0 given, 0 discarded, 20 in stock
    """)
}

test "calls for a vial stop once the rest of the list would be too few" {
  plan = with_list(held_back_from("08:00"), 4, from: "09:00")
  var crowd = only_walk_ins(plan, [("10:00", 0)])
  for index in 0..3 { crowd.standby[0][index].accepts = false }
  day = play(plan, plan.rules[early], crowd)
  expect day.calls() == 3 and day.refusals() == [:too_few]
}

test "calls for a vial keep to the room, and those who came wait while it's held back" {
  plan = Plan { ..with_list(held_back_from("08:00"), 4, from: "09:00"), chairs: 2 }
  day = one_walk_in(plan, "10:00")
  expect day.calls() == 1 and day.refusals() == [:no_dose, :too_few]

  // From then on, the vial also lacks the time to be prepared.
  expect day.events.first_where(event => event.action is :turned_away(_, _))?.time() == "10:56"
}

test "someone from the list leaves once nobody else waits for the vial" {
  plan = Plan { ..with_list(held_back_from("08:00"), 4, from: "09:00"), chairs: 2 }
  var crowd = only_walk_ins(plan, [("10:00", 0)])
  crowd.visitors[0].pace.patience = 10
  day = play(plan, plan.rules[early], crowd)
  expect day.refusals() == [:too_few, :no_dose] and day.events.last()?.time() == "10:10"
}

test "nobody is called for a vial that, opened next minute, would be ready only at closing" {
  plan = with_list(held_back_from("08:00"), 4, from: "09:00")
  expect one_walk_in(plan, "10:54").openings() == ["10:55"]
  expect one_walk_in(plan, "10:55").calls() == 0
}

test "nobody is called for a vial that, opened next minute, would expire before they came" {
  var plan = with_list(held_back_from("08:00"), 4, from: "09:00", travel_minutes: 20)
  (keeps_open_minutes, calls) = each((21, 2), (20, 0))
  plan.products[0].vial.keeps_open_minutes = keeps_open_minutes
  expect one_walk_in(plan, "10:00").calls() == calls
}

// The report.

const too_few_report = """
  1 day from seed 4. Counts are for an average day.

  Rule    Vaccinated  Mean wait  Discarded  Waste  Turned away
  ahead          0.0          -        0.0      -          2.0
  anyone         2.0    1.0 min        3.0  60.0%          0.0

  Shortest wait:       anyone
  Fewest discarded:    ahead
  Fewest turned away:  anyone

  Extremes  90% within  Longest wait  Most discarded  Most turned away
  ahead              -             -               0                 2
  anyone         1 min         1 min               3                 0

  Turned away  Gave up  No dose  Too few  At closing  Of whom booked
  ahead            0.0      0.0      2.0         0.0             0.0
  anyone           0.0      0.0      0.0         0.0             0.0

  Doses of Flu  Given  Expired  Left open  Unopened  In stock
  ahead           0.0      0.0        0.0       0.0      20.0
  anyone          2.0      0.0        3.0       0.0      15.0

  """

test "the report counts those who were too few, for every rule" with scenarios {
  var plan = walking_in_at(["10:15", "10:20"])
  plan.rules[0].name = "ahead"
  plan.rules[1] = Rule { ..plan.rules[0], name: "anyone", last_vials: none }
  with_plan(plan, () => {
    expect run_command("plan.json --seed 4 --days 1") == CommandResult { stdout: too_few_report }
  })
}
