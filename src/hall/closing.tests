// Days in which helpers are offered what's left at closing, worked out by hand.
import server/scenarios { CommandResult, run_command }
import ../fixtures {
  booked_at, one_at_each, small_plan, thirty_days, walking_in_at, wave, with_list,
}
import ../main { expect_diary, with_plan }
import ../plan { Count, Product }
import ../stock { Waste }

// So many helpers want the product, and the early rule offers them what's left.
fn with_helpers(take plan: Plan, helpers: Count, chairs: Count = 12) -> Plan {
  plan.chairs = chairs
  plan.products[0].helpers = helpers
  plan.rules[0].leftovers_to_helpers = true
  plan
}

// The early rule, whose vial is opened at 08:50, with more helpers than its two leftover doses.
fn ten_helpers() -> Plan { with_helpers(small_plan(), 10, chairs: 4) }

// Its vial is opened at 10:10, and has four doses left at closing.
fn one_late_booking() -> Plan {
  var plan = booked_at(["10:20"])
  plan.products[0].vial.keeps_thawed_minutes = thirty_days
  plan
}

// The product and the vial of each helper's dose.
fn Day.helpers(self) -> List<(Int, Int)> {
  @events.filter_map(event => {
    :helper_vaccinated(product, shot) = event.action else return none
    some((Int(product), shot.vial.number))
  })
}

test "each helper has one leftover dose, and the rest are discarded" with scenarios {
  expect_diary(with_helpers(one_late_booking(), 3), """
    09:20  Flu vial 1 is taken out to thaw
    10:10  Flu vial 1 is opened for all tables
    10:20  booked #1 arrives for Flu
    10:21  booked #1 is vaccinated from Flu vial 1 after 1 min: table 1, chair 1
    11:00  a helper is vaccinated from Flu vial 1
    11:00  a helper is vaccinated from Flu vial 1
    11:00  a helper is vaccinated from Flu vial 1
    11:00  Flu vial 1 is discarded with 1 dose: left open at closing
    Flu: 4 given, 1 discarded, 15 in stock
    """)
}

test "only a rule with the setting offers helpers anything" {
  expect play_rule(ten_helpers(), early).helpers() == [(0, 1), (0, 1)]
  expect play_rule(ten_helpers(), late).events == play_rule(small_plan(), late).events
}

test "helpers have their own product, in the plan's order, before any is discarded" with scenarios {
  var plan = with_helpers(one_late_booking(), 5)
  flu = copy plan.products[0]
  plan.products = [
    Product { ..flu, bookings: one_at_each(["10:15", "10:20"]) },
    Product { ..flu, name: "Child", bookings: one_at_each(["10:10"]), helpers: 1 },
    Product { ..flu, name: "Senior", bookings: one_at_each(["10:25"]), helpers: 0 },
  ]

  plan.products[1].vial.doses = 3
  plan.products[1].vial.keeps_open_minutes = 120
  plan.products[2].vial.doses = 2
  expect_diary(plan, """
    09:10  Child vial 1 is taken out to thaw
    09:15  Flu vial 1 is taken out to thaw
    09:25  Senior vial 1 is taken out to thaw
    10:00  Child vial 1 is opened for all tables
    10:05  Flu vial 1 is opened for all tables
    10:10  booked #1 arrives for Child
    10:11  booked #1 is vaccinated from Child vial 1 after 1 min: table 1, chair 1
    10:15  booked #2 arrives for Flu
    10:15  Senior vial 1 is opened for all tables
    10:16  booked #2 is vaccinated from Flu vial 1 after 1 min: table 1, chair 2
    10:20  booked #3 arrives for Flu
    10:21  booked #3 is vaccinated from Flu vial 1 after 1 min: table 1, chair 3
    10:25  booked #4 arrives for Senior
    10:26  booked #4 is vaccinated from Senior vial 1 after 1 min: table 1, chair 4
    11:00  a helper is vaccinated from Flu vial 1
    11:00  a helper is vaccinated from Flu vial 1
    11:00  a helper is vaccinated from Flu vial 1
    11:00  a helper is vaccinated from Child vial 1
    11:00  Child vial 1 is discarded with 1 dose: left open at closing
    11:00  Senior vial 1 is discarded with 1 dose: left open at closing
    Flu: 5 given, 0 discarded, 15 in stock
    Child: 2 given, 1 discarded, 9 in stock
    Senior: 1 given, 1 discarded, 6 in stock
    """)
}

test "a helper needs a chair that's free at closing" {
  var plan = Plan { ..ten_helpers(), chairs: 3 }

  // The visitors leave their tables at 09:02, 09:12 and 09:22.
  (observation, helped) = each((119, 0), (118, 1), (109, 1), (108, 2))
  plan.minutes.observation = observation
  day = play_rule(plan, early)
  expect day.helpers().size == helped and day.refusals() == []
  expect day.stocks[0].waste == Waste { left_open: 2 - helped }
}

test "if chairs are short, the first product's helpers have them" {
  var plan = Plan { ..ten_helpers(), chairs: 3 }
  plan.products.push(plan.products[0])
  expect play_rule(plan, early).helpers() == [(0, 1), (0, 1), (1, 1)]
}

test "helpers who outnumber the free chairs go without, though doses are left" with scenarios {
  var plan = with_helpers(booked_at(["10:15"]), 2, chairs: 4)
  plan.minutes.observation = 40
  plan.products[0].vial.keeps_thawed_minutes = thirty_days
  plan.products[0].vial.keeps_open_minutes = 120
  bookings = one_at_each(["10:29"])
  plan.products.push(Product { ..plan.products[0], name: "Child", bookings, helpers: 4 })
  plan.products[0].vial.doses = 3
  expect_diary(plan, """
    09:15  Flu vial 1 is taken out to thaw
    09:29  Child vial 1 is taken out to thaw
    10:05  Flu vial 1 is opened for all tables
    10:15  booked #1 arrives for Flu
    10:16  booked #1 is vaccinated from Flu vial 1 after 1 min: table 1, chair 1
    10:19  Child vial 1 is opened for all tables
    10:29  booked #2 arrives for Child
    10:30  booked #2 is vaccinated from Child vial 1 after 1 min: table 1, chair 2
    11:00  a helper is vaccinated from Flu vial 1
    11:00  a helper is vaccinated from Flu vial 1
    11:00  a helper is vaccinated from Child vial 1
    11:00  Child vial 1 is discarded with 3 doses: left open at closing
    Flu: 3 given, 0 discarded, 9 in stock
    Child: 2 given, 3 discarded, 15 in stock
    """)
}

test "a vial whose time runs out at closing gives no helper a dose" {
  var plan = ten_helpers()
  (keeps_open_minutes, helped) = each((130, 0), (131, 2))
  plan.products[0].vial.keeps_open_minutes = keeps_open_minutes
  day = play_rule(plan, early)
  expect day.helpers().size == helped and day.stocks[0].waste == Waste { left_open: 2 - helped }
}

test "a helper's dose needn't outlast a visit to a table" {
  var plan = ten_helpers()
  plan.minutes.vaccination = 4  // The longest visit that began at closing would end at 11:06.
  plan.products[0].vial.keeps_open_minutes = 135
  expect play_rule(plan, early).helpers().size == 2
}

test "helpers have the tables' own vials, and first the one that expires soonest" {
  var plan = Plan { ..ten_helpers(), chairs: 6 }
  plan.products[0].bookings = [wave("09:00", "09:01", 2)]
  plan.rules[early].share_vials = :never

  // Check-in spaces the two visitors out, so both have their dose from the first vial.
  expect play_rule(plan, early).helpers().map(((_, vial)) => vial) == [1, 1, 1, 2, 2, 2]
}

test "helpers aren't offered doses that expire during the day" with scenarios {
  expect_diary(with_helpers(booked_at(["09:00"]), 2), """
    08:00  Flu vial 1 is taken out to thaw
    08:50  Flu vial 1 is opened for all tables
    09:00  booked #1 arrives for Flu
    09:01  booked #1 is vaccinated from Flu vial 1 after 1 min: table 1, chair 1
    09:50  Flu vial 1 is discarded with 4 doses: expired
    Flu: 1 given, 4 discarded, 15 in stock
    """)
}

test "helpers don't make up the number for a vial that's held back" with scenarios {
  expect_diary(with_helpers(walking_in_at(["10:15"]), 4), """
    09:15  Flu vial 1 is taken out to thaw
    10:15  walk-in #1 arrives for Flu
    10:15  walk-in #1 is asked to wait
    11:00  walk-in #1 is turned away: too few for a vial
    Flu: 0 given, 0 discarded, 20 in stock
    """)
}

test "helpers have only what the standby list leaves" with scenarios {
  plan = with_list(with_helpers(one_late_booking(), 2), 3, from: "10:30")
  expect_diary(plan, """
    09:20  Flu vial 1 is taken out to thaw
    10:10  Flu vial 1 is opened for all tables
    10:20  booked #1 arrives for Flu
    10:21  booked #1 is vaccinated from Flu vial 1 after 1 min: table 1, chair 1
    10:30  standby #2 is called for Flu, and accepts
    10:30  standby #3 is called for Flu, and accepts
    10:30  standby #4 is called for Flu, and accepts
    10:31  standby #2 arrives for Flu
    10:31  standby #3 arrives for Flu
    10:31  standby #4 arrives for Flu
    10:32  standby #2 is vaccinated from Flu vial 1 after 1 min: table 1, chair 2
    10:33  standby #3 is vaccinated from Flu vial 1 after 2 min: table 1, chair 3
    10:34  standby #4 is vaccinated from Flu vial 1 after 3 min: table 1, chair 4
    11:00  a helper is vaccinated from Flu vial 1
    Flu: 5 given, 0 discarded, 15 in stock
    """)
}

const helpers_report = """
  1 day from seed 1. Counts are for an average day.

  Rule    Vaccinated  Mean wait  Discarded  Waste  Turned away
  ahead          4.0    1.0 min        1.0  20.0%          0.0
  binned         1.0    1.0 min        4.0  80.0%          0.0

  Shortest wait:       all the same
  Fewest discarded:    ahead
  Fewest turned away:  all the same

  Extremes  90% within  Longest wait  Most discarded  Most turned away
  ahead          1 min         1 min               1                 0
  binned         1 min         1 min               4                 0

  Turned away  Gave up  No dose  At closing  Of whom booked
  ahead            0.0      0.0         0.0             0.0
  binned           0.0      0.0         0.0             0.0

  Doses of Flu  Given  Expired  Left open  Unopened  In stock
  ahead           4.0      0.0        1.0       0.0      15.0
  binned          1.0      0.0        4.0       0.0      15.0

  """

test "the report counts helpers as vaccinated, and leaves them out of the waits" with scenarios {
  var plan = with_helpers(one_late_booking(), 3)
  plan.rules[0].name = "ahead"
  plan.rules[1] = Rule { ..plan.rules[0], name: "binned", leftovers_to_helpers: false }
  with_plan(plan, () => {
    expect run_command("plan.json --seed 1 --days 1") == CommandResult { stdout: helpers_report }
  })
}

test "a hall that vaccinates only helpers has no waits to report" with scenarios {
  // With this seed, the walk-in who is expected doesn't come.
  var plan = with_helpers(booked_at([]), 3)
  plan.products[0].walk_ins = one_at_each(["10:20"])
  with_plan(plan, () => {
    output = run_command("plan.json --seed 3 --days 1").stdout
    expect output.contains("early         3.0          -        2.0  40.0%          0.0\n")
    expect output.contains("Shortest wait:       -\n")
  })
}
