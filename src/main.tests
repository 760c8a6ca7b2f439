// These tests run the real main on a simulated machine.
import json
import server/scenarios { CommandResult, run_command, write_file }
import ./fixtures {
  booked_at, clock_time, from_fridge, one_at_each, small_json, small_plan, thirty_days,
  walking_in_at, wave, with_list,
}
import ./plan { Count, LastVials, Product, Rule, Staff }

fn with_tool(scene: fn()) {
  scenarios.run(main, autostart: false, files: [("plan.json", small_json)], scene)
}

// The same, with this plan in plan.json.
pub fn with_plan(hall_plan: Plan, scene: fn()) {
  with_tool(() => {
    write_file("plan.json", json.encode(hall_plan))
    scene()
  })
}

// These are the whole diary of the first day, under the rule that's named "early".
pub fn expect_diary(hall_plan: Plan, lines: Str) { expect_seeded_diary(hall_plan, 1, lines) }

pub fn expect_seeded_diary(hall_plan: Plan, seed: Int, lines: Str) {
  with_plan(hall_plan, () => {
    expect run_command("plan.json --diary early --seed {seed}")
      == CommandResult { stdout: "{lines}\n" }
  })
}

fn refusal(message: Str) -> CommandResult {
  CommandResult { exit_code: 2, stderr: "rehearse: {message}\n" }
}

// The early rule has a vial ready. Under the late one, the three wait 34, 24 and 15 minutes.
const small_report = """
  3 days from seed 5. Counts are for an average day.

  Rule   Vaccinated  Mean wait  Discarded  Waste  Turned away
  early         3.0    1.0 min        2.0  40.0%          0.0
  late          3.0   24.3 min        2.0  40.0%          0.0

  Shortest wait:       early
  Fewest discarded:    all the same
  Fewest turned away:  all the same

  Extremes  90% within  Longest wait  Most discarded  Most turned away
  early          1 min         1 min               2                 0
  late          34 min        34 min               2                 0

  Turned away  Gave up  No dose  At closing  Of whom booked
  early            0.0      0.0         0.0             0.0
  late             0.0      0.0         0.0             0.0

  Doses of Flu  Given  Expired  Left open  Unopened  In stock
  early           3.0      0.0        2.0       0.0      15.0
  late            3.0      0.0        2.0       0.0      15.0

  """

test "the rules are compared" with scenarios {
  with_tool(() => {
    expect run_command("plan.json --days 3 --seed 5") == CommandResult { stdout: small_report }
  })
}

test "a hall that vaccinates nobody has no waits to report" with scenarios {
  with_tool(() => {
    write_file("empty.json", small_json.replace(`"vials": 4`, `"vials": 0`))
    output = run_command("empty.json --days 1").stdout
    expect output.contains("early         0.0          -        0.0      -          3.0\n")
    expect output.contains("Shortest wait:       -\n")
    expect output.contains("early            0.0      3.0         0.0             3.0\n")
  })
}

test "calls to a standby list are reported" with scenarios {
  with_plan(with_list(small_plan(), 4, from: "10:30"), () => {
    output = run_command("plan.json").stdout
    expect output.contains("Fewest discarded:    early\n")
    expect output.contains(
      "Vaccinated  Turned away\nearly            2.0         2.0          0.0\n\n"
    )
  })
}

const small_diary = """
  08:00  Flu vial 1 is taken out to thaw
  08:50  Flu vial 1 is opened for all tables
  09:00  booked #1 arrives for Flu
  09:01  booked #1 is vaccinated from Flu vial 1 after 1 min: table 1, chair 1
  09:10  booked #2 arrives for Flu
  09:11  booked #2 is vaccinated from Flu vial 1 after 1 min: table 1, chair 2
  09:20  booked #3 arrives for Flu
  09:21  booked #3 is vaccinated from Flu vial 1 after 1 min: table 1, chair 1
  11:00  Flu vial 1 is discarded with 2 doses: left open at closing
  Flu: 3 given, 2 discarded, 15 in stock

  """

test "a diary tells one day" with scenarios {
  with_tool(() => {
    expect run_command("plan.json --diary early --day 7") == CommandResult { stdout: small_diary }
    expect run_command("plan.json --diary soon")
      == refusal(`no rule is named "soon". The plan has: early; late`)
  })
}

test "a diary tells of tables' own vials, calls and refusals" with scenarios {
  var hall_plan = with_list(small_plan(), 1, from: "10:30")
  hall_plan.rules[0].share_vials = :never
  with_plan(hall_plan, () => {
    diary = run_command("plan.json --diary early").stdout
    expect diary.contains("08:50  Flu vial 1 is opened for table 1\n")
    expect diary.contains("10:30  standby #4 is called for Flu, and accepts\n")

    write_file("empty.json", small_json.replace(`"vials": 4`, `"vials": 0`))
    expect run_command("empty.json --diary early").stdout
      .contains("09:00  booked #1 is turned away: no dose is left\n")
  })
}

// One booking at 09:00 leaves four doses over, which keep until closing.
fn one_early_booking(chairs: Count) -> Plan {
  var hall_plan = Plan { ..booked_at(["09:00"]), chairs }
  hall_plan.products[0].vial.keeps_open_minutes = 180
  hall_plan
}

test "calls stop when the chairs would be full, and resume as soon as there's room" with scenarios {
  hall_plan = with_list(one_early_booking(chairs: 2), 4, from: "09:10")
  expect_diary(hall_plan, """
    08:00  Flu vial 1 is taken out to thaw
    08:50  Flu vial 1 is opened for all tables
    09:00  booked #1 arrives for Flu
    09:01  booked #1 is vaccinated from Flu vial 1 after 1 min: table 1, chair 1
    09:10  standby #2 is called for Flu, and accepts
    09:10  standby #3 is called for Flu, and accepts
    09:11  standby #2 arrives for Flu
    09:11  standby #3 arrives for Flu
    09:12  standby #2 is vaccinated from Flu vial 1 after 1 min: table 1, chair 2
    09:12  standby #4 is called for Flu, and accepts
    09:13  standby #4 arrives for Flu
    09:17  standby #3 is vaccinated from Flu vial 1 after 6 min: table 1, chair 1
    09:17  standby #5 is called for Flu, and accepts
    09:18  standby #5 arrives for Flu
    09:28  standby #4 is vaccinated from Flu vial 1 after 15 min: table 1, chair 2
    09:33  standby #5 is vaccinated from Flu vial 1 after 15 min: table 1, chair 1
    Flu: 5 given, 0 discarded, 15 in stock
    """)
}

test "every product's people take room, and the first product's list is called first"
    with scenarios {
  var hall_plan = with_list(one_early_booking(chairs: 1), 1, from: "09:10")
  bookings = [wave("09:05", "09:06", 1), wave("09:06", "09:07", 1)]
  hall_plan.products.push(Product { ..hall_plan.products[0], name: "Child", bookings })
  expect_diary(hall_plan, """
    08:00  Flu vial 1 is taken out to thaw
    08:05  Child vial 1 is taken out to thaw
    08:50  Flu vial 1 is opened for all tables
    08:55  Child vial 1 is opened for all tables
    09:00  booked #1 arrives for Flu
    09:01  booked #1 is vaccinated from Flu vial 1 after 1 min: table 1, chair 1
    09:05  booked #2 arrives for Child
    09:06  booked #3 arrives for Child
    09:17  booked #2 is vaccinated from Child vial 1 after 12 min: table 1, chair 1
    09:33  booked #3 is vaccinated from Child vial 1 after 27 min: table 1, chair 1
    09:33  standby #4 is called for Flu, and accepts
    09:34  standby #4 arrives for Flu
    09:49  standby #4 is vaccinated from Flu vial 1 after 15 min: table 1, chair 1
    09:49  standby #5 is called for Child, and accepts
    09:50  standby #5 arrives for Child
    10:05  standby #5 is vaccinated from Child vial 1 after 15 min: table 1, chair 1
    11:00  Flu vial 1 is discarded with 3 doses: left open at closing
    11:00  Child vial 1 is discarded with 2 doses: left open at closing
    Flu: 2 given, 3 discarded, 15 in stock
    Child: 3 given, 2 discarded, 15 in stock
    """)
}

test "walk-ins wait until there are enough for a full vial, if that's the minimum" with scenarios {
  var hall_plan = walking_in_at(["10:15", "10:20", "10:25"])
  hall_plan.products[0].vial.doses = 3
  hall_plan.rules[0].last_vials = LastVials { from: clock_time("10:00"), min_people: 8 }
  expect_seeded_diary(hall_plan, 49, """
    09:15  Flu vial 1 is taken out to thaw
    10:15  walk-in #1 arrives for Flu
    10:15  walk-in #1 is asked to wait
    10:20  walk-in #2 arrives for Flu
    10:20  walk-in #2 is asked to wait
    10:25  walk-in #3 arrives for Flu
    10:25  Flu vial 1 is opened for all tables
    10:29  walk-in #1 is vaccinated from Flu vial 1 after 14 min: table 1, chair 1
    10:30  walk-in #2 is vaccinated from Flu vial 1 after 10 min: table 1, chair 2
    10:31  walk-in #3 is vaccinated from Flu vial 1 after 6 min: table 1, chair 3
    Flu: 3 given, 0 discarded, 9 in stock
    """)
}

test "a vial that's held back is opened as soon as someone who is booked needs it" with scenarios {
  var hall_plan = walking_in_at(["10:15"])
  hall_plan.products[0].bookings = one_at_each(["10:25"])
  expect_seeded_diary(hall_plan, 4, """
    09:15  Flu vial 1 is taken out to thaw
    10:15  walk-in #1 arrives for Flu
    10:15  walk-in #1 is asked to wait
    10:25  booked #2 arrives for Flu
    10:25  Flu vial 1 is opened for all tables
    10:29  walk-in #1 is vaccinated from Flu vial 1 after 14 min: table 1, chair 1
    10:30  booked #2 is vaccinated from Flu vial 1 after 5 min: table 1, chair 2
    11:00  Flu vial 1 is discarded with 3 doses: left open at closing
    Flu: 2 given, 3 discarded, 15 in stock
    """)
}

test "an open dose is given, and those who are too few for the next vial wait until closing"
    with scenarios {
  var hall_plan = walking_in_at(["10:15", "10:20", "10:25"])
  hall_plan.products[0].vial.doses = 3
  hall_plan.products[0].vial.keeps_open_minutes = 180
  hall_plan.products[0].bookings = one_at_each(["09:00", "09:01"])
  expect_seeded_diary(hall_plan, 3, """
    08:00  Flu vial 1 is taken out to thaw
    08:50  Flu vial 1 is opened for all tables
    09:00  booked #1 arrives for Flu
    09:01  booked #2 arrives for Flu
    09:01  booked #1 is vaccinated from Flu vial 1 after 1 min: table 1, chair 1
    09:02  booked #2 is vaccinated from Flu vial 1 after 1 min: table 1, chair 2
    09:20  Flu vial 2 is taken out to thaw
    10:15  walk-in #3 arrives for Flu
    10:16  walk-in #3 is vaccinated from Flu vial 1 after 1 min: table 1, chair 1
    10:20  walk-in #4 arrives for Flu
    10:20  walk-in #4 is asked to wait
    10:25  walk-in #5 arrives for Flu
    10:25  walk-in #5 is asked to wait
    11:00  walk-in #4 is turned away: too few for a vial
    11:00  walk-in #5 is turned away: too few for a vial
    Flu: 3 given, 0 discarded, 9 in stock
    """)
}

test "a vial that wouldn't keep until the next day is opened for one walk-in" with scenarios {
  var hall_plan = walking_in_at(["10:15"])
  hall_plan.products.push(Product { ..hall_plan.products[0], name: "Child" })
  hall_plan.products[0].vial.keeps_thawed_minutes = 1395
  hall_plan.products[1].vial.keeps_thawed_minutes = 1394
  expect_seeded_diary(hall_plan, 18, """
    09:15  Flu vial 1 is taken out to thaw
    09:15  Child vial 1 is taken out to thaw
    10:15  walk-in #1 arrives for Child
    10:15  walk-in #2 arrives for Flu
    10:15  Child vial 1 is opened for all tables
    10:15  walk-in #2 is asked to wait
    10:19  walk-in #1 is vaccinated from Child vial 1 after 4 min: table 1, chair 1
    11:00  walk-in #2 is turned away: too few for a vial
    11:00  Child vial 1 is discarded with 4 doses: left open at closing
    Flu: 0 given, 0 discarded, 20 in stock
    Child: 1 given, 4 discarded, 15 in stock
    """)
}

test "the list makes up the number, and is then offered the spare doses" with scenarios {
  hall_plan = with_list(walking_in_at(["10:15"]), 3, from: "10:20")
  expect_seeded_diary(hall_plan, 1, """
    09:15  Flu vial 1 is taken out to thaw
    10:15  walk-in #1 arrives for Flu
    10:15  walk-in #1 is asked to wait
    10:20  standby #2 is called for Flu, and accepts
    10:20  standby #3 is called for Flu, and accepts
    10:21  standby #2 arrives for Flu
    10:21  standby #3 arrives for Flu
    10:21  Flu vial 1 is opened for all tables
    10:21  standby #4 is called for Flu, and accepts
    10:22  standby #4 arrives for Flu
    10:25  walk-in #1 is vaccinated from Flu vial 1 after 10 min: table 1, chair 1
    10:26  standby #2 is vaccinated from Flu vial 1 after 5 min: table 1, chair 2
    10:27  standby #3 is vaccinated from Flu vial 1 after 6 min: table 1, chair 3
    10:28  standby #4 is vaccinated from Flu vial 1 after 6 min: table 1, chair 4
    11:00  Flu vial 1 is discarded with 1 dose: left open at closing
    Flu: 4 given, 1 discarded, 15 in stock
    """)
}

test "a list that's too short to make up the number isn't called" with scenarios {
  var hall_plan = with_list(walking_in_at(["10:15"]), 1, from: "10:00")
  hall_plan.minutes.patience = 10
  expect_seeded_diary(hall_plan, 1, """
    09:15  Flu vial 1 is taken out to thaw
    10:15  walk-in #1 arrives for Flu
    10:15  walk-in #1 is asked to wait
    10:25  walk-in #1 is turned away: too few for a vial
    Flu: 0 given, 0 discarded, 20 in stock
    """)
}

test "the report counts those who were too few, for every rule" with scenarios {
  var hall_plan = walking_in_at(["10:15", "10:20"])
  hall_plan.rules[0].name = "ahead"
  hall_plan.rules[1] = Rule { ..hall_plan.rules[0], name: "anyone", last_vials: none }
  with_plan(hall_plan, () => {
    expect run_command("plan.json --seed 4 --days 1") == CommandResult { stdout: too_few_report }
  })
}

const too_few_report = """
  1 day from seed 4. Counts are for an average day.

  Rule    Vaccinated  Mean wait  Discarded  Waste  Turned away
  ahead          0.0          -        0.0      -          2.0
  anyone         2.0    1.0 min        3.0  60.0%          0.0

  Shortest wait:       anyone
  Fewest discarded:    ahead
  Fewest turned away:  anyone

  Extremes  90% within  Longest wait  Most discarded  Most turned away
  ahead              -             -               0                 2
  anyone         1 min         1 min               3                 0

  Turned away  Gave up  No dose  Too few  At closing  Of whom booked
  ahead            0.0      0.0      2.0         0.0             0.0
  anyone           0.0      0.0      0.0         0.0             0.0

  Doses of Flu  Given  Expired  Left open  Unopened  In stock
  ahead           0.0      0.0        0.0       0.0      20.0
  anyone          2.0      0.0        3.0       0.0      15.0

  """

// So many helpers want the product, and the early rule offers them what's left.
fn with_helpers(take hall_plan: Plan, helpers: Count) -> Plan {
  hall_plan.chairs = 12
  hall_plan.products[0].helpers = helpers
  hall_plan.rules[0].leftovers_to_helpers = true
  hall_plan
}

// Its vial is opened at 10:10, and has four doses left at closing.
fn one_late_booking() -> Plan {
  var hall_plan = booked_at(["10:20"])
  hall_plan.products[0].vial.keeps_thawed_minutes = thirty_days
  hall_plan
}

test "each helper has one leftover dose, and the rest are discarded" with scenarios {
  expect_diary(with_helpers(one_late_booking(), 3), """
    09:20  Flu vial 1 is taken out to thaw
    10:10  Flu vial 1 is opened for all tables
    10:20  booked #1 arrives for Flu
    10:21  booked #1 is vaccinated from Flu vial 1 after 1 min: table 1, chair 1
    11:00  a helper is vaccinated from Flu vial 1
    11:00  a helper is vaccinated from Flu vial 1
    11:00  a helper is vaccinated from Flu vial 1
    11:00  Flu vial 1 is discarded with 1 dose: left open at closing
    Flu: 4 given, 1 discarded, 15 in stock
    """)
}

test "helpers have their own product, in the plan's order, before any is discarded" with scenarios {
  var hall_plan = with_helpers(one_late_booking(), 5)
  flu = copy hall_plan.products[0]
  hall_plan.products = [
    Product { ..flu, bookings: one_at_each(["10:15", "10:20"]) },
    Product { ..flu, name: "Child", bookings: one_at_each(["10:10"]), helpers: 1 },
    Product { ..flu, name: "Senior", bookings: one_at_each(["10:25"]), helpers: 0 },
  ]

  hall_plan.products[1].vial.doses = 3
  hall_plan.products[1].vial.keeps_open_minutes = 120
  hall_plan.products[2].vial.doses = 2
  expect_diary(hall_plan, """
    09:10  Child vial 1 is taken out to thaw
    09:15  Flu vial 1 is taken out to thaw
    09:25  Senior vial 1 is taken out to thaw
    10:00  Child vial 1 is opened for all tables
    10:05  Flu vial 1 is opened for all tables
    10:10  booked #1 arrives for Child
    10:11  booked #1 is vaccinated from Child vial 1 after 1 min: table 1, chair 1
    10:15  booked #2 arrives for Flu
    10:15  Senior vial 1 is opened for all tables
    10:16  booked #2 is vaccinated from Flu vial 1 after 1 min: table 1, chair 2
    10:20  booked #3 arrives for Flu
    10:21  booked #3 is vaccinated from Flu vial 1 after 1 min: table 1, chair 3
    10:25  booked #4 arrives for Senior
    10:26  booked #4 is vaccinated from Senior vial 1 after 1 min: table 1, chair 4
    11:00  a helper is vaccinated from Flu vial 1
    11:00  a helper is vaccinated from Flu vial 1
    11:00  a helper is vaccinated from Flu vial 1
    11:00  a helper is vaccinated from Child vial 1
    11:00  Child vial 1 is discarded with 1 dose: left open at closing
    11:00  Senior vial 1 is discarded with 1 dose: left open at closing
    Flu: 5 given, 0 discarded, 15 in stock
    Child: 2 given, 1 discarded, 9 in stock
    Senior: 1 given, 1 discarded, 6 in stock
    """)
}

test "helpers aren't offered doses that expire during the day" with scenarios {
  expect_diary(with_helpers(booked_at(["09:00"]), 2), """
    08:00  Flu vial 1 is taken out to thaw
    08:50  Flu vial 1 is opened for all tables
    09:00  booked #1 arrives for Flu
    09:01  booked #1 is vaccinated from Flu vial 1 after 1 min: table 1, chair 1
    09:50  Flu vial 1 is discarded with 4 doses: expired
    Flu: 1 given, 4 discarded, 15 in stock
    """)
}

test "helpers don't make up the number for a vial that's held back" with scenarios {
  expect_diary(with_helpers(walking_in_at(["10:15"]), 4), """
    09:15  Flu vial 1 is taken out to thaw
    10:15  walk-in #1 arrives for Flu
    10:15  walk-in #1 is asked to wait
    11:00  walk-in #1 is turned away: too few for a vial
    Flu: 0 given, 0 discarded, 20 in stock
    """)
}

test "helpers have only what the standby list leaves" with scenarios {
  hall_plan = with_list(with_helpers(one_late_booking(), 2), 3, from: "10:30")
  expect_diary(hall_plan, """
    09:20  Flu vial 1 is taken out to thaw
    10:10  Flu vial 1 is opened for all tables
    10:20  booked #1 arrives for Flu
    10:21  booked #1 is vaccinated from Flu vial 1 after 1 min: table 1, chair 1
    10:30  standby #2 is called for Flu, and accepts
    10:30  standby #3 is called for Flu, and accepts
    10:30  standby #4 is called for Flu, and accepts
    10:31  standby #2 arrives for Flu
    10:31  standby #3 arrives for Flu
    10:31  standby #4 arrives for Flu
    10:32  standby #2 is vaccinated from Flu vial 1 after 1 min: table 1, chair 2
    10:33  standby #3 is vaccinated from Flu vial 1 after 2 min: table 1, chair 3
    10:34  standby #4 is vaccinated from Flu vial 1 after 3 min: table 1, chair 4
    11:00  a helper is vaccinated from Flu vial 1
    Flu: 5 given, 0 discarded, 15 in stock
    """)
}

test "the report counts helpers as vaccinated, and leaves them out of the waits" with scenarios {
  var hall_plan = with_helpers(one_late_booking(), 3)
  hall_plan.rules[0].name = "ahead"
  hall_plan.rules[1] = Rule { ..hall_plan.rules[0], name: "binned", leftovers_to_helpers: false }
  with_plan(hall_plan, () => {
    expect run_command("plan.json --seed 1 --days 1") == CommandResult { stdout: helpers_report }
  })
}

const helpers_report = """
  1 day from seed 1. Counts are for an average day.

  Rule    Vaccinated  Mean wait  Discarded  Waste  Turned away
  ahead          4.0    1.0 min        1.0  20.0%          0.0
  binned         1.0    1.0 min        4.0  80.0%          0.0

  Shortest wait:       all the same
  Fewest discarded:    ahead
  Fewest turned away:  all the same

  Extremes  90% within  Longest wait  Most discarded  Most turned away
  ahead          1 min         1 min               1                 0
  binned         1 min         1 min               4                 0

  Turned away  Gave up  No dose  At closing  Of whom booked
  ahead            0.0      0.0         0.0             0.0
  binned           0.0      0.0         0.0             0.0

  Doses of Flu  Given  Expired  Left open  Unopened  In stock
  ahead           4.0      0.0        1.0       0.0      15.0
  binned          1.0      0.0        4.0       0.0      15.0

  """

test "a hall that vaccinates only helpers has no waits to report" with scenarios {
  // With this seed, the walk-in who is expected doesn't come.
  var hall_plan = with_helpers(booked_at([]), 3)
  hall_plan.products[0].walk_ins = one_at_each(["10:20"])
  with_plan(hall_plan, () => {
    output = run_command("plan.json --seed 3 --days 1").stdout
    expect output.contains("early         3.0          -        2.0  40.0%          0.0\n")
    expect output.contains("Shortest wait:       -\n")
  })
}

// Tables don't share, and two people are booked for after the first vials have expired.
fn two_sessions(vials: Count) -> Plan {
  times = ["09:15", "09:20", "09:30", "09:32", "10:20", "10:25"]
  var hall_plan = with_list(from_fridge(times, ahead: 20), 8, from: "09:06")
  hall_plan.products[0].vials = vials
  hall_plan.products[0].vial.doses = 3
  hall_plan.products[0].vial.keeps_open_minutes = 45
  hall_plan.rules[0].share_vials = :never
  hall_plan
}

test "the list doesn't use up the stock that later bookings need" with scenarios {
  expect_diary(two_sessions(vials: 4), """
    09:00  Flu vial 1 is taken out to thaw
    09:00  Flu vial 2 is taken out to thaw
    09:00  Flu vial 1 is opened for table 1
    09:05  Flu vial 2 is opened for table 2
    09:15  booked #1 arrives for Flu
    09:16  booked #1 is vaccinated from Flu vial 1 after 1 min: table 1, chair 1
    09:20  booked #2 arrives for Flu
    09:21  booked #2 is vaccinated from Flu vial 1 after 1 min: table 1, chair 2
    09:30  booked #3 arrives for Flu
    09:31  booked #3 is vaccinated from Flu vial 1 after 1 min: table 1, chair 3
    09:32  booked #4 arrives for Flu
    09:32  standby #7 is called for Flu, and accepts
    09:32  standby #8 is called for Flu, and accepts
    09:33  standby #7 arrives for Flu
    09:33  standby #8 arrives for Flu
    09:33  booked #4 is vaccinated from Flu vial 2 after 1 min: table 2, chair 1
    09:34  standby #7 is vaccinated from Flu vial 2 after 1 min: table 2, chair 4
    09:35  standby #8 is vaccinated from Flu vial 2 after 2 min: table 2, chair 5
    10:00  Flu vial 3 is taken out to thaw
    10:00  Flu vial 3 is opened for table 1
    10:00  standby #9 is called for Flu, and accepts
    10:01  standby #9 arrives for Flu
    10:05  standby #9 is vaccinated from Flu vial 3 after 4 min: table 1, chair 1
    10:05  Flu vial 4 is taken out to thaw
    10:05  Flu vial 4 is opened for table 2
    10:05  standby #10 is called for Flu, and accepts
    10:05  standby #11 is called for Flu, and accepts
    10:05  standby #12 is called for Flu, and accepts
    10:06  standby #10 arrives for Flu
    10:06  standby #11 arrives for Flu
    10:06  standby #12 arrives for Flu
    10:07  standby #10 is vaccinated from Flu vial 3 after 1 min: table 1, chair 2
    10:08  standby #11 is vaccinated from Flu vial 3 after 2 min: table 1, chair 3
    10:10  standby #12 is vaccinated from Flu vial 4 after 4 min: table 2, chair 4
    10:20  booked #5 arrives for Flu
    10:21  booked #5 is vaccinated from Flu vial 4 after 1 min: table 2, chair 1
    10:25  booked #6 arrives for Flu
    10:26  booked #6 is vaccinated from Flu vial 4 after 1 min: table 2, chair 2
    Flu: 12 given, 0 discarded, 0 in stock
    """)
}

test "a table's leftovers are offered while the stock can replace its vial" with scenarios {
  expect_diary(two_sessions(vials: 5), """
    09:00  Flu vial 1 is taken out to thaw
    09:00  Flu vial 2 is taken out to thaw
    09:00  Flu vial 1 is opened for table 1
    09:05  Flu vial 2 is opened for table 2
    09:06  standby #7 is called for Flu, and accepts
    09:06  standby #8 is called for Flu, and accepts
    09:07  standby #7 arrives for Flu
    09:07  standby #8 arrives for Flu
    09:08  standby #7 is vaccinated from Flu vial 1 after 1 min: table 1, chair 1
    09:09  standby #8 is vaccinated from Flu vial 1 after 2 min: table 1, chair 2
    09:15  booked #1 arrives for Flu
    09:16  booked #1 is vaccinated from Flu vial 1 after 1 min: table 1, chair 3
    09:16  Flu vial 3 is taken out to thaw
    09:16  Flu vial 3 is opened for table 1
    09:20  booked #2 arrives for Flu
    09:21  booked #2 is vaccinated from Flu vial 2 after 1 min: table 2, chair 4
    09:30  booked #3 arrives for Flu
    09:31  booked #3 is vaccinated from Flu vial 2 after 1 min: table 2, chair 1
    09:32  booked #4 arrives for Flu
    09:32  standby #9 is called for Flu, and accepts
    09:32  standby #10 is called for Flu, and accepts
    09:32  standby #11 is called for Flu, and accepts
    09:33  standby #9 arrives for Flu
    09:33  standby #10 arrives for Flu
    09:33  standby #11 arrives for Flu
    09:33  booked #4 is vaccinated from Flu vial 2 after 1 min: table 2, chair 2
    09:34  standby #9 is vaccinated from Flu vial 3 after 1 min: table 1, chair 3
    09:35  standby #10 is vaccinated from Flu vial 3 after 2 min: table 1, chair 5
    09:36  standby #11 is vaccinated from Flu vial 3 after 3 min: table 1, chair 6
    10:00  Flu vial 4 is taken out to thaw
    10:00  Flu vial 4 is opened for table 1
    10:00  standby #12 is called for Flu, and accepts
    10:01  standby #12 arrives for Flu
    10:05  standby #12 is vaccinated from Flu vial 4 after 4 min: table 1, chair 1
    10:05  Flu vial 5 is taken out to thaw
    10:05  Flu vial 5 is opened for table 2
    10:05  standby #13 is called for Flu, and accepts
    10:05  standby #14 is called for Flu, and accepts
    10:06  standby #13 arrives for Flu
    10:06  standby #14 arrives for Flu
    10:07  standby #13 is vaccinated from Flu vial 4 after 1 min: table 1, chair 2
    10:08  standby #14 is vaccinated from Flu vial 4 after 2 min: table 1, chair 3
    10:20  booked #5 arrives for Flu
    10:21  booked #5 is vaccinated from Flu vial 5 after 1 min: table 2, chair 1
    10:25  booked #6 arrives for Flu
    10:26  booked #6 is vaccinated from Flu vial 5 after 1 min: table 2, chair 2
    10:50  Flu vial 5 is discarded with 1 dose: expired
    Flu: 14 given, 1 discarded, 0 in stock
    """)
}

// Two people from the list are checked in just as two who are booked arrive.
fn list_just_ahead(ahead: Count) -> Plan {
  var hall_plan = with_list(from_fridge(["10:00", "10:00"], ahead), 2, from: "09:58")
  hall_plan.products[0].vial.keeps_open_minutes = 30
  hall_plan
}

test "the list takes no dose while someone who is booked is in line" with scenarios {
  var hall_plan = list_just_ahead(29)
  hall_plan.products[0].vials = 2
  hall_plan.rules[0].share_vials = :never
  expect_diary(hall_plan, """
    09:31  Flu vial 1 is taken out to thaw
    09:31  Flu vial 2 is taken out to thaw
    09:31  Flu vial 1 is opened for table 1
    09:36  Flu vial 2 is opened for table 2
    09:58  standby #3 is called for Flu, and accepts
    09:58  standby #4 is called for Flu, and accepts
    09:59  standby #3 arrives for Flu
    09:59  standby #4 arrives for Flu
    10:00  booked #1 arrives for Flu
    10:00  booked #2 arrives for Flu
    10:01  Flu vial 1 is discarded with 2 doses: expired
    10:01  booked #1 is vaccinated from Flu vial 2 after 1 min: table 2, chair 1
    10:02  booked #2 is vaccinated from Flu vial 2 after 2 min: table 2, chair 2
    10:02  standby #3 is turned away: no dose is left
    10:02  standby #4 is turned away: no dose is left
    Flu: 2 given, 2 discarded, 0 in stock
    """)
}

test "the list takes no chair from people who are checking in" with scenarios {
  var hall_plan = Plan { ..list_just_ahead(25), chairs: 2 }
  hall_plan.products[0].vials = 1
  hall_plan.products[0].vial.doses = 4
  expect_diary(hall_plan, """
    09:35  Flu vial 1 is taken out to thaw
    09:35  Flu vial 1 is opened for all tables
    09:58  standby #3 is called for Flu, and accepts
    09:58  standby #4 is called for Flu, and accepts
    09:59  standby #3 arrives for Flu
    09:59  standby #4 arrives for Flu
    10:00  booked #1 arrives for Flu
    10:00  booked #2 arrives for Flu
    10:01  booked #1 is vaccinated from Flu vial 1 after 1 min: table 1, chair 1
    10:01  booked #2 is vaccinated from Flu vial 1 after 1 min: table 2, chair 2
    10:05  Flu vial 1 is discarded with 2 doses: expired
    10:05  standby #3 is turned away: no dose is left
    10:05  standby #4 is turned away: no dose is left
    Flu: 2 given, 2 discarded, 0 in stock
    """)
}

test "a list waits for its own product's line, and follows it in the same minute" with scenarios {
  var hall_plan = with_list(from_fridge(["10:00"], ahead: 20), 1, from: "09:58")
  hall_plan.staff.check_in = 3
  bookings = one_at_each(["09:50"])
  hall_plan.products.push(Product { ..hall_plan.products[0], name: "Child", bookings })
  expect_diary(hall_plan, """
    09:30  Child vial 1 is taken out to thaw
    09:30  Child vial 1 is opened for all tables
    09:40  Flu vial 1 is taken out to thaw
    09:40  Flu vial 1 is opened for all tables
    09:50  booked #1 arrives for Child
    09:51  booked #1 is vaccinated from Child vial 1 after 1 min: table 1, chair 1
    09:58  standby #3 is called for Flu, and accepts
    09:58  standby #4 is called for Child, and accepts
    09:59  standby #3 arrives for Flu
    09:59  standby #4 arrives for Child
    10:00  booked #2 arrives for Flu
    10:00  standby #4 is vaccinated from Child vial 1 after 1 min: table 1, chair 2
    10:01  booked #2 is vaccinated from Flu vial 1 after 1 min: table 1, chair 3
    10:01  standby #3 is vaccinated from Flu vial 1 after 2 min: table 2, chair 4
    Flu: 2 given, 0 discarded, 6 in stock
    Child: 2 given, 0 discarded, 6 in stock
    """)
}

// Five people are booked at one time. When calls begin, the first vial has four doses left, and its
// last minute is 10:59, which is too soon for the list.
fn late_rush_at(time: Str) -> Plan {
  times = ["09:05", time, time, time, time, time]
  var hall_plan = with_list(from_fridge(times, ahead: 20), 6, from: "10:40", travel_minutes: 20)
  hall_plan.hours.last_entry = clock_time("11:00")
  hall_plan.hours.closes = clock_time("11:10")
  hall_plan.staff = Staff { check_in: 5, preparers: 1, vaccinators: 5 }
  hall_plan.products[0].vials = 2
  hall_plan.products[0].vial.doses = 5
  hall_plan.products[0].vial.keeps_open_minutes = 120
  hall_plan
}

test "no later dose is held for people whom a vial out of reach will serve" with scenarios {
  expect_diary(late_rush_at("10:50"), """
    09:00  Flu vial 1 is taken out to thaw
    09:00  Flu vial 1 is opened for all tables
    09:05  booked #1 arrives for Flu
    09:06  booked #1 is vaccinated from Flu vial 1 after 1 min: table 1, chair 1
    10:30  Flu vial 2 is taken out to thaw
    10:30  Flu vial 2 is opened for all tables
    10:40  standby #7 is called for Flu, and accepts
    10:40  standby #8 is called for Flu, and accepts
    10:40  standby #9 is called for Flu, and accepts
    10:40  standby #10 is called for Flu, and accepts
    10:50  booked #2 arrives for Flu
    10:50  booked #3 arrives for Flu
    10:50  booked #4 arrives for Flu
    10:50  booked #5 arrives for Flu
    10:50  booked #6 arrives for Flu
    10:51  booked #2 is vaccinated from Flu vial 1 after 1 min: table 1, chair 1
    10:51  booked #3 is vaccinated from Flu vial 1 after 1 min: table 2, chair 2
    10:51  booked #4 is vaccinated from Flu vial 1 after 1 min: table 3, chair 3
    10:51  booked #5 is vaccinated from Flu vial 1 after 1 min: table 4, chair 4
    10:51  booked #6 is vaccinated from Flu vial 2 after 1 min: table 5, chair 5
    10:57  standby #7 arrives for Flu
    10:57  standby #9 arrives for Flu
    10:58  standby #7 is vaccinated from Flu vial 2 after 1 min: table 1, chair 6
    10:58  standby #9 is vaccinated from Flu vial 2 after 1 min: table 2, chair 7
    11:02  standby #10 arrives for Flu
    11:03  standby #10 is vaccinated from Flu vial 2 after 1 min: table 1, chair 8
    11:05  standby #8 arrives for Flu
    11:06  standby #8 is vaccinated from Flu vial 2 after 1 min: table 1, chair 9
    Flu: 10 given, 0 discarded, 0 in stock
    """)
}

test "a vial out of reach covers nobody who would check in too late for it" with scenarios {
  expect_diary(late_rush_at("10:59"), """
    09:00  Flu vial 1 is taken out to thaw
    09:00  Flu vial 1 is opened for all tables
    09:05  booked #1 arrives for Flu
    09:06  booked #1 is vaccinated from Flu vial 1 after 1 min: table 1, chair 1
    10:39  Flu vial 2 is taken out to thaw
    10:39  Flu vial 2 is opened for all tables
    10:59  booked #2 arrives for Flu
    10:59  booked #3 arrives for Flu
    10:59  booked #4 arrives for Flu
    10:59  booked #5 arrives for Flu
    10:59  booked #6 arrives for Flu
    11:00  Flu vial 1 is discarded with 4 doses: expired
    11:00  booked #2 is vaccinated from Flu vial 2 after 1 min: table 1, chair 1
    11:00  booked #3 is vaccinated from Flu vial 2 after 1 min: table 2, chair 2
    11:00  booked #4 is vaccinated from Flu vial 2 after 1 min: table 3, chair 3
    11:00  booked #5 is vaccinated from Flu vial 2 after 1 min: table 4, chair 4
    11:00  booked #6 is vaccinated from Flu vial 2 after 1 min: table 5, chair 5
    Flu: 6 given, 4 discarded, 0 in stock
    """)
}

test "a wrong number of helpers is refused" with scenarios {
  with_tool(() => {
    write_file("plan.json", small_json.replace(`"Flu"`, `"Flu", "helpers": -1`))
    expect run_command("plan.json") == refusal("products[0].helpers: must be 0 to 1000000")
  })
}

test "a wrong option is refused" with scenarios {
  with_tool(() => {
    expect run_command(
      each("", "plan.json --days 0", "plan.json --seed x", "plan.json --day 2")
    ).exit_code == 2

    expect run_command("plan.json --day 2") == refusal("--day needs --diary (see --help)")
  })
}

test "a plan that can't be used is refused" with scenarios {
  with_tool(() => {
    expect run_command("x") == refusal(`"x": no such file or folder`)

    write_file("no-chairs.json", small_json.replace(`"chairs": 4,`, ""))
    expect run_command("no-chairs.json") == refusal("chairs: is needed")

    write_file("broken.json", small_json.replace(`"chairs": 4,`, `"chairs": 4`))
    expect run_command("broken.json")
      == refusal("the plan: must be JSON, but has a syntax error at line 5, column 3")
  })
}

test "a rule's time outside the day is refused, with no report" with scenarios {
  (setting, value) = each(("call_standby_from", `"4:20"`), ("share_vials", `{"from": "11:01"}`))
  with_tool(() => {
    write_file("stray.json", small_json.replace(`"early"`, "\"early\", \"{setting}\": {value}"))
    expect run_command(each("stray.json", "stray.json --diary late"))
      == refusal("rules[0].{setting}: must be between setup at 08:00 and closing at 11:00")
  })
}

test "a time for the last vials that's before setup is refused" with scenarios {
  rule = `"early", "last_vials": {"from": "3:00", "min_people": 3}`
  with_tool(() => {
    write_file("stray.json", small_json.replace(`"early"`, rule))
    expect run_command("stray.json")
      == refusal("rules[0].last_vials.from: must be between setup at 08:00 and closing at 11:00")
  })
}
