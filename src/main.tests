// These tests run the real main on a simulated machine.
import json
import server/scenarios { CommandResult, run_command, write_file }
import ./fixtures {
  booked_at, one_at_each, small_json, small_plan, thirty_days, walking_in_at, with_list,
}
import ./plan { Count, Product, Rule }

fn with_tool(scene: fn()) {
  scenarios.run(main, autostart: false, files: [("plan.json", small_json)], scene)
}

// The same, with this plan in plan.json.
pub fn with_plan(hall_plan: Plan, scene: fn()) {
  with_tool(() => {
    write_file("plan.json", json.encode(hall_plan))
    scene()
  })
}

// These are the whole diary of the first day, under the rule that's named "early".
pub fn expect_diary(hall_plan: Plan, lines: Str) { expect_seeded_diary(hall_plan, 1, lines) }

pub fn expect_seeded_diary(hall_plan: Plan, seed: Int, lines: Str) {
  with_plan(hall_plan, () => {
    expect run_command("plan.json --diary early --seed {seed}")
      == CommandResult { stdout: "{lines}\n" }
  })
}

fn refusal(message: Str) -> CommandResult {
  CommandResult { exit_code: 2, stderr: "rehearse: {message}\n" }
}

// The early rule has a vial ready. Under the late one, the three wait 34, 24 and 15 minutes.
const small_report = """
  3 days from seed 5. Counts are for an average day.

  Rule   Vaccinated  Mean wait  Discarded  Waste  Turned away
  early         3.0    1.0 min        2.0  40.0%          0.0
  late          3.0   24.3 min        2.0  40.0%          0.0

  Shortest wait:       early
  Fewest discarded:    all the same
  Fewest turned away:  all the same

  Extremes  90% within  Longest wait  Most discarded  Most turned away
  early          1 min         1 min               2                 0
  late          34 min        34 min               2                 0

  Turned away  Gave up  No dose  At closing  Of whom booked
  early            0.0      0.0         0.0             0.0
  late             0.0      0.0         0.0             0.0

  Doses of Flu  Given  Expired  Left open  Unopened  In stock
  early           3.0      0.0        2.0       0.0      15.0
  late            3.0      0.0        2.0       0.0      15.0

  """

test "the rules are compared" with scenarios {
  with_tool(() => {
    expect run_command("plan.json --days 3 --seed 5") == CommandResult { stdout: small_report }
  })
}

test "a hall that vaccinates nobody has no waits to report" with scenarios {
  with_tool(() => {
    write_file("empty.json", small_json.replace(`"vials": 4`, `"vials": 0`))
    output = run_command("empty.json --days 1").stdout
    expect output.contains("early         0.0          -        0.0      -          3.0\n")
    expect output.contains("Shortest wait:       -\n")
    expect output.contains("early            0.0      3.0         0.0             3.0\n")
  })
}

const small_diary = """
  08:00  Flu vial 1 is taken out to thaw
  08:50  Flu vial 1 is opened for all tables
  09:00  booked #1 arrives for Flu
  09:01  booked #1 is vaccinated from Flu vial 1 after 1 min: table 1, chair 1
  09:10  booked #2 arrives for Flu
  09:11  booked #2 is vaccinated from Flu vial 1 after 1 min: table 1, chair 2
  09:20  booked #3 arrives for Flu
  09:21  booked #3 is vaccinated from Flu vial 1 after 1 min: table 1, chair 1
  11:00  Flu vial 1 is discarded with 2 doses: left open at closing
  Flu: 3 given, 2 discarded, 15 in stock

  """

test "a diary tells one day" with scenarios {
  with_tool(() => {
    expect run_command("plan.json --diary early --day 7") == CommandResult { stdout: small_diary }
    expect run_command("plan.json --diary soon")
      == refusal(`no rule is named "soon". The plan has: early; late`)
  })
}

test "a diary tells of tables' own vials, calls and refusals" with scenarios {
  var hall_plan = with_list(small_plan(), 1, from: "10:30")
  hall_plan.rules[0].share_vials = :never
  with_plan(hall_plan, () => {
    diary = run_command("plan.json --diary early").stdout
    expect diary.contains("08:50  Flu vial 1 is opened for table 1\n")
    expect diary.contains("10:30  standby #4 is called for Flu, and accepts\n")

    write_file("empty.json", small_json.replace(`"vials": 4`, `"vials": 0`))
    expect run_command("empty.json --diary early").stdout
      .contains("09:00  booked #1 is turned away: no dose is left\n")
  })
}

// So many helpers want the product, and the early rule offers them what's left.
fn with_helpers(take hall_plan: Plan, helpers: Count) -> Plan {
  hall_plan.chairs = 12
  hall_plan.products[0].helpers = helpers
  hall_plan.rules[0].leftovers_to_helpers = true
  hall_plan
}

// Its vial is opened at 10:10, and has four doses left at closing.
fn one_late_booking() -> Plan {
  var hall_plan = booked_at(["10:20"])
  hall_plan.products[0].vial.keeps_thawed_minutes = thirty_days
  hall_plan
}

test "each helper has one leftover dose, and the rest are discarded" with scenarios {
  expect_diary(with_helpers(one_late_booking(), 3), """
    09:20  Flu vial 1 is taken out to thaw
    10:10  Flu vial 1 is opened for all tables
    10:20  booked #1 arrives for Flu
    10:21  booked #1 is vaccinated from Flu vial 1 after 1 min: table 1, chair 1
    11:00  a helper is vaccinated from Flu vial 1
    11:00  a helper is vaccinated from Flu vial 1
    11:00  a helper is vaccinated from Flu vial 1
    11:00  Flu vial 1 is discarded with 1 dose: left open at closing
    Flu: 4 given, 1 discarded, 15 in stock
    """)
}

test "helpers have their own product, in the plan's order, before any is discarded" with scenarios {
  var hall_plan = with_helpers(one_late_booking(), 5)
  flu = copy hall_plan.products[0]
  hall_plan.products = [
    Product { ..flu, bookings: one_at_each(["10:15", "10:20"]) },
    Product { ..flu, name: "Child", bookings: one_at_each(["10:10"]), helpers: 1 },
    Product { ..flu, name: "Senior", bookings: one_at_each(["10:25"]), helpers: 0 },
  ]

  hall_plan.products[1].vial.doses = 3
  hall_plan.products[1].vial.keeps_open_minutes = 120
  hall_plan.products[2].vial.doses = 2
  expect_diary(hall_plan, """
    09:10  Child vial 1 is taken out to thaw
    09:15  Flu vial 1 is taken out to thaw
    09:25  Senior vial 1 is taken out to thaw
    10:00  Child vial 1 is opened for all tables
    10:05  Flu vial 1 is opened for all tables
    10:10  booked #1 arrives for Child
    10:11  booked #1 is vaccinated from Child vial 1 after 1 min: table 1, chair 1
    10:15  booked #2 arrives for Flu
    10:15  Senior vial 1 is opened for all tables
    10:16  booked #2 is vaccinated from Flu vial 1 after 1 min: table 1, chair 2
    10:20  booked #3 arrives for Flu
    10:21  booked #3 is vaccinated from Flu vial 1 after 1 min: table 1, chair 3
    10:25  booked #4 arrives for Senior
    10:26  booked #4 is vaccinated from Senior vial 1 after 1 min: table 1, chair 4
    11:00  a helper is vaccinated from Flu vial 1
    11:00  a helper is vaccinated from Flu vial 1
    11:00  a helper is vaccinated from Flu vial 1
    11:00  a helper is vaccinated from Child vial 1
    11:00  Child vial 1 is discarded with 1 dose: left open at closing
    11:00  Senior vial 1 is discarded with 1 dose: left open at closing
    Flu: 5 given, 0 discarded, 15 in stock
    Child: 2 given, 1 discarded, 9 in stock
    Senior: 1 given, 1 discarded, 6 in stock
    """)
}

test "helpers aren't offered doses that expire during the day" with scenarios {
  expect_diary(with_helpers(booked_at(["09:00"]), 2), """
    08:00  Flu vial 1 is taken out to thaw
    08:50  Flu vial 1 is opened for all tables
    09:00  booked #1 arrives for Flu
    09:01  booked #1 is vaccinated from Flu vial 1 after 1 min: table 1, chair 1
    09:50  Flu vial 1 is discarded with 4 doses: expired
    Flu: 1 given, 4 discarded, 15 in stock
    """)
}

test "helpers don't make up the number for a vial that's held back" with scenarios {
  expect_diary(with_helpers(walking_in_at(["10:15"]), 4), """
    09:15  Flu vial 1 is taken out to thaw
    10:15  walk-in #1 arrives for Flu
    10:15  walk-in #1 is asked to wait
    11:00  walk-in #1 is turned away: too few for a vial
    Flu: 0 given, 0 discarded, 20 in stock
    """)
}

test "helpers have only what the standby list leaves" with scenarios {
  hall_plan = with_list(with_helpers(one_late_booking(), 2), 3, from: "10:30")
  expect_diary(hall_plan, """
    09:20  Flu vial 1 is taken out to thaw
    10:10  Flu vial 1 is opened for all tables
    10:20  booked #1 arrives for Flu
    10:21  booked #1 is vaccinated from Flu vial 1 after 1 min: table 1, chair 1
    10:30  standby #2 is called for Flu, and accepts
    10:30  standby #3 is called for Flu, and accepts
    10:30  standby #4 is called for Flu, and accepts
    10:31  standby #2 arrives for Flu
    10:31  standby #3 arrives for Flu
    10:31  standby #4 arrives for Flu
    10:32  standby #2 is vaccinated from Flu vial 1 after 1 min: table 1, chair 2
    10:33  standby #3 is vaccinated from Flu vial 1 after 2 min: table 1, chair 3
    10:34  standby #4 is vaccinated from Flu vial 1 after 3 min: table 1, chair 4
    11:00  a helper is vaccinated from Flu vial 1
    Flu: 5 given, 0 discarded, 15 in stock
    """)
}

test "the report counts helpers as vaccinated, and leaves them out of the waits" with scenarios {
  var hall_plan = with_helpers(one_late_booking(), 3)
  hall_plan.rules[0].name = "ahead"
  hall_plan.rules[1] = Rule { ..hall_plan.rules[0], name: "binned", leftovers_to_helpers: false }
  with_plan(hall_plan, () => {
    expect run_command("plan.json --seed 1 --days 1") == CommandResult { stdout: helpers_report }
  })
}

const helpers_report = """
  1 day from seed 1. Counts are for an average day.

  Rule    Vaccinated  Mean wait  Discarded  Waste  Turned away
  ahead          4.0    1.0 min        1.0  20.0%          0.0
  binned         1.0    1.0 min        4.0  80.0%          0.0

  Shortest wait:       all the same
  Fewest discarded:    ahead
  Fewest turned away:  all the same

  Extremes  90% within  Longest wait  Most discarded  Most turned away
  ahead          1 min         1 min               1                 0
  binned         1 min         1 min               4                 0

  Turned away  Gave up  No dose  At closing  Of whom booked
  ahead            0.0      0.0         0.0             0.0
  binned           0.0      0.0         0.0             0.0

  Doses of Flu  Given  Expired  Left open  Unopened  In stock
  ahead           4.0      0.0        1.0       0.0      15.0
  binned          1.0      0.0        4.0       0.0      15.0

  """

test "a hall that vaccinates only helpers has no waits to report" with scenarios {
  // With this seed, the walk-in who is expected doesn't come.
  var hall_plan = with_helpers(booked_at([]), 3)
  hall_plan.products[0].walk_ins = one_at_each(["10:20"])
  with_plan(hall_plan, () => {
    output = run_command("plan.json --seed 3 --days 1").stdout
    expect output.contains("early         3.0          -        2.0  40.0%          0.0\n")
    expect output.contains("Shortest wait:       -\n")
  })
}

test "a wrong number of helpers is refused" with scenarios {
  with_tool(() => {
    write_file("plan.json", small_json.replace(`"Flu"`, `"Flu", "helpers": -1`))
    expect run_command("plan.json") == refusal("products[0].helpers: must be 0 to 1000000")
  })
}

test "a wrong option is refused" with scenarios {
  with_tool(() => {
    expect run_command(
      each("", "plan.json --days 0", "plan.json --seed x", "plan.json --day 2")
    ).exit_code == 2

    expect run_command("plan.json --day 2") == refusal("--day needs --diary (see --help)")
  })
}

test "a plan that can't be used is refused" with scenarios {
  with_tool(() => {
    expect run_command("x") == refusal(`"x": no such file or folder`)

    write_file("no-chairs.json", small_json.replace(`"chairs": 4,`, ""))
    expect run_command("no-chairs.json") == refusal("chairs: is needed")

    write_file("broken.json", small_json.replace(`"chairs": 4,`, `"chairs": 4`))
    expect run_command("broken.json")
      == refusal("the plan: must be JSON, but has a syntax error at line 5, column 3")
  })
}

test "a rule's time outside the day is refused, with no report" with scenarios {
  (setting, value) = each(("call_standby_from", `"4:20"`), ("share_vials", `{"from": "11:01"}`))
  with_tool(() => {
    write_file("stray.json", small_json.replace(`"early"`, "\"early\", \"{setting}\": {value}"))
    expect run_command(each("stray.json", "stray.json --diary late"))
      == refusal("rules[0].{setting}: must be between setup at 08:00 and closing at 11:00")
  })
}

test "a time for the last vials that's before setup is refused" with scenarios {
  rule = `"early", "last_vials": {"from": "3:00", "min_people": 3}`
  with_tool(() => {
    write_file("stray.json", small_json.replace(`"early"`, rule))
    expect run_command("stray.json")
      == refusal("rules[0].last_vials.from: must be between setup at 08:00 and closing at 11:00")
  })
}
